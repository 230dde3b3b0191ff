// What the browser keeps between visits.
import storage
import ./rules/assay { Assay }
import ./rules/kept { Kept }
import ./rules/logbook { Logbook, Score }
import ./rules/ore { Ore }
import ./rules/survey { Seed }

live logbook_slot = storage.slot("logbook", Logbook {})
live muted_slot = storage.slot("muted", false)
live trip_slot = storage.slot<Kept?>("trip", none)

pub live logbook = @logbook_slot.value
pub live is_muted = @muted_slot.value
pub live kept = @trip_slot.value

// Where there's a trip to carry on, such as "canyon 5, mixed ore".
pub live kept_canyon: Text? = @kept?.trip().map(trip => "canyon {trip.seed()}{trip.ore().suffix}")

pub fn keep(take trip: Kept) { @trip_slot.set(trip) }
pub fn forget_trip() { @trip_slot.set(none) }

pub fn set_muted(value: Bool) { @muted_slot.set(value) }

pub fn record(seed: Seed, ore: Ore, assay: Assay) {
  score = Score { stars: assay.stars(), pay: assay.pay() }
  @logbook_slot.change(it => it.record(seed, ore, score))
}
