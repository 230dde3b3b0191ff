// What the browser keeps between visits.
import storage
import ./rules/assay { Assay }
import ./rules/kept { Kept }
import ./rules/logbook { Logbook, Score }
import ./rules/ore { Ore }
import ./rules/survey { Seed }

live logbook_slot = storage.slot("logbook", Logbook {})
live muted_slot = storage.slot("muted", false)
live trip_slot = storage.slot<Kept?>("trip", none)

pub live logbook = @logbook_slot.value
pub live is_muted = @muted_slot.value
pub live kept = @trip_slot.value

// Where there's a trip to carry on, such as "canyon 5, mixed ore".
pub live kept_canyon: Text? = @kept?.trip().map(trip => "canyon {trip.seed()}{trip.ore().suffix}")

// This tab's trip, as it was when it was last saved or carried on.
var own_trip: Kept? = none

fn is_own(trip: Kept?) -> Bool {
  trip is some(it) and @own_trip is some(own) and it.is_level_with(own)
}

pub fn is_own_trip_kept() -> Bool { is_own(@kept) }

// Once another tab has replaced or ended the kept trip, this one takes it back only by playing on.
pub fn keep(take trip: Kept) {
  if is_own(trip) and not is_own_trip_kept() { return }
  @own_trip = trip
  @trip_slot.set(trip)
}

// A tab that was frozen isn't told what others saved meanwhile.
pub fn catch_up() { @trip_slot.read_again() }

pub fn adopt_kept_trip() { @own_trip = @kept }

pub fn forget_trip() {
  @own_trip = none
  @trip_slot.set(none)
}

pub fn set_muted(value: Bool) { @muted_slot.set(value) }

pub fn record(seed: Seed, ore: Ore, assay: Assay) {
  score = Score { stars: assay.stars(), pay: assay.pay() }
  @logbook_slot.change(it => it.record(seed, ore, score))
}
