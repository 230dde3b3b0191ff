// The logbook and the sound's switch, which the browser stores. keeper.stet has the kept trip.
import storage
import ./rules/assay { Assay }
import ./rules/logbook { Logbook, Score }
import ./rules/ore { Ore }
import ./rules/survey { Seed }

live logbook_slot = storage.slot("logbook", Logbook {})
live muted_slot = storage.slot("muted", false)

pub live logbook = @logbook_slot.value
pub live is_muted = @muted_slot.value

pub fn set_muted(value: Bool) { @muted_slot.set(value) }

pub fn record(seed: Seed, ore: Ore, assay: Assay) {
  score = Score { stars: assay.stars(), pay: assay.pay() }
  @logbook_slot.change(it => it.record(seed, ore, score))
}
