// What the browser keeps between visits.
import storage
import ./rules/assay { Assay }
import ./rules/logbook { Logbook, Score }
import ./rules/survey { Seed }

live logbook_slot = storage.slot("logbook", Logbook {})

pub live logbook = @logbook_slot.value

pub fn record(seed: Seed, assay: Assay) {
  score = Score { stars: assay.stars(), pay: assay.pay() }
  @logbook_slot.change(it => it.record(seed, score))
}
