// The one trip that the browser keeps, which all tabs share. This decides whose it is, and so
// whether a save goes through.
import storage
import ./game
import ./rules/kept { Kept, Marks }
import ./rules/snapshot { Snapshot }
import ./rules/trip { Trip }
import ./screens

// How often a trip is saved in flight, by the clock.
const save_interval = 1s

live slot = storage.slot<Kept?>("trip", none)

// Where there's a trip to carry on, such as "canyon 5, mixed ore".
pub live kept_canyon: Text? =
  @slot.value?.trip().map(trip => "canyon {trip.seed()}{trip.ore().suffix}")

// This tab's trip, as it was when it was last saved or carried on.
var last_saved: Kept? = none

// Whether it's this tab's trip as last saved, with nothing played since. After a landing, the
// engines' cut-out runs down by itself, so that doesn't count as play.
fn is_as_last_saved(kept: Kept) -> Bool {
  last = @last_saved else return false
  are_landed = kept.snapshot.phase is :landed(_) and last.snapshot.phase is :landed(_)
  phase = if are_landed { last.snapshot.phase } else { kept.snapshot.phase }
  Snapshot { ..kept.snapshot, phase } == last.snapshot and kept.marks == last.marks
}

// It stops being so once another tab has replaced or ended it.
pub fn is_own_trip_kept() -> Bool { @slot.value is some(kept) and is_as_last_saved(kept) }

// It's called at each touchdown, tow, mark and move of a sack, on pausing or leaving, and by the
// task below.
pub fn save() {
  // A tab that has no trip under way leaves the kept one alone, since that may be another tab's.
  if screens.current == :title or not game.trip.has_begun() or game.trip.phase == :home { return }

  // Playing on takes the kept trip back from any other tab. Without play, a tab only writes its own
  // trip again, in case the last write failed.
  now = Kept(game.trip, game.marks)
  has_played_on = not is_as_last_saved(now)
  if has_played_on or is_own_trip_kept() {
    @last_saved = now
    @slot.set(now)
  }
}

task save_in_flight {
  run while screens.current == :playing and game.trip.phase == :flying

  loop {
    save()
    await sleep(save_interval)
  }
}

// A tab that was frozen isn't told what others saved meanwhile.
pub fn catch_up() { @slot.read_again() }

// Makes the kept trip this tab's own. It's none if there's none that can be carried on.
pub fn adopt_kept_trip() -> (Trip, Marks)? {
  kept = try @slot.value
  trip = try kept.trip()
  @last_saved = kept
  (trip, kept.restored_marks())
}

// Ends the kept trip, whichever tab's it is.
pub fn forget_trip() {
  @last_saved = none
  @slot.set(none)
}
