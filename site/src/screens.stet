// Which screen is showing, and the ways in which a trip is started, broken off and taken up again.
//
// A flight key that's down goes on counting across the screens, so most of these let go only of
// pointers, whose buttons get covered or removed. A new trip and a tow let go of the keys too, or a
// lift that was still held would launch the lander as soon as it was set down.
import widgets/dialog
import ./address
import ./clock
import ./controls
import ./game
import ./keeper
import ./moves
import ./rules/craft { Throttle }
import ./rules/ore { Ore }
import ./rules/survey { Seed }
import ./rules/trip { Trip }
import ./scenery
import ./sound

pub type Screen = title | playing | paused

pub var current = Screen.title

// Shows a canyon behind the first screen. Nothing starts, and the kept trip is left alone.
pub fn preview_canyon(seed: Seed, ore: Ore) {
  game.set_trip(Trip(seed, ore), Map())
  clear_leftovers()
  controls.release_pointers()
}

// Starts a new trip, once the player has agreed to give up any that's kept.
pub action start_asking_first(seed: Seed, ore: Ore) {
  skip if running

  if keeper.kept_canyon is some(kept) {
    is_agreed = await dialog.confirm(
      "Give up your trip in {kept}?",
      detail: "Only one trip is kept, and a new one in canyon {seed} would replace it.",
      accept: "Start a new trip",
      decline: "Keep it",
      is_destructive: true,
    )

    if not is_agreed { return }
  }

  start_without_asking(seed, ore)
}

// This is for the buttons that say they start over, and so needn't ask about this tab's own trip.
pub fn start_same_canyon_over() {
  (seed, ore) = (game.trip.seed(), game.trip.ore())
  if keeper.is_own_trip_kept() {
    start_without_asking(seed, ore)
  } else {
    start_asking_first(seed, ore)
  }
}

fn start_without_asking(seed: Seed, ore: Ore) {
  keeper.forget_trip()
  game.set_trip(Trip(seed, ore), Map())
  clear_leftovers()
  controls.release_all()
  show_cockpit()
}

pub fn carry_on_kept_trip() {
  (trip, marks) = keeper.adopt_kept_trip() else return
  game.set_trip(trip, marks)
  clear_leftovers()
  controls.release_pointers()
  show_cockpit()
  if game.trip.phase == :flying { pause() }
}

pub fn call_tow() {
  game.tow()
  clear_leftovers()
  controls.release_all()
  keeper.save()
}

// Clears away whatever belonged to where the lander was before.
fn clear_leftovers() {
  scenery.cut_to_lander()
  clock.drop_spare_time()
  moves.unpick()
}

fn show_cockpit() {
  @current = :playing
  sound.wake()
  address.link_to(game.trip.seed(), game.trip.ore())
}

pub fn show_title() {
  keeper.save()
  @current = :title
}

pub fn pause() {
  if @current != :playing or game.trip.phase == :home { return }
  @current = :paused
  keeper.save()

  // A hidden tab gets no more frames in which to do this.
  sound.set_engines(Throttle {})
  controls.release_pointers()
}

pub fn resume() { @current = :playing }

// Hiding the page counts as leaving it, since a phone may then end it without a word. This comes
// before the next task so that the tab has caught up by the time that the pause saves.
task save_on_leaving {
  loop {
    await Window.wait_for(["visibilitychange", "pagehide"])
    keeper.catch_up()
    keeper.save()
  }
}

// Nobody is watching the lander. A key that's let go in another window is never reported, so this
// lets go of the keys too.
task pause_when_away {
  loop {
    await Window.wait_for(["blur", "visibilitychange"])
    controls.release_all()
    if game.trip.phase == :flying { pause() }
  }
}
