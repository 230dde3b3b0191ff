// Turns the time between frames into whole steps of the game, and acts on what each step brings.
import ./controls
import ./game
import ./keeper
import ./moves
import ./rules/craft { Throttle, step_ms }
import ./saved
import ./scenery
import ./screens
import ./sound

// Time runs at this rate while a hook is picked in flight, to leave a moment to think.
const slow_motion = 0.25

pub live is_slowed = moves.picked is not none and game.trip.phase == :flying

// The time that has passed but is too short for a whole step.
pub var spare_ms = 0.0

pub fn drop_spare_time() { @spare_ms = 0.0 }

pub fn advance(ms: F64) {
  sound.set_engines(if screens.current == :playing { game.trip.throttle } else { Throttle {} })
  if screens.current != :playing { return }
  @spare_ms += if @is_slowed { ms * slow_motion } else { ms }
  while @spare_ms >= F64(step_ms) {
    @spare_ms -= F64(step_ms)
    step()
  }

  scenery.follow_lander(ms / 1000.0)
}

fn step() {
  was_flying = game.trip.phase == :flying
  game.step(controls.controls)
  scenery.step()

  // A pick that was left over from the ground would slow the take-off by surprise.
  if not was_flying and game.trip.phase == :flying { moves.unpick() }
  if was_flying and game.trip.phase != :flying { touch_down() }
}

fn touch_down() {
  moves.unpick()
  scenery.show_touchdown()
  sound.play(match game.trip.phase {
    :wrecked => :wreck
    :home => :home
    else => :land
  })

  assay = game.trip.assay() else return keeper.save()
  saved.record(game.trip.seed(), game.trip.ore(), assay)
  keeper.forget_trip()
}
