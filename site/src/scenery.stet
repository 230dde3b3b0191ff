// What moves only in the picture: the camera, the sacks' swing and the dust. None of it is kept,
// and none of it affects the trip.
import ./game
import ./picture/camera { Camera, Extent }
import ./picture/particles { Particles }
import ./picture/sacks { SackMotion }
import ./rules/cargo { Hook }
import ./rules/trip { Trip }

pub var camera = Camera.following(game.trip)
pub var sack_motion = SackMotion()
pub var particles = Particles()

// Goes straight to where the lander is, with nothing left moving.
pub fn cut_to_lander() {
  @camera = Camera.following(game.trip)
  @sack_motion = SackMotion()
  @particles = Particles()
}

pub fn follow_lander(seconds: F64) { @camera.ease_toward(Camera.following(game.trip), seconds) }
pub fn keep_in_sight(clearing: Extent) { @camera.keep_in_sight(game.trip, clearing) }

pub fn step() {
  @sack_motion.step(game.trip.craft)
  @particles.step(game.trip)
}

pub fn show_touchdown() { @particles.touch_down(game.trip) }
pub fn show_glide(before: Trip) { @sack_motion.glide(before, game.trip) }
pub fn show_fall(sack: Int, from: Hook) { @sack_motion.fall(sack, game.trip.fall_from(from)) }
