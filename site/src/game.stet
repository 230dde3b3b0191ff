// The state of the game, and all the ways in which the page changes it.
import ./controls
import ./picture/camera { Camera }
import ./rules/craft { step_ms }
import ./rules/trip { Trip }

pub var trip = Trip(1)
pub var camera = Camera.following(@trip)

// The time that has passed but is too short for a whole step.
pub var spare_ms = 0.0

pub fn advance(ms: F64) {
  @spare_ms += ms
  while @spare_ms >= F64(step_ms) {
    @spare_ms -= F64(step_ms)
    @trip.step(controls.controls)
  }

  @camera.ease_toward(Camera.following(@trip), ms / 1000.0)
}
