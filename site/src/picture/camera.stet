// Which part of the canyon is on the screen.
import ../rules/canyon { mix }
import ../rules/landing { clearance }
import ../rules/trip { Trip }
import ../rules/vector { Vector }

// `span` is the side, in meters, of a square that has the same area as the view. That suits a
// window of any shape.
pub data Camera { center: Vector, span: F64 }

// It comes close on the ground. In flight it looks ahead, and draws back to keep the ground in
// view.
pub fn Camera.following(trip: Trip) -> Camera {
  craft = trip.craft
  if trip.phase != :flying {
    return Camera { center: craft.position + Vector { x: 3.5, y: 0.0 }, span: 38.0 }
  }

  height = clearance(craft, trip.canyon).clamp(0.0, 50.0)
  ahead = Vector {
    x: (craft.velocity.x * 1.8).clamp(-14.0, 14.0),
    y: craft.velocity.y * 0.5 - height * 0.4,
  }

  Camera { center: craft.position + ahead, span: 52.0 + height * 1.25 }
}

pub fn Camera.ease_toward(edit self, goal: Camera, seconds: F64) {
  @center += (goal.center - @center) * (1.0 - (-2.5 * seconds).exp())
  @span = mix(@span, goal.span, 1.0 - (-1.3 * seconds).exp())
}

// A camera's view in a window of some size. `time` is in seconds, for things that twinkle.
pub data Frame { camera: Camera, width: F64, height: F64, time: F64 }

pub fn Frame.pixels_per_meter(self) -> F64 { (@width * @height).sqrt() / @camera.span }
pub fn Frame.left(self) -> F64 { @camera.center.x - @width / 2.0 / @pixels_per_meter() }
pub fn Frame.right(self) -> F64 { @camera.center.x + @width / 2.0 / @pixels_per_meter() }
pub fn Frame.bottom(self) -> F64 { @camera.center.y - @height / 2.0 / @pixels_per_meter() }
pub fn Frame.top(self) -> F64 { @camera.center.y + @height / 2.0 / @pixels_per_meter() }

pub fn Frame.shows(self, x: F64, margin: F64) -> Bool { @left() - margin < x < @right() + margin }

// The numbers of the cells of this size that cover `from` to `to`, with one to spare at each end.
pub fn cells(from: F64, to: F64, size: F64) -> List<Int> {
  first = (from / size).floor().to_int_clamped() - 1
  List.filled_by(((to - from) / size).ceil().to_int_clamped(0, 1000) + 4, i => first + i)
}
