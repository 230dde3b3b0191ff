// Which part of the canyon is on the screen.
import ../rules/canyon { mix }
import ../rules/landing { clearance, engine_top, foot, mast, mirrored }
import ../rules/trip { Trip }
import ../rules/vector { Vector }

// `span` is the side, in meters, of a square that has the same area as the view. That suits a
// window of any shape.
pub data Camera { center: Vector, span: F64 }

// It comes close on the ground. In flight it looks ahead, and draws back to keep the ground in
// view.
pub fn Camera.following(trip: Trip) -> Camera {
  craft = trip.craft
  if trip.phase != :flying {
    return Camera { center: craft.position + Vector { x: 3.5, y: 0.0 }, span: 38.0 }
  }

  height = clearance(craft, trip.canyon).clamp(0.0, 50.0)
  ahead = Vector {
    x: (craft.velocity.x * 1.8).clamp(-14.0, 14.0),
    y: craft.velocity.y * 0.5 - height * 0.4,
  }

  Camera { center: craft.position + ahead, span: 52.0 + height * 1.25 }
}

pub fn Camera.ease_toward(edit self, goal: Camera, seconds: F64) {
  @center += (goal.center - @center) * (1.0 - (-2.5 * seconds).exp())
  @span = mix(@span, goal.span, 1.0 - (-1.3 * seconds).exp())
}

// A rectangle, with y pointing up.
pub data Extent { low: Vector, high: Vector }

fn Extent.size(self) -> Vector { @high - @low }

// It takes in all of these points, with this much to spare on each side.
fn Extent.around(points: [Vector], margin: F64) -> Extent {
  var low = points[0], high = points[0]
  for point in points {
    low = Vector { x: min(low.x, point.x), y: min(low.y, point.y) }
    high = Vector { x: max(high.x, point.x), y: max(high.y, point.y) }
  }

  spare = Vector { x: margin, y: margin }
  Extent { low: low - spare, high: high + spare }
}

// The ends of the lander's engines, and its mast and feet. Its sacks hang between them.
const lander_outline: List<Vector> = [
  mirrored(engine_top),
  mast,
  engine_top,
  Vector { x: engine_top.x, y: foot.y },
  Vector { x: -engine_top.x, y: foot.y },
]

// Once the lander is low, the sacks within this many meters of it stay in sight, as README.md says.
const sight_of_sacks = 16.0

// What the player has to see: the lander, and once it's low, the ground and the sacks beside it.
fn needed_in_sight(trip: Trip) -> Extent {
  (at, canyon) = (trip.craft.position, trip.canyon)
  var below =
    [at.x - engine_top.x, at.x + engine_top.x].map(x => Vector { x, y: canyon.floor_at(x) })
  for place in trip.places() {
    :ground(x, _) = place else continue
    base = Vector { x, y: canyon.floor_at(x) }
    if (base - at).length() <= sight_of_sacks { below += [base, base + Vector { y: 1.0 }] }
  }

  // These are taken in by degrees, from 8 m down to 4 m, so that the picture doesn't jump.
  share = ((8.0 - clearance(trip.craft, canyon)) / 4.0).clamp(0.0, 1.0)
  lander = lander_outline.map(point => trip.craft.locate(point))
  Extent.around(lander + below.map(point => at + (point - at) * share), 0.8)
}

// Draws back and slides, as little as it takes to show what's needed in the clearing. That's the
// part of the window that no panel covers, measured from the window's middle in spans.
pub fn Camera.keep_in_sight(edit self, trip: Trip, clearing: Extent) {
  needed = needed_in_sight(trip)
  (wanted, room) = (needed.size(), clearing.size())
  @span = max(@span, max(wanted.x / room.x, wanted.y / room.y))
  (least, most) = (needed.high - clearing.high * @span, needed.low - clearing.low * @span)
  @center = Vector {
    x: min(max(@center.x, least.x), most.x),
    y: min(max(@center.y, least.y), most.y),
  }
}

// A camera's view in a window of some size. `time` is in seconds, for things that twinkle.
pub data Frame { camera: Camera, width: F64, height: F64, time: F64 }

pub fn Frame.pixels_per_meter(self) -> F64 { (@width * @height).sqrt() / @camera.span }
pub fn Frame.left(self) -> F64 { @camera.center.x - @width / 2.0 / @pixels_per_meter() }
pub fn Frame.right(self) -> F64 { @camera.center.x + @width / 2.0 / @pixels_per_meter() }
pub fn Frame.bottom(self) -> F64 { @camera.center.y - @height / 2.0 / @pixels_per_meter() }
pub fn Frame.top(self) -> F64 { @camera.center.y + @height / 2.0 / @pixels_per_meter() }

pub fn Frame.shows(self, x: F64, margin: F64) -> Bool { @left() - margin < x < @right() + margin }

// The numbers of the cells of this size that cover `from` to `to`, with one to spare at each end.
pub fn cells(from: F64, to: F64, size: F64) -> List<Int> {
  first = (from / size).floor().to_int_clamped() - 1
  List.filled_by(((to - from) / size).ceil().to_int_clamped(0, 1000) + 4, i => first + i)
}
