// When the lander touches rock, and how that's judged.
import json { Json }
import ./canyon { Canyon }
import ./craft { Craft, within_half_turn }
import ./vector { Vector }

// Speeds are judged in tenths of a meter a second, and tilts in whole degrees. That's how they're
// shown too, so a figure on the screen never disagrees with the verdict.
pub const fastest_landing = 35
pub const steepest_landing = 15

pub const foot = Vector { x: 2.3, y: -2.5 }
const ankle = Vector { x: 1.9, y: -2.1 }
pub const mast = Vector { y: 2.3 }

// The right engine's outer corners.
pub const engine_top = Vector { x: 4.6, y: 1.1 }
const engine_bottom = Vector { x: engine_top.x, y: -0.5 }

// A straight piece of the lander's outline.
data Edge { from: Vector, to: Vector }

const feet = on_both_sides([Edge { from: ankle, to: foot }])

// From the mast round an engine, and from the belly to an ankle. The sacks hang in the gap between.
const hull = on_both_sides([
  Edge { from: mast, to: engine_top },
  Edge { from: engine_top, to: engine_bottom },
  Edge { from: engine_bottom, to: Vector { x: 3.8, y: engine_bottom.y } },
  Edge { from: Vector { y: -1.4 }, to: ankle },
])

fn on_both_sides(edges: [Edge]) -> List<Edge> {
  edges + edges.map(edge => Edge { from: mirrored(edge.from), to: mirrored(edge.to) })
}

pub fn mirrored(point: Vector) -> Vector { Vector { x: -point.x, y: point.y } }

// The lander's state at the moment that it touched. The tilt is against the ground under its feet.
pub data Contact { speed: Int, tilt: Int, is_feet_first: Bool }
pub Contact is Json

pub type Verdict = gentle | too_fast | too_tilted | struck_rock

pub fn Contact.verdict(self) -> Verdict {
  claim (result == :gentle) == (@is_feet_first and @speed <= 35 and @tilt <= 15)
  claim if result == :too_fast { @speed > 35 }
  claim if result == :too_tilted { @tilt > 15 }
  claim (result == :struck_rock) == not @is_feet_first

  if not @is_feet_first { return :struck_rock }
  if @speed > fastest_landing { return :too_fast }
  if @tilt > steepest_landing { return :too_tilted }
  :gentle
}

// Nobody is punished for coming down slower or straighter than a landing that passed.
pub proof fn softer_is_never_worse(passed: Contact, softer: Contact) {
  require passed.verdict() == :gentle and softer.is_feet_first
  require softer.speed <= passed.speed and softer.tilt <= passed.tilt
  claim softer.verdict() == :gentle
}

pub fn speed_of(craft: Craft) -> Int { (craft.velocity.length() * 10.0).round().to_int_clamped() }

pub fn speed_text(tenths: Int) -> Text { "{tenths / 10}.{tenths % 10} m/s" }

pub fn whole_degrees(angle: F64) -> Int { angle.abs().to_degrees().round().to_int_clamped() }

pub fn tilt_of(craft: Craft, canyon: Canyon) -> Int { whole_degrees(lean_to_ground(craft, canyon)) }

// The lean against a line through the ground under each foot. A lean swings the feet to one side,
// so that isn't the ground under the lander's middle.
fn lean_to_ground(craft: Craft, canyon: Canyon) -> F64 {
  (a, b) = (craft.locate(mirrored(foot)).x, craft.locate(foot).x)
  (left, right) = (min(a, b), max(a, b))
  slope = (canyon.floor_at(left) - canyon.floor_at(right)).atan2(right - left)
  within_half_turn(craft.angle - slope)
}

// This is none while the lander is clear of the rock.
pub fn contact(craft: Craft, canyon: Canyon) -> Contact? {
  claim if result is some(touch) {
    touch.speed == speed_of(craft) and touch.tilt == tilt_of(craft, canyon)
  }

  // A foot in the rock is always a contact. The belly, the mast or an engine's corner is a wreck.
  // These repeat the outline's figures on purpose, so that a slip in it is caught.
  claim if has_in_rock(craft, canyon, 2.3, -2.5) or has_in_rock(craft, canyon, -2.3, -2.5) {
    result is not none
  }

  claim every (x, y) in [
    (0.0, -1.4), (0.0, 2.3), (4.6, -0.5), (4.6, 1.1), (-4.6, -0.5), (-4.6, 1.1),
  ] {
    if has_in_rock(craft, canyon, x, y) {
      result is some(touch) and touch.verdict() == :struck_rock
    }
  }

  is_hull_hit = hull.any(edge => canyon.meets(craft.locate(edge.from), craft.locate(edge.to)))
  is_foot_down = feet.any(edge => canyon.meets(craft.locate(edge.from), craft.locate(edge.to)))
  if not is_hull_hit and not is_foot_down { return none }
  Contact { speed: speed_of(craft), tilt: tilt_of(craft, canyon), is_feet_first: not is_hull_hit }
}

spec fn has_in_rock(craft: Craft, canyon: Canyon, x: F64, y: F64) -> Bool {
  canyon.is_rock(craft.locate(Vector { x, y }))
}

// How far the lander could sink before some part of it touched the floor.
pub fn clearance(craft: Craft, canyon: Canyon) -> F64 { gap_under(feet + hull, craft, canyon) }

fn gap_under(edges: [Edge], craft: Craft, canyon: Canyon) -> F64 {
  gaps = edges.map(edge => canyon.gap_under(craft.locate(edge.from), craft.locate(edge.to)))
  gaps.min() else panic("there are no edges")
}

// Where a lander comes to rest, just clear of the ground. It tips a little at a time, until both
// feet are down or its hull is against a rock.
pub fn settled(craft: Craft, canyon: Canyon) -> Craft {
  claim identical(result.position.x, craft.position.x)

  x = craft.position.x
  var angle = craft.angle, most = 0.01
  for _ in 0..600 {
    turn = lean_to_ground(Craft { position: Vector { x }, angle }, canyon).clamp(-most, most)
    next = Craft { position: Vector { x }, angle: angle - turn }
    if turn.abs() < 1e-9 or gap_under(hull, next, canyon) <= gap_under(feet, next, canyon) { break }
    angle = next.angle

    // With turns of one size, it would rock to and fro astride a sharp peak. These still add up to
    // more than a right angle.
    most *= 0.995
  }

  height = 0.01 - clearance(Craft { position: Vector { x }, angle }, canyon)
  Craft { position: Vector { x, y: height }, angle }
}

// The lander once it has been set down level at `x`, as it is on a pad.
pub fn at_rest(canyon: Canyon, x: F64) -> Craft {
  settled(Craft { position: Vector { x } }, canyon)
}
