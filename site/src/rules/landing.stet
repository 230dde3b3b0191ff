// When the lander touches rock, and how that's judged.
import ./canyon { Canyon }
import ./craft { Craft, within_half_turn }
import ./vector { Vector }

// Speeds are judged in tenths of a meter a second, and tilts in whole degrees. That's how they're
// shown too, so a figure on the screen never disagrees with the verdict.
pub const fastest_landing = 35
pub const steepest_landing = 15

pub const foot = Vector { x: 2.3, y: -2.5 }
const feet: List<Vector> = [mirrored(foot), foot]

// The engines' corners, the belly and the mast. The sacks hang inside this outline.
const hull: List<Vector> = [
  Vector { x: -4.6, y: -0.5 },
  Vector { x: -4.6, y: 1.1 },
  Vector { x: 4.6, y: -0.5 },
  Vector { x: 4.6, y: 1.1 },
  Vector { y: -1.4 },
  Vector { y: 2.3 },
]

fn mirrored(point: Vector) -> Vector { Vector { x: -point.x, y: point.y } }

// The lander's state at the moment that it touched. The tilt is against the ground under its feet.
pub data Contact { speed: Int, tilt: Int, is_feet_first: Bool }

pub type Verdict = gentle | too_fast | too_tilted | struck_rock

pub fn Contact.verdict(self) -> Verdict {
  claim (result == :gentle) == (@is_feet_first and @speed <= 35 and @tilt <= 15)
  claim if result == :too_fast { @speed > 35 }
  claim if result == :too_tilted { @tilt > 15 }

  if not @is_feet_first { return :struck_rock }
  if @speed > fastest_landing { return :too_fast }
  if @tilt > steepest_landing { return :too_tilted }
  :gentle
}

// Nobody is punished for coming down slower or straighter than a landing that passed.
pub proof fn softer_is_never_worse(passed: Contact, softer: Contact) {
  require passed.verdict() == :gentle and softer.is_feet_first
  require softer.speed <= passed.speed and softer.tilt <= passed.tilt
  claim softer.verdict() == :gentle
}

pub fn speed_of(craft: Craft) -> Int { (craft.velocity.length() * 10.0).round().to_int_clamped() }

pub fn speed_text(tenths: Int) -> Text { "{tenths / 10}.{tenths % 10} m/s" }

pub fn whole_degrees(angle: F64) -> Int { angle.abs().to_degrees().round().to_int_clamped() }

pub fn tilt_of(craft: Craft, canyon: Canyon) -> Int {
  whole_degrees(within_half_turn(craft.angle - ground_angle(canyon, craft.position.x)))
}

// This is none while the lander is clear of the rock.
pub fn contact(craft: Craft, canyon: Canyon) -> Contact? {
  claim if result is some(touch) {
    touch.speed == speed_of(craft) and touch.tilt == tilt_of(craft, canyon)
  }

  is_hull_hit = hull.any(point => canyon.is_rock(craft.locate(point)))
  is_foot_down = feet.any(point => canyon.is_rock(craft.locate(point)))
  if not is_hull_hit and not is_foot_down { return none }
  Contact { speed: speed_of(craft), tilt: tilt_of(craft, canyon), is_feet_first: not is_hull_hit }
}

// How far the lander could sink before some part of it touched the floor.
pub fn clearance(craft: Craft, canyon: Canyon) -> F64 {
  gaps = (feet + hull).map(point => craft.locate(point)).map(at => at.y - canyon.floor_at(at.x))
  gaps.min() else panic("the lander has feet")
}

// The lander standing at `x`, just clear of the ground.
pub fn at_rest(canyon: Canyon, x: F64) -> Craft {
  tilted = Craft { position: Vector { x }, angle: ground_angle(canyon, x) }
  Craft { ..tilted, position: Vector { x, y: 0.01 - clearance(tilted, canyon) } }
}

// The lean of a lander that has both feet on the ground at `x`.
fn ground_angle(canyon: Canyon, x: F64) -> F64 {
  (canyon.floor_at(x - foot.x) - canyon.floor_at(x + foot.x)).atan2(2.0 * foot.x)
}
