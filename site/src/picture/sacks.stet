// The sacks, which all look and swing alike. The limits in package.stet keep the picture from
// looking up what's in them.
import browser
import ../rules/cargo { Hook, letter_of }
import ../rules/craft { Craft, step_seconds }
import ../rules/trip { Trip, hook_point, sack_height }
import ../rules/vector { Vector }
import ./pen { Pen, glow, ink, lamplight, line, placed, write }

// The rules move a sack in an instant. This is the movement that lets the eye follow it.
pub type SackMotion {
  swing: F64 = 0.0,
  swing_rate: F64 = 0.0,
  last_speed: F64 = 0.0,
  // How far each sack that has been moved still is from its new place.
  lags: Map<Int, Vector> = Map(),
  // The rest of each falling sack's path, with the next point last.
  falls: Map<Int, List<Vector>> = Map(),
}

pub fn SackMotion.new() -> SackMotion { SackMotion {} }

pub fn SackMotion.step(edit self, craft: Craft) {
  shove = (craft.velocity.x - @last_speed).clamp(-0.3, 0.3)
  @last_speed = craft.velocity.x
  @swing_rate += shove * 0.9 - (@swing * 12.0 + @swing_rate * 1.8) * step_seconds
  @swing += @swing_rate * step_seconds

  for _, edit lag in @lags { lag = lag * 0.92 }
  for _, edit path in @falls { _ = path.pop() }
  @falls.retain((_, path) => not path.is_empty())
}

// Makes each sack that's now on a hook glide there from where it was.
pub fn SackMotion.glide(edit self, before: Trip, after: Trip) {
  for sack, place in after.places() {
    if place == before.places()[sack] { continue }
    @lags[sack] = @top_of(sack, before, before.craft) - resting_top(sack, after, after.craft)
    _ = @falls.swap_remove(sack)
    @swing_rate += 0.8
  }
}

pub fn SackMotion.fall(edit self, sack: Int, path: [Vector]) {
  @falls[sack] = path.reversed()
  _ = @lags.swap_remove(sack)
}

fn SackMotion.top_of(self, sack: Int, trip: Trip, craft: Craft) -> Vector {
  // The depot's crew doesn't wait for a sack to land.
  if trip.places()[sack] != :delivered and @falls.get(sack)?.last() is some(base) {
    return base + Vector { y: sack_height }
  }

  resting_top(sack, trip, craft) + (@lags.get(sack) else Vector {})
}

fn resting_top(sack: Int, trip: Trip, craft: Craft) -> Vector {
  match trip.places()[sack] {
    :hook(hook) => craft.locate(hook_point(hook))
    :ground(x, _) => Vector { x, y: trip.canyon.floor_at(x) + sack_height }
    :delivered => {
      // They line up by the assay office's door. A long line starts sooner, to end on the pad.
      first = min(7.0, 16.6 - 1.6 * F64(trip.places().count(place => place == :delivered)))
      ahead = trip.places()[..sack].count(place => place == :delivered)
      Vector {
        x: trip.canyon.depot.x + first + 1.6 * F64(ahead),
        y: trip.canyon.depot.y + sack_height,
      }
    }
  }
}

pub fn draw_sacks(pen: Pen, trip: Trip, craft: Craft, motion: SackMotion, picked: Hook?) {
  for sack, place in trip.places() {
    is_hung = place is :hook(_)
    placed(pen, motion.top_of(sack, trip, craft), if is_hung { motion.swing } else { 0.0 }, () => {
      if place is :hook(hook) and picked == hook { glow(pen, lamplight, 1.0, 0.0, -1.3, 2.4) }
      if is_hung { draw_rope(pen) }
      draw_sack(pen, letter_of(sack))
    })
  }
}

pub fn draw_rope(pen: Pen) { line(pen, "#d9c39a", 0.07, [(0.0, 0.0), (0.0, -0.5)]) }

pub fn draw_sack(pen: Pen, letter: Str) {
  pen.begin_path()
  pen.move_to(-0.14, -0.62)
  pen.bezier_curve_to(-0.68, -1.0, -0.86, -sack_height, -0.36, -sack_height)
  pen.line_to(0.36, -sack_height)
  pen.bezier_curve_to(0.86, -sack_height, 0.68, -1.0, 0.14, -0.62)
  pen.line_to(0.3, -0.34)
  pen.line_to(-0.3, -0.34)
  pen.close_path()
  pen.fill_style = "#d2ab74"
  pen.fill()
  pen.stroke_style = "#4a2c1e"
  pen.line_width = 0.06
  pen.stroke()
  line(pen, "#b3372f", 0.12, [(-0.17, -0.62), (0.17, -0.62)])
  write(pen, ink, letter, 0.0, -1.48, 0.9)
}
