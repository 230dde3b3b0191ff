// The lander, drawn in its own frame to fit the outline in rules/landing.stet.
import browser
import math { pi }
import ../rules/cargo { Hook }
import ../rules/craft { Craft, Throttle, engine_arm }
import ../rules/landing { foot }
import ../rules/trip { hook_point }
import ./pen { Pen, box, brass, cream, disc, glow, ink, line, placed, shape }

const steel = "#b9b4c7"
const dark_steel = "#352c4a"
const paint = "#2fa7a0"

pub fn draw_lander(pen: Pen, craft: Craft, time: F64, is_wrecked: Bool = false) {
  placed(pen, craft.position, craft.angle, () => {
    for side in [-1.0, 1.0] {
      pen.save()
      pen.scale(side, 1)
      draw_leg(pen)
      if is_wrecked { pen.rotate(-0.2 - 0.1 * side) }
      draw_boom(pen)
      draw_engine(pen)
      pen.restore()
    }

    for hook in Hook.all {
      disc(pen, brass, hook_point(hook).x, hook_point(hook).y, 0.15)
    }

    draw_cabin(pen, time)
    if is_wrecked { glow(pen, "20 12 24", 1.0, 0.2, 0.4, 3.0) }
  })
}

fn draw_leg(pen: Pen) {
  line(pen, dark_steel, 0.1, [(0.2, -1.35), (1.7, -1.95)])
  line(pen, steel, 0.18, [(0.6, -0.9), (1.7, -1.95), (foot.x, foot.y + 0.14)])
  line(pen, brass, 0.18, [(foot.x - 0.38, foot.y + 0.09), (foot.x + 0.38, foot.y + 0.09)])
}

fn draw_boom(pen: Pen) {
  lattice = List.filled_by(9, i => (0.8 + F64(i) * 0.39, if i % 2 == 0 { 0.45 } else { 0.9 }))
  line(pen, steel, 0.05, lattice)
  line(pen, steel, 0.14, [(0.0, 0.45), (engine_arm, 0.45)])
  line(pen, steel, 0.1, [(0.0, 0.9), (engine_arm, 0.9)])
  line(pen, steel, 0.04, [(0.0, 2.1), (engine_arm - 0.3, 0.95)])
}

fn draw_engine(pen: Pen) {
  x = engine_arm
  shape(pen, dark_steel, [(x - 0.2, 0.1), (x + 0.2, 0.1), (x + 0.4, -0.5), (x - 0.4, -0.5)])
  pen.begin_path()
  pen.round_rect(x - 0.4, -0.05, 0.8, 1.2, [0.08, 0.08, 0.4, 0.4])
  pen.fill_style = cream
  pen.fill()
  box(pen, paint, x - 0.4, 0.25, 0.8, 0.3)
}

fn draw_cabin(pen: Pen, time: F64) {
  line(pen, steel, 0.09, [(0.0, 1.4), (0.0, 2.2)])
  glow(pen, "255 90 80", 0.8 * max((time * 4.0).sin(), 0.0), 0.0, 2.2, 1.2)
  disc(pen, "#ff6b5e", 0.0, 2.2, 0.12)
  shape(pen, brass, [(-0.9, -0.5), (0.9, -0.5), (0.55, -1.4), (-0.55, -1.4)])

  pen.begin_path()
  pen.round_rect(-0.98, -0.7, 1.96, 2.35, [0.25, 0.25, 0.98, 0.98])
  pen.fill_style = cream
  pen.fill()
  box(pen, paint, -0.98, -0.42, 1.96, 0.26)
  disc(pen, dark_steel, 0.0, 0.68, 0.72)
  disc(pen, "#ffd98a", 0.0, 0.68, 0.6)
  draw_prospector(pen)
}

fn draw_prospector(pen: Pen) {
  pen.begin_path()
  pen.arc(0, 0.68, 0.61, pi * 1.28, pi * 1.72)
  pen.quadratic_curve_to(0, 0.6, -0.39, 0.21)
  pen.fill_style = ink
  pen.fill()
  disc(pen, ink, 0.0, 0.6, 0.2)
  line(pen, ink, 0.08, [(-0.38, 0.8), (-0.25, 0.74), (0.25, 0.74), (0.38, 0.8)])
  shape(pen, ink, [(-0.2, 0.74), (-0.15, 1.02), (0.15, 1.02), (0.2, 0.74)])
}

// Each flame's length follows its own engine, so the heavy side has the longer one.
pub fn draw_flames(pen: Pen, craft: Craft, throttle: Throttle, time: F64) {
  placed(pen, craft.position, craft.angle, () => {
    pen.global_composite_operation = :lighter
    draw_flame(pen, -engine_arm, throttle.left * (1.0 + 0.06 * (time * 53.0).sin()))
    draw_flame(pen, engine_arm, throttle.right * (1.0 + 0.06 * (time * 61.0).sin()))
  })
}

fn draw_flame(pen: Pen, x: F64, power: F64) {
  if power < 0.02 { return }
  glow(pen, "255 150 70", 0.55 * power, x, -1.4, 5.0)
  for (color, size) in [("#f2622e", 1.0), ("#ffb84a", 0.7), ("#cfeaff", 0.36)] {
    (half, length) = (0.2 + 0.2 * size, (0.5 + 4.6 * power) * size)
    pen.begin_path()
    pen.move_to(x - half, -0.5)
    pen.quadratic_curve_to(x - half * 1.6, -0.5 - length * 0.35, x, -0.5 - length)
    pen.quadratic_curve_to(x + half * 1.6, -0.5 - length * 0.35, x + half, -0.5)
    pen.fill_style = color
    pen.fill()
  }
}
