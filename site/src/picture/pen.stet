// A few strokes that all the drawings share.
import browser
import math { tau }
import ../rules/vector { Vector }

pub type Pen = CanvasRenderingContext2D

pub const lamplight = "255 200 110"
pub const cream = "#f6ead2"
pub const brass = "#e9b44c"
pub const ink = "#1b1024"

pub fn trace(pen: Pen, points: [(F64, F64)]) {
  pen.begin_path()
  for (x, y) in points { pen.line_to(x, y) }
}

pub fn shape(pen: Pen, color: Str, points: [(F64, F64)]) {
  trace(pen, points)
  pen.fill_style = color
  pen.fill()
}

pub fn line(pen: Pen, color: Str, width: F64, points: [(F64, F64)]) {
  trace(pen, points)
  pen.stroke_style = color
  pen.line_width = width
  pen.stroke()
}

pub fn box(pen: Pen, color: Str, x: F64, y: F64, width: F64, height: F64) {
  pen.fill_style = color
  pen.fill_rect(x, y, width, height)
}

pub fn disc(pen: Pen, color: Str, x: F64, y: F64, radius: F64) {
  pen.begin_path()
  pen.arc(x, y, radius, 0, tau)
  pen.fill_style = color
  pen.fill()
}

// `rgb` is three numbers, such as `lamplight`.
pub fn glow(pen: Pen, rgb: Str, strength: F64, x: F64, y: F64, radius: F64) {
  light = pen.create_radial_gradient(x, y, 0, x, y, radius)
  light.add_color_stop(0, "rgb({rgb} / {strength})")
  light.add_color_stop(0.35, "rgb({rgb} / {strength * 0.3})")
  light.add_color_stop(1, "rgb({rgb} / 0)")
  pen.fill_style = light
  pen.fill_rect(x - radius, y - radius, radius * 2.0, radius * 2.0)
}

// Writes upright text in the canyon's frame, where y points up. `size` is in meters.
pub fn write(pen: Pen, color: Str, text: Str, x: F64, y: F64, size: F64) {
  pen.save()
  pen.translate(x, y)
  pen.scale(size / 32.0, -size / 32.0)
  pen.font = "bold 32px Rockwell, Georgia, serif"
  pen.text_align = :center
  pen.text_baseline = :middle
  pen.fill_style = color
  pen.fill_text(text, 0, 0)
  pen.restore()
}

// Runs `draw` in a frame that has been moved to `at`, and turned clockwise.
pub fn placed(pen: Pen, at: Vector, angle: F64, draw: fn()) {
  pen.save()
  pen.translate(at.x, at.y)
  pen.rotate(-angle)
  draw()
  pen.restore()
}

// A number from 0 to 1 that looks random, and is always the same for the same arguments.
pub fn noise(n: Int, salt: Int) -> F64 {
  ((F64(n) * 127.1 + F64(salt) * 311.7).sin() * 43758.5453).floor_mod(1.0)
}
