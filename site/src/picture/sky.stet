// The backdrop, which is drawn in pixels: stars, a ringed planet and distant mesas.
import browser
import math { pi, tau }
import ../rules/canyon { mix }
import ./camera { Frame, cells }
import ./pen { Pen, box, glow, noise, trace }

pub fn draw_sky(pen: Pen, frame: Frame, seed: Int) {
  dusk = pen.create_linear_gradient(0, 0, 0, frame.height * 0.7)
  dusk.add_color_stop(0, "#0a0a22")
  dusk.add_color_stop(0.4, "#231846")
  dusk.add_color_stop(0.75, "#64305f")
  dusk.add_color_stop(1, "#d4705c")
  pen.fill_style = dusk
  pen.fill_rect(0, 0, frame.width, frame.height)

  draw_stars(pen, frame)
  draw_planet(pen, frame, seed)
  draw_mesas(pen, frame, seed + 1, nearness: 0.08, level: 0.56, top: "#743a63", base: "#a9545f")
  draw_mesas(pen, frame, seed + 2, nearness: 0.18, level: 0.62, top: "#4f2853", base: "#74395a")
  draw_mesas(pen, frame, seed + 3, nearness: 0.35, level: 0.72, top: "#331b40", base: "#432247")
}

fn draw_stars(pen: Pen, frame: Frame) {
  for star in 0..150 {
    x = (noise(star, 1) * frame.width - frame.camera.center.x * 0.15).floor_mod(frame.width)
    depth = noise(star, 2)
    size = 1.0 + noise(star, 3).powi(6) * 1.8
    pen.global_alpha = (1.0 - depth) * (0.7 + 0.3 * (frame.time * 1.5 + F64(star)).sin())
    box(pen, "#fff6e6", x, depth * frame.height * 0.6, size, size)
  }

  pen.global_alpha = 1
}

fn draw_planet(pen: Pen, frame: Frame, seed: Int) {
  radius = min(frame.width, frame.height) * 0.13
  hue = 180.0 + noise(seed, 4) * 40.0
  pen.save()
  pen.translate(frame.width * 0.8 - frame.camera.center.x * 0.3, frame.height * 0.27)
  pen.rotate(noise(seed, 5) * 0.3 - 0.5)
  glow(pen, "150 200 230", 0.3, 0.0, 0.0, radius * 2.6)
  draw_ring(pen, radius, from: pi)

  pen.save()
  pen.begin_path()
  pen.arc(0, 0, radius, 0, tau)
  pen.clip()
  for band in 0..12 {
    top = radius * (F64(band) / 6.0 - 1.0)
    box(
      pen,
      "hsl({hue} 32% {58.0 + noise(band, seed) * 16.0}%)",
      -radius,
      top,
      radius * 2.0,
      radius,
    )
  }

  pen.restore()

  // The shadow is a little larger than the planet, so that no bright fringe is left round it.
  night = pen.create_radial_gradient(
    -radius * 0.6,
    radius * 0.5,
    radius * 0.5,
    -radius * 0.4,
    radius * 0.3,
    radius * 1.5,
  )
  night.add_color_stop(0, "rgb(24 18 56 / 0)")
  night.add_color_stop(1, "rgb(24 18 56 / 0.97)")
  pen.begin_path()
  pen.arc(0, 0, radius + 1.0, 0, tau)
  pen.fill_style = night
  pen.fill()

  draw_ring(pen, radius, from: 0.0)
  pen.restore()
}

// Half of the ring goes behind the planet, and half in front.
fn draw_ring(pen: Pen, radius: F64, from: F64) {
  pen.line_cap = :butt
  for (size, width, alpha) in [(1.5, 0.07, 0.45), (1.72, 0.04, 0.3), (1.9, 0.015, 0.35)] {
    pen.begin_path()
    pen.ellipse(0, 0, radius * size, radius * size * 0.22, 0, from, from + pi)
    pen.stroke_style = "rgb(240 215 190 / {alpha})"
    pen.line_width = radius * width
    pen.stroke()
  }
}

// `nearness` is how fast they slide by, and `level` is how far down the screen they stand.
fn draw_mesas(pen: Pen, frame: Frame, salt: Int, nearness: F64, level: F64, top: Str, base: Str) {
  unit = (frame.width * frame.height).sqrt() / 66.0
  cell = unit * (4.0 + nearness * 16.0)
  shift = frame.camera.center.x * unit * nearness
  ground = frame.height * level + frame.camera.center.y * unit * nearness * 0.6
  tallest = unit * (8.0 + nearness * 18.0)

  var outline: List<(F64, F64)> = [(-cell * 2.0, frame.height)]
  for n in cells(shift, shift + frame.width, cell) {
    x = F64(n) * cell - shift
    height = tallest * mix(noise(n.floor_div(2), salt), noise(n, salt), 0.3).powi(2)
    outline.push((x + cell * 0.12, ground - height))
    outline.push((x + cell * (0.5 + 0.4 * noise(n, salt + 9)), ground - height - unit * 0.2))
  }

  outline.push((frame.width + cell * 2.0, frame.height))

  haze = pen.create_linear_gradient(0, ground - tallest, 0, ground + unit * 5.0)
  haze.add_color_stop(0, top)
  haze.add_color_stop(1, base)
  trace(pen, outline)
  pen.fill_style = haze
  pen.fill()
}
