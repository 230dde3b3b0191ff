// What people have built in the canyon: the pads, a pithead at each dig, and the depot.
import browser
import math { pi, tau }
import ../rules/canyon { Canyon, pad_width }
import ../rules/vector { Vector }
import ./camera { Frame }
import ./pen { Pen, box, brass, cream, disc, glow, ink, lamplight, line, placed, shape, write }

// Buildings stand behind the lander's path, so they're dim.
const timber = "#26142e"
const depot_green = "120 235 190"

pub fn draw_sites(pen: Pen, frame: Frame, canyon: Canyon) {
  for i, dig in canyon.digs {
    if not frame.shows(dig.x, pad_width) { continue }
    placed(pen, Vector { x: dig.x, y: dig.y }, 0.0, () => {
      draw_pithead(pen, frame.time)
      draw_pad(pen, "DIG {i + 1}", lamplight, frame.time)
    })
  }

  if frame.shows(canyon.depot.x, pad_width) {
    placed(pen, Vector { x: canyon.depot.x, y: canyon.depot.y }, 0.0, () => {
      draw_depot(pen, frame.time)
      draw_pad(pen, "DEPOT", depot_green, frame.time)
    })
  }
}

fn draw_pad(pen: Pen, name: Str, light: Str, time: F64) {
  half = pad_width / 2.0
  shape(pen, "#2a1c33", [(-half, 0.0), (half, 0.0), (half - 0.8, -1.5), (0.8 - half, -1.5)])
  box(pen, "rgb({light})", -half, -0.16, pad_width, 0.16)
  write(pen, "rgb({light})", name, 0.0, -0.88, 0.95)
  for side in [-1.0, 1.0] {
    for n in 0..8 {
      x = side * (4.0 + F64(n) * 1.4)
      lit = 0.25 + 0.5 * max((time * 3.0 + F64(n) * 0.7).sin(), 0.0)
      chevron = [(x + side * 0.3, -0.55), (x, -0.85), (x + side * 0.3, -1.15)]
      line(pen, "rgb({light} / {lit})", 0.14, chevron)
    }

    post = side * (half - 0.3)
    line(pen, ink, 0.16, [(post, 0.0), (post, 1.3)])
    glow(pen, light, 0.7, post, 1.4, 2.6)
    disc(pen, "rgb({light})", post, 1.4, 0.2)
  }
}

fn draw_pithead(pen: Pen, time: F64) {
  line(pen, timber, 0.34, [(-13.5, 0.0), (-12.0, 9.0), (-10.6, 9.0), (-9.1, 0.0)])
  line(pen, timber, 0.16, [
    (-13.5, 0.0), (-9.6, 3.0), (-13.0, 3.0), (-10.1, 6.0), (-12.5, 6.0), (-10.6, 9.0),
  ])
  line(pen, timber, 0.06, [(-10.3, 10.2), (-7.0, 2.6)])
  placed(pen, Vector { x: -11.3, y: 9.8 }, time * 0.4, () => draw_wheel(pen, 1.15))

  shape(pen, timber, [
    (-9.0, 0.0), (-9.0, 2.4), (-9.4, 2.4), (-7.3, 3.6), (-5.2, 2.4), (-5.6, 2.4), (-5.6, 0.0),
  ])
  glow(pen, lamplight, 0.4, -7.3, 1.6, 3.0)
  box(pen, brass, -7.8, 1.2, 1.0, 0.8)
  line(pen, timber, 0.1, [(-7.3, 1.2), (-7.3, 2.0)])
}

fn draw_wheel(pen: Pen, radius: F64) {
  for spoke in 0..3 {
    end = Vector { x: radius }.turned(F64(spoke) * pi / 3.0)
    line(pen, timber, 0.1, [(end.x, end.y), (-end.x, -end.y)])
  }

  pen.begin_path()
  pen.arc(0, 0, radius, 0, tau)
  pen.line_width = 0.22
  pen.stroke()
}

fn draw_depot(pen: Pen, time: F64) {
  pen.begin_path()
  pen.arc(9.5, 3.0, 4.6, 0, pi)
  pen.fill_style = "#31234a"
  pen.fill()
  for x in [-2.8, 0.0, 2.8] {
    line(pen, timber, 0.12, [(9.5 + x * 1.2, 3.0), (9.5 + x * 0.9, 5.6), (9.5, 7.6)])
  }

  box(pen, timber, 4.4, 0.0, 10.2, 4.2)
  write(pen, cream, "ASSAY OFFICE", 9.5, 3.35, 1.0)
  glow(pen, lamplight, 0.35, 9.5, 1.4, 6.0)
  box(pen, brass, 8.8, 0.0, 1.4, 2.2)
  for x in [5.4, 7.0, 11.0, 12.6] { box(pen, brass, x, 1.1, 1.0, 1.0) }

  line(pen, timber, 0.22, [(-12.6, 0.0), (-11.8, 13.0), (-11.0, 0.0)])
  line(pen, timber, 0.1, [(-12.6, 0.0), (-11.1, 2.0), (-12.35, 4.0), (-11.35, 6.0), (-12.1, 8.0)])
  glow(pen, depot_green, 0.55 + 0.35 * (time * 3.0).sin(), -11.8, 13.2, 5.0)
  disc(pen, "rgb({depot_green})", -11.8, 13.2, 0.3)
}
