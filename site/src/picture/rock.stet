// The canyon's floor and roof, drawn in meters from the same heights that the lander hits.
import browser
import ../rules/canyon { Canyon, column_width, mix, sky }
import ./camera { Frame, cells }
import ./pen { Pen, disc, glow, lamplight, line, noise, shape, trace }

const strata: List<Text> = ["#4a2232", "#562837", "#3f1d30", "#61303a", "#47212f", "#3a1a2e"]
const stratum_height = 2.6

pub fn draw_rock(pen: Pen, frame: Frame, canyon: Canyon) {
  columns = cells(frame.left(), frame.right(), column_width).map(n => F64(n) * column_width)
  floor = columns.map(x => (x, canyon.floor_at(x)))
  roof = columns.map(x => (x, canyon.roof_at(x)))
  draw_mass(pen, frame, floor, beyond: frame.bottom() - 1.0, rim: "#f2a873")
  if roof.any(((_, y)) => y < frame.top()) {
    draw_mass(pen, frame, roof, beyond: sky + 1.0, rim: "#b56a62")
  }
}

// The far side of each tunnel, with a string of lanterns along it.
pub fn draw_tunnel_walls(pen: Pen, frame: Frame, canyon: Canyon) {
  for tunnel in canyon.tunnels {
    (left, right) = (tunnel.from + 30.0, tunnel.to - 30.0)
    if left > frame.right() + 12.0 or right < frame.left() - 12.0 { continue }

    level = canyon.floor_at((left + right) / 2.0)
    shape(pen, "#2c1730", wall_edge(left, level, -1.0) + wall_edge(right, level, 1.0).reversed())
    shape(
      pen,
      "#20112a",
      wall_edge(left + 5.0, level + 3.0, -1.0)
        + wall_edge(right - 5.0, level - 2.0, 1.0).reversed(),
    )
    for n in 0..5 {
      x = mix(left + 8.0, right - 8.0, F64(n) / 4.0)
      y = canyon.roof_at(x) - 3.0 - 2.0 * noise(n, 7)
      line(pen, "#5a3a44", 0.08, [(x, canyon.roof_at(x)), (x, y)])
      glow(pen, lamplight, 0.3, x, y, 7.0)
      disc(pen, "#c99a55", x, y, 0.22)
    }
  }
}

// A ragged edge, from below the floor to inside the roof, which flares toward `side` at both ends.
fn wall_edge(x: F64, level: F64, side: F64) -> List<(F64, F64)> {
  List.filled_by(23, n => {
    rise = F64(n) * 4.0 - 20.0
    flare = min(((rise - 24.0) / 10.0).powi(2), 5.0)
    (x + side * (flare + 1.8 * noise(n, 8)), level + rise)
  })
}

// Fills the rock between an edge and the height `beyond`, which is off the screen.
fn draw_mass(pen: Pen, frame: Frame, edge: [(F64, F64)], beyond: F64, rim: Str) {
  pen.save()
  trace(pen, [(edge[0].0, beyond)] + edge + [(edge[edge.size - 1].0, beyond)])
  pen.clip()
  draw_strata(pen, frame)
  draw_glitter(pen, frame)
  for width in [9.0, 5.0, 2.4] { line(pen, "rgb(226 122 84 / 0.13)", width, edge) }
  line(pen, rim, 0.45, edge)
  pen.restore()
}

fn draw_strata(pen: Pen, frame: Frame) {
  across = cells(frame.left(), frame.right(), 9.0)
  for layer in cells(frame.bottom(), frame.top(), stratum_height).reversed() {
    seam = across.map(n => {
      x = F64(n) * 9.0
      (x, F64(layer) * stratum_height + (x / 23.0).sin() * 1.2 + noise(n, layer) * 1.1)
    })

    below = F64(layer - 2) * stratum_height
    color = strata[layer.floor_mod(strata.size)]
    shape(pen, color, seam + [(frame.right() + 9.0, below), (frame.left() - 9.0, below)])
  }
}

// Flecks of something in the rock. They're nothing to do with what's in the sacks.
fn draw_glitter(pen: Pen, frame: Frame) {
  for across in cells(frame.left(), frame.right(), 7.0) {
    for up in cells(frame.bottom(), frame.top(), 7.0) {
      (x, y) = ((F64(across) + noise(across, up)) * 7.0, (F64(up) + noise(up, across)) * 7.0)
      size = 0.07 + 0.22 * max((frame.time * 0.9 + x * 3.0 + y).sin(), 0.0).powi(24)
      shape(pen, "#e9b44caa", [
        (x - size, y),
        (x, y + size * 1.6),
        (x + size, y),
        (x, y - size * 1.6),
      ])
    }
  }
}
