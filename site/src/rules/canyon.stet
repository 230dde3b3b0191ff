// The rock of a canyon, which is carved from its seed: a row of flat pads with rough going between.
import math { pi }
import random { Rng }
import ./survey { Seed, survey }
import ./vector { Vector }

// The floor and the roof are straight lines between columns that stand this many meters apart.
pub const column_width = 4.0

// The height of the roof where there's none, and of the cliffs at each end. No lander gets there.
pub const sky = 600.0

pub const pad_width = 32.0
const pad_columns = 9
const tunnel_height = 27.0

// A flat place to land. `x` is its middle.
pub data Pad { x: F64, y: F64 }

pub fn Pad.covers(self, x: F64) -> Bool { (x - @x).abs() <= pad_width / 2.0 }

// A stretch of the canyon that has a roof over it.
pub data Tunnel { from: F64, to: F64 }

pub type Canyon {
  pub readonly floor: List<F64>,
  pub readonly roof: List<F64>,
  pub readonly digs: List<Pad>,
  pub readonly depot: Pad,
  pub readonly tunnels: List<Tunnel>,
  pub readonly sack_spots: List<F64>,
}

// Links and logbooks rely on this never changing, so seeds.tests has a record of it.
pub fn Canyon.new(seed: Seed) -> Canyon {
  plan = survey(seed)
  var rng = random.stream(seed, 0)
  var has_tunnel = List.filled_by(plan.digs.size, i => i < plan.tunnels)
  rng.shuffle(edit has_tunnel)

  var rock = Rock {}, digs = List<Pad>(), sack_spots = List<F64>(), level = 0.0
  for rise in cliff.reversed() { rock.add(level + rise) }
  for i, sacks in plan.digs {
    dig = rock.add_pad(level)
    digs.push(dig)
    for n in 0..sacks { sack_spots.push(dig.x + 7.5 + 2.2 * F64(n)) }

    next_level = level + between(edit rng, -12.0, 12.0)
    if has_tunnel[i] {
      rock.add_tunnel(edit rng, level, next_level)
    } else {
      rock.add_ridge(edit rng, level, next_level, height: 8.0 + 4.0 * F64(min(seed, 5)))
    }

    level = next_level
  }

  depot = rock.add_pad(level)
  for rise in cliff { rock.add(level + rise) }
  Canyon { floor: rock.floor, roof: rock.roof, digs, depot, tunnels: rock.tunnels, sack_spots }
}

pub fn Canyon.floor_at(self, x: F64) -> F64 { height_at(@floor, x) }
pub fn Canyon.roof_at(self, x: F64) -> F64 { height_at(@roof, x) }
pub fn Canyon.length(self) -> F64 { F64(@floor.size - 1) * column_width }

pub fn Canyon.is_rock(self, point: Vector) -> Bool {
  point.y <= @floor_at(point.x) or point.y >= @roof_at(point.x)
}

// Whether any point of a straight line is in the rock.
pub fn Canyon.meets(self, from: Vector, to: Vector) -> Bool {
  claim if @is_rock(from) or @is_rock(to) { result }

  @is_rock(from) or @is_rock(to) or column_crossings(from, to).any(point => @is_rock(point))
}

// How far a straight line could sink before it touched the floor.
pub fn Canyon.gap_under(self, from: Vector, to: Vector) -> F64 {
  var gap = min(from.y - @floor_at(from.x), to.y - @floor_at(to.x))
  for point in column_crossings(from, to) { gap = min(gap, point.y - @floor_at(point.x)) }
  gap
}

// The rock has corners only at its columns. So a line comes nearest to it at an end, or at these.
fn column_crossings(from: Vector, to: Vector) -> List<Vector> {
  var points = List<Vector>()
  first = (min(from.x, to.x) / column_width).floor().to_int_clamped() + 1
  end = (max(from.x, to.x) / column_width).ceil().to_int_clamped()
  for column in first..end {
    x = F64(column) * column_width
    points.push(Vector { x, y: mix(from.y, to.y, (x - from.x) / (to.x - from.x)) })
  }

  points
}

pub fn Canyon.dig_at(self, x: F64) -> Int? {
  claim if result is some(dig) { 0 <= dig < @digs.size and @digs[dig].covers(x) }
  claim (result is none) == (every dig in @digs { not dig.covers(x) })

  @digs.find_where(dig => dig.covers(x))
}

// The heights at the two ends carry on for ever.
fn height_at(heights: [F64], x: F64) -> F64 {
  along = (x / column_width).clamp(0.0, F64(heights.size - 1))
  column = along.floor().to_int_clamped(0, heights.size - 2)
  mix(heights[column], heights[column + 1], along - F64(column))
}

// How each column of an end cliff rises above the pad beside it.
const cliff: List<F64> = [
  0.3,
  1.0,
  0.5,
  2.0,
  5.0,
  6.5,
  15.0,
  19.0,
  36.0,
  42.0,
  75.0,
  90.0,
  180.0,
  sky,
]

data Rock { floor: List<F64> = [], roof: List<F64> = [], tunnels: List<Tunnel> = [] }

fn Rock.add(edit self, floor: F64, roof: F64 = sky) {
  @floor.push(floor)
  @roof.push(roof)
}

fn Rock.add_pad(edit self, level: F64) -> Pad {
  left = F64(@floor.size) * column_width
  for _ in 0..pad_columns { @add(level) }
  Pad { x: left + pad_width / 2.0, y: level }
}

// A gully and then a ridge, or the other way round.
fn Rock.add_ridge(edit self, edit rng: Rng, from: F64, to: F64, height: F64) {
  columns = rng.between(20, 26)
  peak = if rng.chance(0.5) { 0.38 } else { 0.62 }
  rise = height * between(edit rng, 0.75, 1.1)
  depth = between(edit rng, 6.0, 14.0)
  for column in 1..columns {
    along = F64(column) / F64(columns)
    relief = rise * bump(along, peak, 0.3) - depth * bump(along, 1.0 - peak, 0.3)
    @add(mix(from, to, along) + relief + roughness(edit rng, along))
  }
}

// A dip in the floor, with a mountain hanging over it.
fn Rock.add_tunnel(edit self, edit rng: Rng, from: F64, to: F64) {
  columns = rng.between(28, 32)
  depth = between(edit rng, 8.0, 16.0)
  start = F64(@floor.size - 1) * column_width
  @tunnels.push(Tunnel { from: start, to: start + F64(columns) * column_width })
  for column in 1..columns {
    along = F64(column) / F64(columns)
    level = mix(from, to, along) - depth * bump(along, 0.5, 0.5)
    flare = overhang.get(min(column, columns - column)) else between(edit rng, -2.5, 2.0)
    @add(level + roughness(edit rng, along), min(level + tunnel_height + flare, sky))
  }
}

// How far the roof curls up at each column of a tunnel's mouth.
const overhang: List<F64> = [sky * 2.0, sky * 2.0, sky * 2.0, 130.0, 58.0, 44.0, 22.0, 16.0, 5.0]

// A smooth hill that's 1 high at `middle`, and 0 from `radius` away.
fn bump(along: F64, middle: F64, radius: F64) -> F64 {
  0.5 + 0.5 * (pi * min((along - middle).abs() / radius, 1.0)).cos()
}

// This fades toward the pads, so that their edges are safe.
fn roughness(edit rng: Rng, along: F64) -> F64 { between(edit rng, -2.4, 2.4) * (pi * along).sin() }

fn between(edit rng: Rng, low: F64, high: F64) -> F64 { mix(low, high, rng.float()) }

pub fn mix(from: F64, to: F64, share: F64) -> F64 { from + (to - from) * share }
