import ./survey { Seed }

// The first dig of every canyon is at height 0.
fn over_pad(height: F64, velocity: Vector = Vector {}, degrees: F64 = 0.0) -> Contact? {
  canyon = Canyon(1)
  position = Vector { x: canyon.digs[0].x, y: height }
  contact(Craft { position, velocity, angle: degrees.to_radians() }, canyon)
}

test "there's no contact until a foot reaches the ground" {
  expect over_pad(2.51) is none
  expect over_pad(2.49) == Contact { speed: 0, tilt: 0, is_feet_first: true }
}

test "sideways speed counts as well as the descent" {
  expect over_pad(2.4, velocity: Vector { x: 2.1, y: -2.8 })?.verdict() == :gentle
  expect over_pad(2.4, velocity: Vector { x: -2.4, y: -2.8 })?.verdict() == :too_fast
}

test "a tilt either way is judged as it would be shown" {
  side = each(-1.0, 1.0)
  expect over_pad(2.9, degrees: side * 15.4)?.verdict() == :gentle
  expect over_pad(2.9, degrees: side * 15.6)?.verdict() == :too_tilted
}

test "a speed is judged as it would be shown" {
  expect over_pad(2.4, velocity: Vector { y: -3.54 })?.verdict() == :gentle
  expect over_pad(2.4, velocity: Vector { y: -3.56 })?.verdict() == :too_fast
}

// Here the end cliff is 4.775 m up under the left foot and 7.1375 m under the right, which is 27°.
// A lean of 20° to the left swings the feet over steeper ground, 5.26 m and 8.66 m up, or 38°.
fn tilt_on_slope(degrees: F64) -> Int {
  canyon = Canyon(1)
  tilt_of(
    Craft { position: Vector { x: canyon.length() - 34.0 }, angle: degrees.to_radians() },
    canyon,
  )
}

test tilt_on_slope {
  0.0   => 27
  -20.0 => 18
  -40.0 => 7
  10.0  => 33
  170.0 => 167
}

test "touching with an engine or the mast is never a landing" {
  expect over_pad(4.5, degrees: 90.0)?.verdict() == :struck_rock
  expect over_pad(2.2, degrees: 180.0)?.verdict() == :struck_rock
}

test "the roof of a tunnel is rock too" {
  canyon = Canyon(3)
  lowest = canyon.roof.min() else panic("there's no roof")
  x = F64(canyon.roof.find(lowest) else panic("it has gone")) * 4.0
  expect contact(Craft { position: Vector { x, y: lowest - 2.0 } }, canyon)?.verdict()
    == :struck_rock
  expect contact(Craft { position: Vector { x, y: lowest - 3.0 } }, canyon) is none
}

// Canyon 14 has a peak at (272, 31.56), which is narrow enough to fit between the feet.
test "a peak that touches the belly is a wreck, however slowly it's met" {
  canyon = Canyon(14)
  expect contact(Craft { position: Vector { x: 272.0, y: 32.98 } }, canyon) is none
  expect contact(Craft { position: Vector { x: 272.0, y: 32.94 } }, canyon)?.verdict()
    == :struck_rock
}

// Canyon 22's roof comes to a point at (420, 13.3). The lander's outline is 1.7 m high under it.
test "a point of rock can't pass between the mast and an engine" {
  canyon = Canyon(22)
  expect contact(Craft { position: Vector { x: 422.3, y: 11.58 } }, canyon) is none
  expect contact(Craft { position: Vector { x: 422.3, y: 11.62 } }, canyon)?.verdict()
    == :struck_rock
}

fn is_settled(craft: Craft, canyon: Canyon) -> Bool {
  tilt_of(craft, canyon) == 0 or contact(raised(craft, -0.2), canyon)?.is_feet_first == false
}

test "a lander at rest is just clear of the ground, and lies along it if its hull has room" (
  seed: Seed,
  share: u8,
) {
  canyon = Canyon(seed)
  craft =
    at_rest(canyon, canyon.digs[0].x + (canyon.depot.x - canyon.digs[0].x) * F64(share) / 255.0)
  expect is_settled(craft, canyon)
  expect contact(craft, canyon) is none
  expect contact(Craft { ..craft, position: craft.position - Vector { y: 0.02 } }, canyon)
    is not none
}

// Both feet end up on a stretch of the end cliff that rises 3 m in 4, which is 36.87°.
test "ground that rises to the right tips the lander to the left" {
  canyon = Canyon(1)
  craft = Craft { position: Vector { x: canyon.length() - 39.5 }, angle: -0.5 }
  expect settled(craft, canyon).angle.to_degrees().is_near(-36.87, 0.01)
}

test "it settles all the way onto the steepest slopes" {
  canyon = Canyon(465_284)
  craft = at_rest(canyon, 133.05)
  expect craft.angle.to_degrees() < -60.0 and is_settled(craft, canyon)
}

// A slow model of the lander: a point for each centimeter of these lines and their mirror images.
// It checks the outline in landing.stet, so it has its own figures on purpose. Don't share them.
fn dotted(lines: [[(F64, F64)]]) -> List<Vector> {
  var points = List<Vector>()
  for line in lines {
    for i in 1..line.size {
      from = Vector { x: line[i - 1].0, y: line[i - 1].1 }
      to = Vector { x: line[i].0, y: line[i].1 }
      dots = ((to - from).length() * 100.0).to_int_clamped(1, 1000)
      for dot in 0..=dots {
        point = from + (to - from) * (F64(dot) / F64(dots))
        points.extend([point, Vector { x: -point.x, y: point.y }])
      }
    }
  }

  points
}

fn model_feet() -> List<Vector> { dotted([[(1.9, -2.1), (2.3, -2.5)]]) }

// The stay, the engine, the boom, the cabin, the leg and the strut from the belly.
fn model_hull() -> List<Vector> {
  dotted([
    [(0.0, 2.3), (4.6, 1.1), (4.6, -0.5), (3.8, -0.5), (3.8, 0.45), (1.0, 0.45), (1.0, -0.7)],
    [(0.6, -0.9), (1.9, -2.1), (0.0, -1.4)],
  ])
}

fn is_in_rock(points: [Vector], craft: Craft, canyon: Canyon) -> Bool {
  points.any(point => canyon.is_rock(craft.locate(point)))
}

fn raised(craft: Craft, meters: F64) -> Craft {
  Craft { ..craft, position: craft.position + Vector { y: meters } }
}

// Moves a lander up or down to within a millimeter of its first contact, if there's one that near.
fn before_contact(craft: Craft, canyon: Canyon, meters: F64) -> Craft? {
  if contact(craft, canyon) is not none or contact(raised(craft, meters), canyon) is none {
    return none
  }

  var clear = copy craft, step = meters
  while step.abs() > 0.0005 {
    step /= 2.0
    if contact(raised(clear, step), canyon) is none { clear = raised(clear, step) }
  }

  clear
}

test "contact comes when any part of the lander reaches rock, and only a foot makes it a landing" {
  set_time_limit(120s)
  canyon = Canyon(each(7, 14, 22))
  degrees = each(0.0, 12.0, -20.0, 45.0, -90.0, 170.0)
  (sole, body) = (model_feet(), model_hull())
  var touches = 0
  for meter in 0..canyon.length().to_int_clamped() {
    x = F64(meter) + 0.3
    start = Craft {
      position: Vector { x, y: canyon.floor_at(x) + 13.0 },
      angle: degrees.to_radians(),
    }

    for way in [-1.0, 1.0] {
      clear = before_contact(start, canyon, way * 30.0) else continue
      expect not is_in_rock(sole + body, clear, canyon)

      // A sharp point of rock has to go in a little way before it meets one of the model's dots.
      touching = raised(clear, way * 0.002)
      deeper = raised(clear, way * 0.1)
      if contact(touching, canyon)?.is_feet_first == true {
        expect is_in_rock(sole, deeper, canyon) and not is_in_rock(body, touching, canyon)
      } else {
        expect is_in_rock(body, deeper, canyon)
      }

      touches += 1
    }
  }

  expect touches > 500
}
