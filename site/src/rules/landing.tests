import ./survey { Seed }

// The first dig of every canyon is at height 0.
fn over_pad(height: F64, velocity: Vector = Vector {}, degrees: F64 = 0.0) -> Contact? {
  canyon = Canyon(1)
  position = Vector { x: canyon.digs[0].x, y: height }
  contact(Craft { position, velocity, angle: degrees.to_radians() }, canyon)
}

test "there's no contact until a foot reaches the ground" {
  expect over_pad(2.51) is none
  expect over_pad(2.49) == Contact { speed: 0, tilt: 0, is_feet_first: true }
}

test "sideways speed counts as well as the descent" {
  expect over_pad(2.4, velocity: Vector { x: 2.1, y: -2.8 })?.verdict() == :gentle
  expect over_pad(2.4, velocity: Vector { x: -2.4, y: -2.8 })?.verdict() == :too_fast
}

test "a tilt either way is judged as it would be shown" {
  side = each(-1.0, 1.0)
  expect over_pad(2.9, degrees: side * 15.4)?.verdict() == :gentle
  expect over_pad(2.9, degrees: side * 15.6)?.verdict() == :too_tilted
}

test "touching with an engine or the mast is never a landing" {
  expect over_pad(4.5, degrees: 90.0)?.verdict() == :struck_rock
  expect over_pad(2.2, degrees: 180.0)?.verdict() == :struck_rock
}

test "the roof of a tunnel is rock too" {
  canyon = Canyon(3)
  lowest = canyon.roof.min() else panic("there's no roof")
  x = F64(canyon.roof.find(lowest) else panic("it has gone")) * 4.0
  expect contact(Craft { position: Vector { x, y: lowest - 2.0 } }, canyon)?.verdict()
    == :struck_rock
  expect contact(Craft { position: Vector { x, y: lowest - 3.0 } }, canyon) is none
}

test "a lander at rest lies along the ground, and just clear of it" (seed: Seed, share: u8) {
  canyon = Canyon(seed)
  craft =
    at_rest(canyon, canyon.digs[0].x + (canyon.depot.x - canyon.digs[0].x) * F64(share) / 255.0)
  expect tilt_of(craft, canyon) == 0
  expect contact(craft, canyon) is none
  expect contact(Craft { ..craft, position: craft.position - Vector { y: 0.02 } }, canyon)
    is not none
}

test "ground that rises to the right tips the lander to the left" {
  canyon = Canyon(1)
  expect at_rest(canyon, canyon.length() - 30.0).angle < -0.5
}
