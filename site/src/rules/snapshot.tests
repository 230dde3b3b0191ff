import ./craft { Controls }
import ./pilot { fly_to, hold, lift }
import ./trip { Trip }

// In canyon 2, with sack A on a hook and sack B dropped.
fn trip_that_is(phase: Phase) -> Trip {
  var trip = Trip(2)
  trip.hang(0, :inner_left)
  trip.hang(1, :inner_right)
  trip.drop(:inner_right)
  if phase != :landed(0) { hold(edit trip, lift, 1500ms) }
  if phase == :wrecked { hold(edit trip, Controls {}, 10s) }
  if phase == :home { fly_to(edit trip, trip.canyon.digs[1]) }
  if phase == :home { fly_to(edit trip, trip.canyon.depot) }
  expect trip.phase == phase
  trip
}

fn is_refused(phase: Phase, spoil: fn(edit Snapshot)) -> Bool {
  var snapshot = trip_that_is(phase).snapshot()
  expect Trip.restored(snapshot) is not none
  spoil(edit snapshot)
  Trip.restored(snapshot) is none
}

test "a trip that's over isn't restored" {
  expect Trip.restored(trip_that_is(:home).snapshot()) is none
}

test "a snapshot is refused if its sacks break a rule" {
  phase = each(Phase.landed(0), :flying, :wrecked)
  expect is_refused(phase, it => it.places[1] = :hook(:inner_left))
  expect is_refused(phase, it => it.places[1] = :delivered)
  expect is_refused(phase, it => it.places[1] = :ground(-5.0, true))
  expect is_refused(phase, it => it.places[2] = :ground(72.0, false))
  expect is_refused(phase, it => it.places.truncate(3))
  expect is_refused(phase, it => it.places.push(:ground(72.0, true)))
}

test "a snapshot is refused if its canyon lacks its ore, or its fuel suits the other ore" {
  expect is_refused(:landed(0), it => (it.ore, it.fuel) = (:mixed, each(150_000, 300_000)))
  expect Trip.restored(Snapshot { ..Trip(5).snapshot(), ore: :mixed }) is none
  expect Trip.restored(Snapshot { ..Trip(5, :mixed).snapshot(), ore: :pure }) is none
}

test "a snapshot is refused if its fuel, its tows or its dig can't be right" {
  phase = each(Phase.landed(0), :flying, :wrecked)
  expect is_refused(phase, it => it.fuel += 1)
  expect is_refused(phase, it => it.fuel -= 1)
  expect is_refused(phase, it => (it.fuel, it.burned) = (-1, 150_001))
  expect is_refused(phase, it => (it.fuel, it.burned, it.tows) = (150_001, 0, 1))
  expect is_refused(phase, it => (it.burned, it.tows) = (400_000, 1))
  for tows in [-1, Int.max_value()] { expect is_refused(phase, it => it.tows = tows) }
  for dig in [-1, 2] { expect is_refused(phase, it => it.last_dig = dig) }
}

test "a snapshot is refused if no lander could be there, or move like that" {
  phase = each(Phase.landed(0), :flying, :wrecked)
  wild = each(1e300, -1e300, F64.infinity(), F64.nan())
  expect is_refused(phase, it => it.craft.position.x = wild)
  expect is_refused(phase, it => it.craft.position.y = wild)
  expect is_refused(phase, it => it.craft.velocity.x = wild)
  expect is_refused(phase, it => it.craft.angle = wild)
  expect is_refused(phase, it => it.craft.spin = wild * wild)
  expect is_refused(phase, it => it.throttle.left = wild)
  expect is_refused(phase, it => it.throttle.right = wild)
}

test "a snapshot is refused if the lander isn't as its phase says" {
  phases: List<Phase> = [:landed(0), :flying, :wrecked, :home]
  expect phases[1..].all(
    other => other == :flying or is_refused(:landed(0), it => it.phase = other)
  )
  expect phases.all(other => other == :flying or is_refused(:flying, it => it.phase = other))
  expect phases.all(other => other == :wrecked or is_refused(:wrecked, it => it.phase = other))

  depot = Canyon(2).depot
  expect is_refused(:landed(0), it => it.craft.position = Vector { x: depot.x, y: depot.y + 2.51 })
  expect is_refused(:landed(0), it => it.craft.position.y += 1.0)
  expect is_refused(:landed(0), it => it.craft.velocity.x = 1.0)
  expect is_refused(:landed(0), it => it.phase = :landed(51))
  expect is_refused(:flying, it => it.craft.position.y = -9.0)
  expect is_refused(:wrecked, it => it.craft.position.y += 20.0)
}
