import ./craft { Controls }
import ./pilot { controls_toward, fly_to, hold, lift }

test "each stretch of a lesson gets its own advice, in order" {
  var trip = Trip(2), heard = List<Advice>()
  trip.hang(0, :inner_left)
  hold(edit trip, lift, 1s)
  while trip.phase == :flying {
    if advice_for(trip, none) is some(advice) and heard.last() != advice { heard.push(advice) }
    hold(edit trip, controls_toward(trip.canyon.depot, trip.craft, trip.canyon), 100ms)
  }

  expect heard == [:feel_weight, :steer, :land_at_dig, :steer, :land_at_depot]
}

test "with every hook full and a sack still waiting, it says to make room" {
  var trip = Trip(5)
  for sack in 0..3 { trip.hang(sack, Hook.all[sack]) }
  fly_to(edit trip, trip.canyon.digs[1])
  trip.hang(3, :outer_right)
  expect advice_for(trip, none) == :make_room
}

test "a dig that has been emptied isn't said to have more sacks" {
  var trip = Trip(2)
  trip.hang(0, :inner_left)
  trip.hang(1, :inner_right)
  fly_to(edit trip, trip.canyon.digs[1])
  hold(edit trip, lift, 3s)
  while trip.craft.position.x > trip.canyon.digs[0].x + 20.0 {
    expect trip.phase == :flying
    toward = controls_toward(trip.canyon.digs[0], trip.craft, trip.canyon)
    is_lifting = trip.craft.position.y + 2.0 * trip.craft.velocity.y < 50.0
    hold(edit trip, Controls { ..toward, is_lifting }, 100ms)
  }

  expect advice_for(trip, none) != :land_at_dig
}
