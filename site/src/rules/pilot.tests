// A pilot for the tests. It has only the player's three keys, and changes them ten times a second.
import ./canyon { Canyon, Pad }
import ./craft { Controls, Craft, Steering }
import ./trip { Trip }

pub const lift = Controls { is_lifting: true }

pub fn controls_toward(pad: Pad, craft: Craft, canyon: Canyon) -> Controls {
  (x, y) = (craft.position.x, craft.position.y)
  to_go = pad.x - x
  is_over_pad = to_go.abs() < 7.0

  var highest = canyon.floor_at(x)
  for ahead in -6..=14 by 2 { highest = max(highest, canyon.floor_at(x + F64(ahead))) }
  wanted_climb = if is_over_pad {
    -((y - pad.y) * 0.3).clamp(1.2, 3.0)
  } else {
    ((highest + 9.0 - y) * 0.6).clamp(-2.5, 4.0)
  }

  top_speed = if wanted_climb > 3.0 { 1.5 } else { 4.5 }
  wanted_speed = (to_go * 0.25).clamp(-top_speed, top_speed)
  is_touching_down = is_over_pad and y - pad.y < 4.0
  wanted_lean = if is_touching_down {
    0.0
  } else {
    ((wanted_speed - craft.velocity.x) * 0.2).clamp(-0.4, 0.4)
  }

  error = wanted_lean - craft.angle - 0.4 * craft.spin
  steering = if error > 0.04 { Steering.right } else if error < -0.04 { :left } else { :straight }
  Controls { is_lifting: craft.velocity.y < wanted_climb, steering }
}

pub fn hold(edit trip: Trip, controls: Controls, time: Duration) {
  for _ in 0..time.ms() / 10 { trip.step(controls) }
}

// Takes off, and flies until the lander touches something.
pub fn fly_to(edit trip: Trip, pad: Pad) {
  hold(edit trip, lift, 1s)
  for _ in 0..1200 {
    if trip.phase != :flying { return }
    hold(edit trip, controls_toward(pad, trip.craft, trip.canyon), 100ms)
  }
}
