// How the lander flies. It's told the load on its hooks, and nothing else about the sacks.
//
// There's no gyroscope. The lander holds its attitude by running one engine harder than the other,
// in proportion to how far it has tipped. So an uneven load shows as a steady lean, as on a
// balance.
import json { Json }
import math { pi, tau }
import ./cargo { Load }
import ./vector { Vector }

// The flight advances in fixed steps, so it's the same on every screen.
pub const step_ms = 10
pub const step_seconds = F64(step_ms) / 1000.0

pub const gravity = 3.0
pub const engine_arm = 4.2
const empty_kilos = 360.0
const empty_inertia = 600.0
const engine_newtons = 1800.0

// A moon has no air, but a little drag makes the lander much kinder to fly.
const drag = 0.1

// At this speed the drag would cancel gravity and both engines together.
pub const top_speed = (gravity + 2.0 * engine_newtons / empty_kilos) / drag

// The lean that steering asks for, and how hard the engines answer a wrong lean and a spin.
const steering_lean = 0.55
const stiffness = 0.75
const damping = 0.5

// The engines give no lift above this height, which keeps the lander in its canyon.
pub const highest_lift = 90.0

pub table Steering | sign: F64 {
  left             | -1.0
  straight         | 0.0
  right            | 1.0
}

pub data Controls { is_lifting: Bool = false, steering: Steering = :straight }

// How hard each engine is firing, from 0 to 1.
pub data Throttle { left: F64 = 0.0, right: F64 = 0.0 }
pub Throttle is Json

pub data Craft { position: Vector, velocity: Vector = Vector {}, angle: F64 = 0.0, spin: F64 = 0.0 }
pub Craft is Json

// Where a point of the lander's own frame is in the canyon.
pub fn Craft.locate(self, point: Vector) -> Vector { @position + point.turned(@angle) }

pub fn Craft.throttle_for(self, controls: Controls) -> Throttle {
  error = controls.steering.sign * steering_lean - @angle
  difference = (stiffness * error - damping * @spin).clamp(-1.0, 1.0)
  is_lifting = controls.is_lifting and @position.y < highest_lift
  weaker = if is_lifting { 1.0 - difference.abs() } else { 0.0 }
  Throttle { left: weaker + max(difference, 0.0), right: weaker + max(-difference, 0.0) }
}

// The lander one step later.
pub fn Craft.flown(self, load: Load, throttle: Throttle) -> Craft {
  kilos = empty_kilos + F64(load.kilos)
  balance_point = F64(load.moment) / 10.0 / kilos
  inertia = empty_inertia + F64(load.inertia) / 100.0 - kilos * balance_point * balance_point

  (left, right) = (throttle.left * engine_newtons, throttle.right * engine_newtons)
  torque = left * (engine_arm + balance_point) - right * (engine_arm - balance_point)
  push = Vector { y: (left + right) / kilos }.turned(@angle)

  velocity = @velocity + (push - Vector { y: gravity } - @velocity * drag) * step_seconds
  spin = @spin + torque / inertia * step_seconds
  Craft {
    position: @position + velocity * step_seconds,
    velocity,
    angle: within_half_turn(@angle + spin * step_seconds),
    spin,
  }
}

pub fn within_half_turn(angle: F64) -> F64 {
  if angle.abs() <= pi { angle } else { (angle + pi).floor_mod(tau) - pi }
}
