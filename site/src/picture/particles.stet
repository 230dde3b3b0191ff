// Dust, smoke and sparks. They're only for show, and never touch the flight.
import browser
import math { tau }
import random { Rng }
import ../rules/craft { engine_arm, gravity, step_seconds }
import ../rules/trip { Trip }
import ../rules/vector { Vector }
import ./pen { Pen, disc }

// Exhaust raises dust from ground that's within this many meters of an engine.
const blast_reach = 11.0

// `growth` is how many times wider it gets in its life, and `fall` is its share of gravity.
table Kind | color: Str | opacity: F64 | radius: F64 | growth: F64 | fall: F64 | seconds: F64 {
  dust     | "#f0b48c"  | 0.32         | 0.3         | 3.0         | 0.2       | 1.3
  smoke    | "#2a2030"  | 0.5          | 0.4         | 3.5         | -0.3      | 2.6
  fire     | "#ff9a3c"  | 0.8          | 0.7         | 1.5         | -0.5      | 0.7
  spark    | "#ffe08a"  | 1.0          | 0.14        | -0.5        | 1.5       | 1.8
}

data Particle { kind: Kind, at: Vector, velocity: Vector, age: F64 = 0.0 }

pub type Particles { all: List<Particle>, rng: Rng }

pub fn Particles.new() -> Particles { Particles { all: [], rng: random.new(0) } }

pub fn Particles.step(edit self, trip: Trip) {
  for edit particle in @all {
    particle.velocity.y -= particle.kind.fall * gravity * step_seconds
    particle.velocity = particle.velocity * 0.988
    particle.at += particle.velocity * step_seconds
    particle.age += step_seconds / particle.kind.seconds
  }

  @all.retain(
    particle => particle.age < 1.0 and particle.at.y >= trip.canyon.floor_at(particle.at.x)
  )

  @raise_dust(trip, -engine_arm, trip.throttle.left)
  @raise_dust(trip, engine_arm, trip.throttle.right)
  if trip.phase == :wrecked and @rng.chance(0.12) {
    @burst(
      if @rng.chance(0.7) { :smoke } else { :fire },
      trip.craft.position + Vector { y: 1.0 },
      count: 1,
      speed: 1.5,
    )
  }
}

// Marks the moment that the lander touches rock.
pub fn Particles.touch_down(edit self, trip: Trip) {
  at = trip.craft.position
  if trip.phase == :wrecked {
    @burst(:fire, at, count: 30, speed: 12.0)
    @burst(:spark, at, count: 60, speed: 24.0)
  } else {
    for side in [-2.3, 2.3] {
      @burst(:dust, at + Vector { x: side, y: -2.4 }, count: 8, speed: 3.0)
    }
  }
}

fn Particles.raise_dust(edit self, trip: Trip, arm: F64, power: F64) {
  nozzle = trip.craft.locate(Vector { x: arm })
  height = nozzle.y - trip.canyon.floor_at(nozzle.x)
  if @rng.float() >= 0.6 * power * (1.0 - height / blast_reach) { return }

  x = nozzle.x - trip.craft.angle.sin() * height
  velocity = Vector { x: (@rng.float() - 0.5) * 22.0, y: 0.5 + @rng.float() * 2.5 }
  @all.push(Particle { kind: :dust, at: Vector { x, y: trip.canyon.floor_at(x) }, velocity })
}

fn Particles.burst(edit self, kind: Kind, at: Vector, count: Int, speed: F64) {
  for _ in 0..count {
    velocity = Vector { y: speed * @rng.float() }.turned(@rng.float() * tau)
    @all.push(Particle { kind, at, velocity })
  }
}

pub fn Particles.draw(self, pen: Pen) {
  for particle in @all {
    kind = particle.kind
    pen.global_alpha = kind.opacity * (1.0 - particle.age)
    disc(
      pen,
      kind.color,
      particle.at.x,
      particle.at.y,
      kind.radius * (1.0 + kind.growth * particle.age),
    )
  }

  pen.global_alpha = 1
}
