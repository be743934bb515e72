// Her body, as one lump that her legs and wings push about. Forces are in newtons.
import ./vector { Vector, heading, xy }

pub const mass = 400.0
pub const weight = Vector { y: mass * 9.8 }

// The most that her wings can push, and the most that her legs can do to keep her upright.
pub const most_thrust = mass * 34.0
const most_balancing_force = mass * 20.0

// The most that the one leg that she stands on in a stride can push.
const most_striding_push = mass * 27.0

// She hauls herself upright no faster than this, in meters a second.
const fastest_righting = 3.5

// Her middle stays this far above the ground, in meters.
pub const ground_clearance = 1.4

// She circles on an oval round the top of the rotor, at this many meters a second.
const circuit_center = xy(0.0, -26.0)
const circuit_radii = xy(16.0, 8.0)
const cruising_speed = 12.0

// Where something is, and how it's moving.
pub data Motion { position: Vector, velocity: Vector = Vector {} }

pub fn Motion.pushed(self, force: Vector, seconds: F64) -> Motion {
  velocity = @velocity + force * (seconds / mass)
  position = @position + velocity * seconds
  if position.y <= -ground_clearance { return Motion { position, velocity } }

  // She skids along the grass.
  Motion { position: xy(position.x, -ground_clearance), velocity: xy(velocity.x * 0.98, 0.0) }
}

// How she's holding herself over a foothold. With no `upright`, she dangles like a pendulum.
pub data Stance { foothold: Motion, leg_length: F64, upright: Vector?, is_striding: Bool = false }

// What her legs do to her body. They do the opposite to the turbine.
pub fn Motion.leg_force(self, stance: Stance) -> Vector {
  leg = @position - stance.foothold.position
  outward = leg.with_length(1.0)
  around = outward.across()
  drift = @velocity - stance.foothold.velocity

  spring = mass * (70.0 * (stance.leg_length - leg.length()) - 6.0 * drift.along(outward))
  swing = drift.along(around)
  turning = match stance.upright {
    some(upright) => {
      lean = upright.along(around).atan2(upright.along(outward))
      9.0 * ((6.0 * lean).clamp(-fastest_righting, fastest_righting) - swing)
    }
    // Her claws scrape as she topples, and she only swings freely at the bottom.
    none => -(3.0 - 2.6 * max(outward.y, 0.0)) * swing
  }

  balancing = (mass * turning).clamp(-most_balancing_force, most_balancing_force)
  force = outward * spring + around * balancing

  // When a stride brings her foot up under her, her knee gives, and she doesn't kick herself off.
  if stance.is_striding and spring > 0.0 { force.limited_to(most_striding_push) } else { force }
}

// The net force that steers her onto her circuit, and round it.
pub fn Motion.circling_force(self) -> Vector {
  offset = @position - circuit_center
  ahead = heading(xy(offset.x / circuit_radii.x, offset.y / circuit_radii.y).angle() - 0.7)
  aim = circuit_center + xy(ahead.x * circuit_radii.x, ahead.y * circuit_radii.y)
  ((aim - @position).with_length(cruising_speed) - @velocity) * (2.5 * mass)
}

// The net force that begins the smoothest path to `goal`, to arrive at its velocity in `seconds`.
pub fn Motion.arriving_force(self, goal: Motion, seconds: F64) -> Vector {
  closing = (goal.position - @position) * (6.0 / (seconds * seconds))
  braking = (@velocity * 4.0 + goal.velocity * 2.0) / seconds
  (closing - braking) * mass
}
