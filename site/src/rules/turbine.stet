// The whole machine: a rotor with three springy blades, on a springy tower. Lengths are in meters,
// from the foot of the tower.
import ./feet { Load }
import ./perch { Blade, Perch, blade_count }
import ./rotor { Rotor }
import ./vector { Vector, heading, xy }

pub const tower_height = 22.0
pub const blade_length = 12.0

// How far the free end of a tower or a blade is bent, and how fast it's moving.
pub data Bend { offset: F64 = 0.0, speed: F64 = 0.0 }

data Springiness { mass: F64, stiffness: F64, damping: F64 }

const tower_springiness = Springiness { mass: 1100.0, stiffness: 6500.0, damping: 380.0 }
const blade_springiness = Springiness { mass: 45.0, stiffness: 4800.0, damping: 38.0 }

// The spring stiffens as it bends, so that no force folds it in half.
fn Bend.pushed(self, force: F64, spring: Springiness, seconds: F64) -> Bend {
  restoring = spring.stiffness * @offset * (1.0 + 0.12 * @offset * @offset)
  speed = @speed + (force - restoring - spring.damping * @speed) / spring.mass * seconds
  Bend { offset: @offset + speed * seconds, speed }
}

// What the visitor's hand does: a torque on the rotor, and a sideways force on the tower's top.
pub data Push { torque: F64 = 0.0, sideways: F64 = 0.0 }

pub data Turbine {
  rotor: Rotor,
  tower: Bend = Bend {},
  blades: [Bend; blade_count] = [Bend {}; blade_count],
}

// A beam that's held at one end bends as the square of the way along it.
fn bent_share(radius: F64) -> F64 { (radius / blade_length).powi(2) }

// The middle of the tower, from 0 at its foot to 1 at the hub, which dips a little as it leans.
pub fn Turbine.tower_point(self, share: F64) -> Vector {
  lean = @tower.offset * share * share
  xy(lean, 0.6 * lean * lean / tower_height - tower_height * share)
}

pub fn Turbine.hub(self) -> Vector { @tower_point(1.0) }

pub fn Turbine.blade_point(self, blade: Blade, radius: F64) -> Vector {
  outward = heading(@rotor.blade_angle(blade))
  @hub() + outward * radius + outward.across() * (@blades[blade].offset * bent_share(radius))
}

pub fn Turbine.position_of(self, perch: Perch) -> Vector {
  @blade_point(perch.blade, perch.radius())
}

pub fn Turbine.velocity_of(self, perch: Perch) -> Vector {
  speed = @rotor.spin * perch.radius() + @blades[perch.blade].speed * bent_share(perch.radius())
  xy(@tower.speed, 0.0) + heading(@rotor.blade_angle(perch.blade)).across() * speed
}

// The part of a load that turns the rotor clockwise.
fn Turbine.turning_force(self, load: Load) -> F64 {
  load.force.along(heading(@rotor.blade_angle(load.perch.blade)).across())
}

pub fn Turbine.torque_of(self, loads: [Load]) -> F64 {
  loads.sum(load => @turning_force(load) * load.perch.radius())
}

// The turbine a moment later. It knows nothing of the wyvern but `loads`.
pub fn Turbine.advanced(self, wind: F64, loads: [Load], push: Push, seconds: F64) -> Turbine {
  // The loads turn the rotor, along with the wind and the hand.
  claim identical(result.rotor, @rotor.turned(wind, @torque_of(loads) + push.torque, seconds))

  torque = @torque_of(loads)
  next_rotor = @rotor.turned(wind, torque + push.torque, seconds)

  // The blades trail behind a change of speed, and flutter in a high wind.
  trailing = -600.0 * (next_rotor.spin - @rotor.spin) / seconds
  var blades = @blades
  for blade in 0..blade_count {
    flutter = 0.9 * wind * wind * (3.0 * @rotor.blade_angle(blade) + F64(blade)).sin()
    carried = loads.filter(load => load.perch.blade == blade)
    bending = carried.sum(load => @turning_force(load) * bent_share(load.perch.radius()))
    blades[blade] = blades[blade].pushed(bending + trailing + flutter, blade_springiness, seconds)
  }

  // A weight that's off to one side bends the tower over, as a sideways force would.
  sideways = loads.sum(load => load.force.x) + 3.0 * torque / tower_height + 4.0 * wind * wind
  tower = @tower.pushed(sideways + push.sideways, tower_springiness, seconds)
  Turbine { rotor: next_rotor, tower, blades }
}
