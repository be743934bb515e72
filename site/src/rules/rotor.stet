// The rotor as one rigid wheel. The wind drives it clockwise, and torques are in newton meters.
import math { pi, tau }
import ./perch { Blade, blade_count }

pub const inertia = 45000.0

const torque_per_wind_speed = 2700.0
const generator_drag = 14000.0
const air_drag = 2500.0
const bearing_friction = 5800.0

// `angle` is where the first blade points, and `spin` is in radians a second.
pub data Rotor { angle: F64, spin: F64 = 0.0 }

pub fn Rotor.blade_angle(self, blade: Blade) -> F64 { @angle + tau * F64(blade) / F64(blade_count) }

// How far a blade slopes, from 0 when it's level to a quarter turn either way when it's upright.
pub fn Rotor.tilt(self, blade: Blade) -> F64 {
  (@blade_angle(blade) + pi / 2.0).floor_mod(pi) - pi / 2.0
}

// The generator only works forward, and freewheels when the rotor is reversed.
pub fn Rotor.kilowatts(self) -> F64 { generator_drag * max(@spin, 0.0).powi(2) / 1000.0 }

// The rotor a moment later. `added_inertia` is that of anything that's carried round with it.
pub fn Rotor.turned(self, wind: F64, torque: F64, seconds: F64, added_inertia: F64 = 0.0) -> Rotor {
  drag = generator_drag * max(@spin, 0.0) + air_drag * @spin * @spin.abs()
  spin_per_torque = seconds / (inertia + added_inertia)
  unbraked = @spin + (torque_per_wind_speed * wind + torque - drag) * spin_per_torque

  // Friction can stop the rotor and keep it stopped, but can't turn it the other way.
  spin = max(unbraked.abs() - bearing_friction * spin_per_torque, 0.0).copysign(unbraked)
  Rotor { angle: @angle + spin * seconds, spin }
}
