import math { pi }

const tick = 0.005

// The first blade points left, which is the side on which the wind lifts it.
const still = Turbine { rotor: Rotor { angle: pi } }

fn weight_at(rung: perch.Rung) -> List<Load> {
  [Load { perch: Perch { blade: 0, rung }, force: xy(0.0, 4000.0) }]
}

fn after(start: Turbine, seconds: F64, wind: F64, loads: [Load] = []) -> Turbine {
  var turbine = start
  for _ in 0..(seconds / tick).to_int_clamped() {
    turbine = turbine.advanced(wind, loads, Push {}, tick)
  }

  turbine
}

test "a free rotor settles at the speed where the wind's torque is all used up" {
  // 2700 × 8 = 5800 + 14000 s + 2500 s², so s = 0.963, and the power is 14 s² kilowatts.
  spinning = after(still, 40.0, 8.0).rotor
  expect spinning.spin.is_near(0.963, 0.002)
  expect spinning.kilowatts().is_near(12.98, 0.05)
}

test "a weight stalls the rotor, reverses it or is lifted, according to where it sits" {
  // The wind gives 21,600 N m, and the weight gives 25,200 at rung 3.
  expect after(still, 2.0, 8.0, loads: weight_at(3)).rotor == still.rotor
  expect after(still, 2.0, 8.0, loads: weight_at(6)).rotor.spin < -0.3
  expect after(still, 2.0, 8.0, loads: weight_at(0)).rotor.spin > 0.3
}

test "a reversed rotor makes no power" {
  expect Rotor { angle: 0.0, spin: -1.0 }.kilowatts() == 0.0
}

test "a weight bends its own blade down, and the tower toward it" {
  bent = after(still, 20.0, 8.0, loads: weight_at(3))
  expect bent.blade_point(0, blade_length).y > bent.hub().y + 0.2
  expect bent.blades[1].offset.abs() < 0.02
  expect bent.hub().x < -0.4
}

test "when the weight leaves, the blade and the tower quiver and then settle" {
  bent = Turbine { ..still, tower: Bend { offset: -0.5 }, blades: [Bend { offset: -0.5 }; 3] }
  expect after(bent, 0.3, 0.0).blades[0].offset > 0.3
  expect after(bent, 1.3, 0.0).tower.offset > 0.3

  settled = after(bent, 40.0, 0.0)
  expect settled.tower.offset.abs() < 0.001 and settled.blades[0].offset.abs() < 0.001
}

test "a perch moves at the velocity that's reported for it" (perch: Perch) {
  moving = Turbine { rotor: Rotor { angle: 0.4, spin: 1.5 }, tower: Bend { speed: 1.0 } }
  moved = after(moving, tick, 6.0).position_of(perch) - moving.position_of(perch)
  expect (moved / tick).distance_to(moving.velocity_of(perch)) < 0.1
}
