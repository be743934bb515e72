import math { pi }

const tick = 0.005

// The first blade points left, which is the side on which the wind lifts it.
const still = Turbine { rotor: Rotor { angle: pi } }

fn weight_at(rung: perch.Rung) -> List<Load> {
  [Load { perch: Perch { blade: 0, rung }, force: xy(0.0, 4000.0) }]
}

fn after(start: Turbine, seconds: F64, wind: F64, loads: [Load] = []) -> Turbine {
  var turbine = start
  for _ in 0..(seconds / tick).to_int_clamped() {
    turbine = turbine.advanced(wind, loads, Push {}, tick)
  }

  turbine
}

test "a free rotor settles at the speed where the wind's torque is all used up" {
  // 2700 × 8 = 5800 + 14000 s + 2500 s², so s = 0.963, and the power is 14 s² kilowatts.
  spinning = after(still, 40.0, 8.0).rotor
  expect spinning.spin.is_near(0.963, 0.002)
  expect spinning.kilowatts().is_near(12.98, 0.05)
}

test "a weight stalls the rotor, reverses it or is lifted, according to where it sits" {
  // The wind gives 21,600 N m, and the weight gives 25,200 at rung 3.
  expect after(still, 2.0, 8.0, loads: weight_at(3)).rotor == still.rotor
  expect after(still, 2.0, 8.0, loads: weight_at(6)).rotor.spin < -0.3
  expect after(still, 2.0, 8.0, loads: weight_at(0)).rotor.spin > 0.3
}

test "a reversed rotor makes no power" {
  expect Rotor { angle: 0.0, spin: -1.0 }.kilowatts() == 0.0
}

test "a weight bends its own blade down, and the tower toward it" {
  bent = after(still, 20.0, 8.0, loads: weight_at(3))
  expect bent.blade_point(0, blade_length).y > bent.hub().y + 0.2
  expect bent.blades[1].offset.abs() < 0.02
  expect bent.hub().x < -0.4
}

test "when the weight leaves, the blade and the tower quiver and then settle" {
  bent = Turbine { ..still, tower: Bend { offset: -0.5 }, blades: [Bend { offset: -0.5 }; 3] }
  expect after(bent, 0.3, 0.0).blades[0].offset > 0.3
  expect after(bent, 1.3, 0.0).tower.offset > 0.3

  settled = after(bent, 40.0, 0.0)
  expect settled.tower.offset.abs() < 0.001 and settled.blades[0].offset.abs() < 0.001
}

test "a perch moves at the velocity that's reported for it" (perch: Perch) {
  moving = Turbine {
    rotor: Rotor { angle: 0.4, spin: 1.5 },
    tower: Bend { speed: 1.0 },
    blades: [Bend { speed: each(0.0, 1.0) }; 3],
  }

  moved = after(moving, tick, 6.0).position_of(perch) - moving.position_of(perch)
  expect (moved / tick).distance_to(moving.velocity_of(perch)) < 0.1
}

// A load in whole newtons, since a generated float may not be a number.
data WholeLoad { perch: Perch, x: i16, y: i16 }

fn load_of(whole: WholeLoad) -> Load {
  Load { perch: whole.perch, force: xy(F64(whole.x), F64(whole.y)) }
}

test "every load turns the rotor by its moment about the hub" (
  degrees: u16,
  forces: [WholeLoad; 2],
) {
  turbine = Turbine { rotor: Rotor { angle: F64(degrees).to_radians() } }
  loads = forces.map(load_of)
  moment = loads.sum(load => {
    arm = turbine.position_of(load.perch) - turbine.hub()
    arm.x * load.force.y - arm.y * load.force.x
  })

  expect turbine.torque_of(loads).is_near(moment, 0.001)
}

test "two feet that share a force move the turbine as one foot with all of it does" (
  force: WholeLoad,
) {
  whole = load_of(force)
  half = Load { ..whole, force: whole.force / 2.0 }
  expect after(still, 0.1, 8.0, loads: [half, half]) == after(still, 0.1, 8.0, loads: [whole])
}

test "a load bends only the blade that it's on, and pushes the tower its own way" {
  // At the hub end of an upright blade, 3 kN has too little leverage to beat the bearing's
  // friction.
  blade = each(0..3)
  upright = Turbine { rotor: Rotor { angle: -pi / 2.0 - 2.0 * pi * F64(blade) / 3.0 } }
  bent = after(upright, 60.0, 0.0, loads: [
    Load { perch: Perch { blade, rung: 0 }, force: xy(3000.0, 0.0) },
  ])
  expect bent.rotor == upright.rotor
  for i, bend in bent.blades { expect (bend.offset > 0.0) == (i == blade) }

  // 6500 x (1 + 0.12 x²) = 3000 + 3 × 3600 / 22, so x = 0.520.
  expect bent.tower.offset.is_near(0.520, 0.001)
}
