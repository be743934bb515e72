// Her reach and her forecast, worked out again. The models here share no code or constant with what
// they check, so a deliberate change to the physics has to be made in both.
import ./choice
import ./perch { all_perches }
import ./wind { WindSpeed }

// The perches that she can get to in five strides, found by taking every stride that there is.
fn within_five_strides(here: Perch) -> Set<Perch> {
  var reached = Set.of([here])
  for _ in 0..5 {
    for from in copy reached {
      if from.rung < 6 { reached.add(Perch { ..from, rung: from.rung + 1 }) }
      if from.rung > 0 { reached.add(Perch { ..from, rung: from.rung - 1 }) }
      if from.rung == 0 {
        for blade in 0..3 { reached.add(Perch { blade, rung: 0 }) }
      }
    }
  }

  reached
}

test "on foot she can reach just what five strides do, however fast the rotor is" {
  rotor = Rotor { angle: 0.0, spin: each(0.0, 6.0) }
  for here in all_perches {
    outlook = Outlook { rotor, wind: 8.0, standing_on: here }
    expect Set.of(all_perches.filter(perch => outlook.can_reach(perch)))
      == within_five_strides(here)
  }
}

test "a blade is level within 32° of either horizontal, after any number of turns" (turns: i16) {
  for blade in 0..3 {
    for whole_degrees in 0..360 {
      degrees = F64(whole_degrees) + 0.5
      angle = (degrees - 120.0 * F64(blade) + 360.0 * F64(turns)).to_radians()
      expect is_level(Rotor { angle }, Perch { blade, rung: 3 })
        == (degrees < 32.0 or 148.0 < degrees < 212.0 or degrees > 328.0)
    }
  }
}

// The rotor, as the angle of the first blade and its spin.
data Wheel { angle: F64, spin: F64 }

fn slope(wheel: Wheel, perch: Perch) -> F64 { wheel.angle + F64(perch.blade) * 2.0 * pi / 3.0 }
fn meters_out(perch: Perch) -> F64 { [1.2, 2.9, 4.6, 6.3, 8.0, 9.7, 11.4][perch.rung] }

// The wheel a tenth of a second later, with her on `perch` or in the air.
fn tenth_later(wheel: Wheel, perch: Perch?, outlook: Outlook) -> Wheel {
  Wheel { angle, spin } = wheel
  if outlook.is_rotor_held {
    return Wheel { angle: if spin.abs() < 0.1 { angle } else { angle + spin / 10.0 }, spin }
  }

  var torque = 2700.0 * outlook.wind - 14000.0 * max(spin, 0.0) - 2500.0 * spin * spin.abs()
  var inertia = 45000.0
  if perch is some(on) {
    (x, y) = (meters_out(on) * slope(wheel, on).cos(), meters_out(on) * slope(wheel, on).sin())
    (air_x, air_y) = (outlook.wind + spin * y, -spin * x)
    drag = 7.2 * (air_x * air_x + air_y * air_y).sqrt()
    torque += x * (3920.0 + drag * air_y) - y * drag * air_x
    inertia += 400.0 * (x * x + y * y)
  }

  free = spin + torque / inertia / 10.0
  friction = 5800.0 / inertia / 10.0
  braked = free - free.clamp(-friction, friction)
  Wheel { angle: angle + braked / 10.0, spin: braked }
}

// Where her weight is in each tenth of a second of her way to `goal`.
fn journey(start: Perch?, goal: Perch) -> List<Perch?> {
  var here = start else return List.filled(20, none)
  var way = List<Perch?>()
  while here != goal {
    for _ in 0..3 { way.push(here) }
    if here.blade == goal.blade and here.rung < goal.rung {
      here.rung += 1
    } else if here.rung > 0 {
      here.rung -= 1
    } else {
      here.blade = goal.blade
    }

    for _ in 0..3 { way.push(here) }
  }

  way
}

fn plain_level_tenths(outlook: Outlook, goal: Perch) -> Int {
  var wheel = Wheel { angle: outlook.rotor.angle, spin: outlook.rotor.spin }
  for perch in journey(outlook.standing_on, goal) { wheel = tenth_later(wheel, perch, outlook) }

  var levels = List<Bool>()
  for _ in 0..150 {
    levels.push(slope(wheel, goal).sin().abs() <= (32.0).to_radians().sin())
    wheel = tenth_later(wheel, goal, outlook)
  }

  start = levels[..=30].find(true) else return 0
  levels[start..start + 120].find(false) else 120
}

fn plain_reach(outlook: Outlook) -> Set<Perch> {
  if outlook.standing_on is some(here) { return within_five_strides(here) }
  Set.of(all_perches.filter(perch => outlook.rotor.spin.abs() * meters_out(perch) <= 13.0))
}

// A whole turn, in hundredths of a radian, or as many of them a second as the rotor ever does.
type Hundredths = Int where -700 <= it <= 700

test "her forecasts and her pick agree with a plain model" (
  angle: Hundredths,
  spin: Hundredths,
  wind: WindSpeed,
  is_rotor_held: Bool,
  here: Perch,
) {
  set_time_limit(120s)

  // Most of her choices are made on a slow rotor.
  for slowing in [1.0, 10.0] {
    for standing_on in [some(here), none] {
      rotor = Rotor { angle: F64(angle) / 100.0, spin: F64(spin) / 100.0 / slowing }
      outlook = Outlook { rotor, wind: F64(wind), is_rotor_held, standing_on }
      reach = plain_reach(outlook)
      expected = all_perches
        .filter(perch => reach.has(perch))
        .map(perch => choice.Prospect { perch, level_tenths: plain_level_tenths(outlook, perch) })
      expect choice.prospects(outlook) == expected
      expect choice.pick(outlook)?.level_tenths
        == expected.map(prospect => prospect.level_tenths).max()
    }
  }
}

test "she'll wait three seconds for a perch to come level, and no longer" {
  // At 10° a second, these come within 32° after 2.95 and 3.05 seconds.
  (degrees, tenths) = each((-61.5, 64), (-62.5, 0))
  here = Perch { blade: 0, rung: 0 }
  rotor = Rotor { angle: F64(degrees).to_radians(), spin: (10.0).to_radians() }
  expect Outlook { rotor, wind: 6.0, is_rotor_held: true, standing_on: here }.level_tenths(here)
    == tenths
}
