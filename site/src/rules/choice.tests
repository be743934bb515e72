import math { pi }
import ./forecast { horizon_tenths }
import ./rotor { Rotor }

// The first blade points left, where her weight works against the wind.
fn on_left_blade(rung: perch.Rung, wind: F64) -> Outlook {
  Outlook { rotor: Rotor { angle: pi }, wind, standing_on: Perch { blade: 0, rung } }
}

fn picked(outlook: Outlook) -> Perch? { pick(outlook)?.perch }

test "she stays where her weight balances the wind" {
  expect pick(on_left_blade(3, 8.0))
    == Prospect { perch: Perch { blade: 0, rung: 3 }, level_tenths: horizon_tenths }
}

test "she moves outward when the wind rises, and inward when it drops" {
  // These winds give 37,800 and 8,100 N m, and her weight there gives 38,024 and 11,368.
  expect picked(on_left_blade(3, 14.0)) == Perch { blade: 0, rung: 5 }
  expect picked(on_left_blade(3, 3.0)) == Perch { blade: 0, rung: 1 }
}

test "she can clamber five strides, which may take her across the hub" {
  reachable = prospects(on_left_blade(3, 8.0)).map(prospect => prospect.perch)
  expect reachable.count(perch => perch.blade == 0) == 7
  expect reachable.filter(perch => perch.blade == 1).map(perch => perch.rung) == [0, 1]
}

test "from the air, she can only reach the perches that are slow enough to catch" {
  spinning = Outlook { rotor: Rotor { angle: 0.0, spin: -3.0 }, wind: 6.0, standing_on: none }
  expect prospects(spinning).map(prospect => prospect.perch.rung) == [0, 1, 0, 1, 0, 1]
  expect pick(Outlook { ..spinning, rotor: Rotor { angle: 0.0, spin: 11.0 } }) is none
}

test "a perch is forecast to stay level until it has turned through 32°" {
  // At a steady 10° a second from 0.5°, the last level tenth is the 32nd.
  rotor = Rotor { angle: (0.5).to_radians(), spin: (10.0).to_radians() }
  here = Perch { blade: 0, rung: 0 }
  outlook = Outlook { rotor, wind: 6.0, is_rotor_held: true, standing_on: here }
  expect outlook.level_tenths(here) == 32

  // Two strides take 1.2 seconds of that.
  expect outlook.level_tenths(Perch { blade: 0, rung: 2 }) == 20

  // The second blade is at 126.5° when she gets there, and is level from 148° to 212°.
  expect outlook.level_tenths(Perch { blade: 1, rung: 0 }) == 64

  // The third is at 246.5°, and she won't wait until it reaches 328°.
  expect outlook.level_tenths(Perch { blade: 2, rung: 0 }) == 0
}

test "if her blade is held upright, or nearly, she crosses to one that's held level" {
  rotor = Rotor { angle: pi / 3.0 }
  outlook = Outlook { ..on_left_blade(2, 6.0), rotor, is_rotor_held: true }
  expect picked(outlook) == Perch { blade: 1, rung: 0 }
}

test "from the air, her forecast starts from where the perch will be after a two-second landing" {
  // The blade goes from 0.5° to 20.5° while she flies in.
  rotor = Rotor { angle: (0.5).to_radians(), spin: (10.0).to_radians() }
  outlook = Outlook { rotor, wind: 6.0, is_rotor_held: true, standing_on: none }
  expect outlook.level_tenths(Perch { blade: 0, rung: 4 }) == 12
}

test "of equal perches she takes the nearest, or from the air the one closest to the hub" {
  // The second blade is held level, so all of its perches are as good as can be.
  held = Outlook {
    rotor: Rotor { angle: pi / 3.0 },
    wind: 6.0,
    is_rotor_held: true,
    standing_on: none,
  }

  expect prospects(held).count(prospect => prospect.level_tenths == horizon_tenths) == 7
  expect picked(held) == Perch { blade: 1, rung: 0 }

  here = Perch { blade: 1, rung: each(0..7) }
  expect picked(Outlook { ..held, standing_on: here }) == here
}

test "on foot, the nearer of two equal perches wins though it's farther from the hub" {
  outlook = on_left_blade(3, 4.0)
  best = prospects(outlook).filter(prospect => prospect.level_tenths == horizon_tenths)
  expect best.map(prospect => prospect.perch.rung) == [0, 1]
  expect picked(outlook) == Perch { blade: 0, rung: 1 }
}
