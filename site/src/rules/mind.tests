import math { pi }
import ./rotor { Rotor }

const middle = Perch { blade: 0, rung: 3 }
const tip = Perch { blade: 0, rung: 6 }

fn outlook_from(standing_on: Perch?, angle: F64, wind: F64, spin: F64 = 0.0) -> Outlook {
  Outlook { rotor: Rotor { angle, spin }, wind, standing_on }
}

test "she rests on the best perch, and otherwise takes one stride toward it" {
  expect from_standing(outlook_from(middle, pi, 8.0), middle) == :resting(middle)
  expect from_standing(outlook_from(middle, pi, 14.0), middle) == :clambering(Stride {
    from: middle,
    to: Perch { blade: 0, rung: 4 },
    goal: Perch { blade: 0, rung: 5 },
  })
}

test "at the bottom, with nothing level in reach, she hangs and in the end lets go" {
  bottom = outlook_from(tip, pi / 2.0, 0.0)
  expect from_standing(bottom, tip) == :hanging(tip)
  expect from_hanging(bottom, tip, 3.4) == :hanging(tip)
  expect from_hanging(bottom, tip, 3.5) == :falling(:gave_up)
}

test "if her perch comes level while she hangs, she climbs back onto it" {
  level = outlook_from(middle, pi, 8.0)
  expect from_hanging(level, middle, 1.0) == :hanging(middle)
  expect from_hanging(level, middle, 1.5) == :resting(middle)
}

test "she circles for a while first, and for longer if no perch is any good" {
  calm = outlook_from(none, pi, 0.0)
  expect from_circling(calm, 2.9) == :circling
  expect from_circling(calm, 3.0) == :landing(Perch { blade: 0, rung: 0 })

  gale = outlook_from(none, pi, 24.0, spin: 3.0)
  expect from_circling(gale, 5.0) == :circling
  expect from_circling(gale, 9.0) is :landing(_)
}
