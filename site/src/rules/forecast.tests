// Her reach, worked out again from README.md. The models here use none of the code that they check.
import ./perch { all_perches }

// The perches that she can get to in five strides, found by taking every stride that there is.
fn within_five_strides(here: Perch) -> Set<Perch> {
  var reached = Set.of([here])
  for _ in 0..5 {
    for from in copy reached {
      if from.rung < 6 { reached.add(Perch { ..from, rung: from.rung + 1 }) }
      if from.rung > 0 { reached.add(Perch { ..from, rung: from.rung - 1 }) }
      if from.rung == 0 {
        for blade in 0..3 { reached.add(Perch { blade, rung: 0 }) }
      }
    }
  }

  reached
}

test "on foot she can reach just what five strides do, however fast the rotor is" {
  rotor = Rotor { angle: 0.0, spin: each(0.0, 6.0) }
  for here in all_perches {
    outlook = Outlook { rotor, wind: 8.0, standing_on: here }
    expect Set.of(all_perches.filter(perch => outlook.can_reach(perch)))
      == within_five_strides(here)
  }
}

test "a blade is level within 32° of either horizontal, after any number of turns" (turns: i16) {
  for blade in 0..3 {
    for whole_degrees in 0..360 {
      degrees = F64(whole_degrees) + 0.5
      angle = (degrees - 120.0 * F64(blade) + 360.0 * F64(turns)).to_radians()
      expect is_level(Rotor { angle }, Perch { blade, rung: 3 })
        == (degrees < 32.0 or 148.0 < degrees < 212.0 or degrees > 328.0)
    }
  }
}
