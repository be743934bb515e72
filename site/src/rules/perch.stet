// The places on the blades that she can grip, and the ways between them. The hub is too smooth.

pub const blade_count = 3
pub const rung_count = 7

pub type Blade = Int where 0 <= it < blade_count

// A blade's perches are numbered outward from the hub, like the rungs of a ladder.
pub type Rung = Int where 0 <= it < rung_count

pub data Perch { blade: Blade, rung: Rung }

pub const all_perches: List<Perch> = List.filled_by(blade_count * rung_count, i => Perch {
  blade: i / rung_count,
  rung: i % rung_count,
})

// How far it is from the hub, in meters.
pub fn Perch.radius(self) -> F64 {
  claim (result - [1.2, 2.9, 4.6, 6.3, 8.0, 9.7, 11.4][@rung]).abs() <= 1e-9

  1.2 + 1.7 * F64(@rung)
}

// One stride takes her to the next perch along a blade, or between two blades' innermost perches.
pub spec fn are_neighbors(a: Perch, b: Perch) -> Bool {
  if a.blade == b.blade {
    a.rung == b.rung + 1 or b.rung == a.rung + 1
  } else {
    a.rung == 0 and b.rung == 0
  }
}

// To change blades she has to go by way of their innermost perches.
pub fn Perch.strides_to(self, goal: Perch) -> Int {
  claim result >= 0 and (result == 0) == (self == goal)
  claim (result == 1) == are_neighbors(self, goal)

  if @blade == goal.blade { (@rung - goal.rung).abs() } else { @rung + 1 + goal.rung }
}

// Where one stride toward `goal` takes her.
pub fn Perch.toward(self, goal: Perch) -> Perch {
  claim if self == goal {
    result == goal
  } else {
    @strides_to(result) == 1 and result.strides_to(goal) == @strides_to(goal) - 1
  }

  if @blade == goal.blade {
    Perch { ..self, rung: @rung + (goal.rung - @rung).clamp(-1, 1) }
  } else if @rung > 0 {
    Perch { ..self, rung: @rung - 1 }
  } else {
    Perch { blade: goal.blade, rung: 0 }
  }
}

// `toward` gets her there in `strides_to` strides, and no way is shorter, since no stride saves
// more than one.
pub proof fn there_is_no_shortcut(here: Perch, next: Perch, goal: Perch) {
  require are_neighbors(here, next)

  claim next.strides_to(goal) >= here.strides_to(goal) - 1
}

expect Perch { blade: 0, rung: 2 }.strides_to(Perch { blade: 0, rung: 5 }) == 3
expect Perch { blade: 0, rung: 2 }.strides_to(Perch { blade: 1, rung: 1 }) == 4
