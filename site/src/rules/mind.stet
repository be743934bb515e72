// What she's doing, and what she decides to do next.
import ./choice { Prospect, pick }
import ./forecast { Outlook, is_level }
import ./perch { Perch }

// One stride, from a perch to its neighbor, on the way to `goal`.
pub data Stride { from: Perch, to: Perch, goal: Perch }

pub type Parting = torn_off | gave_up

pub type Activity =
  | resting(Perch)
  | clambering(Stride)
  | hanging(Perch)
  | falling(Parting)
  | circling
  | landing(Perch)
  // Her perch was too fast to catch. This lasts for one step, and then she circles.
  | missed

// A perch isn't worth clambering to unless it will stay level for this long.
const worthwhile_tenths = 12

const shortest_hang_seconds = 1.2
const longest_hang_seconds = 3.5
const shortest_circuit_seconds = 3.0

// The perch that she's making for, if she's on her way to one.
pub fn Activity.goal(self) -> Perch? {
  match self {
    :clambering(stride) => stride.goal
    :landing(perch) => perch
    else => none
  }
}

// The perch that her next stride would start from.
pub fn Activity.base(self) -> Perch? {
  match self {
    :resting(perch) | :hanging(perch) => perch
    :clambering(stride) => stride.to
    else => none
  }
}

// Her next move, from both feet on `here`.
pub fn from_standing(outlook: Outlook, here: Perch) -> Activity {
  claim if result.goal() is some(goal) { pick(outlook)?.perch == goal }

  match worthwhile(outlook) {
    some(best) if best.perch == here => :resting(here)
    some(best) => :clambering(Stride { from: here, to: here.toward(best.perch), goal: best.perch })
    none if is_level(outlook.rotor, here) => :resting(here)
    none => :hanging(here)
  }
}

// Her next move, after hanging from `here` for `seconds`. She needs both feet to haul herself up.
pub fn from_hanging(outlook: Outlook, here: Perch, seconds: F64) -> Activity {
  claim result.goal() is none

  if seconds < shortest_hang_seconds { return :hanging(here) }
  if worthwhile(outlook) is not none { return :resting(here) }
  if seconds < longest_hang_seconds { :hanging(here) } else { :falling(:gave_up) }
}

// Her next move, after circling for `seconds`. She starts out choosy, and in the end will try
// anything.
pub fn from_circling(outlook: Outlook, seconds: F64) -> Activity {
  claim if result.goal() is some(goal) { pick(outlook)?.perch == goal }

  if seconds < shortest_circuit_seconds { return :circling }
  best = pick(outlook) else return :circling
  wanted_tenths = max(1.0, 110.0 - 14.0 * seconds)
  if F64(best.level_tenths) >= wanted_tenths { :landing(best.perch) } else { :circling }
}

fn worthwhile(outlook: Outlook) -> Prospect? {
  best = try pick(outlook)
  if best.level_tenths >= worthwhile_tenths { best } else { none }
}
