// What she's doing, and what she decides to do next.
import ./choice { Prospect, pick }
import ./forecast { Outlook, is_level }
import ./perch { Perch, are_neighbors }

// One stride, from a perch to its neighbor, on the way to `goal`.
pub data Stride { from: Perch, to: Perch, goal: Perch }

pub type Parting = torn_off | gave_up

pub type Activity =
  | resting(Perch)
  | clambering(Stride)
  | hanging(Perch)
  | falling(Parting)
  | circling
  | landing(Perch)
  // Her perch was too fast to catch. This lasts for one step, and then she circles.
  | missed

// A perch isn't worth clambering to unless it will stay level for this long.
const worthwhile_tenths = 12

const shortest_hang_seconds = 1.2
const longest_hang_seconds = 3.5
const shortest_circuit_seconds = 3.0

// The perch that she's making for, if she's on her way to one.
pub fn Activity.goal(self) -> Perch? {
  match self {
    :clambering(stride) => stride.goal
    :landing(perch) => perch
    else => none
  }
}

// The perch that her next stride would start from.
pub fn Activity.base(self) -> Perch? {
  match self {
    :resting(perch) | :hanging(perch) => perch
    :clambering(stride) => stride.to
    else => none
  }
}

// Whether any perch in reach is forecast to stay level for this many tenths of a second.
pub spec fn has_prospect(outlook: Outlook, tenths: Int) -> Bool {
  any perch: Perch {
    outlook.can_reach(perch) and outlook.level_tenths(perch) >= tenths
  }
}

// Whether a stride goes from `here` to a neighbor that's nearer to its goal.
pub spec fn Stride.leads_on_from(self, here: Perch) -> Bool {
  @from == here and are_neighbors(here, @to) and @to.strides_to(@goal) < here.strides_to(@goal)
}

// Her next move, from both feet on `here`.
pub fn from_standing(outlook: Outlook, here: Perch) -> Activity {
  claim if result.goal() is some(goal) { pick(outlook)?.perch == goal }
  claim if result is :clambering(stride) {
    stride.leads_on_from(here)
  } else {
    result == :resting(here) or result == :hanging(here)
  }

  // She clambers just when the best perch is another, and would last 1.2 seconds. If none would,
  // she hangs once her own has tipped.
  claim (result is :clambering(_)) == (has_prospect(outlook, 12) and pick(outlook)?.perch != here)
  claim (result is :hanging(_)) == not (has_prospect(outlook, 12) or is_level(outlook.rotor, here))

  match worthwhile(outlook) {
    some(best) if best.perch == here => :resting(here)
    some(best) => :clambering(Stride { from: here, to: here.toward(best.perch), goal: best.perch })
    none if is_level(outlook.rotor, here) => :resting(here)
    none => :hanging(here)
  }
}

// Her next move, after hanging from `here` for `seconds`. She needs both feet to haul herself up.
pub fn from_hanging(outlook: Outlook, here: Perch, seconds: F64) -> Activity {
  claim result.goal() is none
  claim if seconds < 1.2 { result == :hanging(here) }
  claim if seconds >= 1.2 and has_prospect(outlook, 12) { result == :resting(here) }
  claim if not has_prospect(outlook, 12) {
    result == if seconds < 3.5 { :hanging(here) } else { :falling(:gave_up) }
  }

  if seconds < shortest_hang_seconds { return :hanging(here) }
  if worthwhile(outlook) is not none { return :resting(here) }
  if seconds < longest_hang_seconds { :hanging(here) } else { :falling(:gave_up) }
}

// Her next move, after circling for `seconds`. She starts out choosy, and in the end will try
// anything.
pub fn from_circling(outlook: Outlook, seconds: F64) -> Activity {
  claim if result.goal() is some(goal) { pick(outlook)?.perch == goal }
  claim result is :circling | :landing(_)
  claim if seconds < 3.0 or not has_prospect(outlook, 1) { result == :circling }
  claim if 8.0 <= seconds <= 1e9 and has_prospect(outlook, 1) { result is :landing(_) }

  if seconds < shortest_circuit_seconds { return :circling }
  best = pick(outlook) else return :circling
  wanted_tenths = max(1.0, 110.0 - 14.0 * seconds)
  if F64(best.level_tenths) >= wanted_tenths { :landing(best.perch) } else { :circling }
}

fn worthwhile(outlook: Outlook) -> Prospect? {
  claim result == if has_prospect(outlook, 12) { pick(outlook) } else { none }

  best = try pick(outlook)
  if best.level_tenths >= worthwhile_tenths { best } else { none }
}
