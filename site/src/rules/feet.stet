// Her two feet, which are the only way that she ever touches the turbine.
import ./perch { Perch }
import ./vector { Vector }

// The most that one foot can hold, in newtons.
pub const grip_per_foot = 12000.0

pub type Side = left | right

// A force in newtons, and the perch that it acts on.
pub data Load { perch: Perch, force: Vector }

// Each foot has room for one perch at most. `force` is what her legs put on the turbine.
pub type Feet {
  pub readonly left: Perch? = none,
  pub readonly right: Perch? = none,
  pub readonly force: Vector = Vector {},
}
  // She's never left holding on against more than her grip.
  claim if @left is not none or @right is not none { @force.length() <= grip_of(@left, @right) }
  claim @force.length() <= if @left is none or @right is none { 12000.0 } else { 24000.0 }
  // With no foot on the turbine, she puts no force on it.
  claim if @left is none and @right is none { @force == Vector {} }

fn grip_of(left: Perch?, right: Perch?) -> F64 {
  match (left, right) {
    (none, none) => 0.0
    (some(_), some(_)) => 2.0 * grip_per_foot
    else => grip_per_foot
  }
}

pub fn Feet.new() -> Feet {
  claim not result.is_touching()

  Feet {}
}

pub fn Feet.is_touching(self) -> Bool { @left is not none or @right is not none }

// The most that the feet that are gripping can hold between them.
pub fn Feet.grip(self) -> F64 { grip_of(@left, @right) }

pub fn Feet.perch_of(self, side: Side) -> Perch? {
  if side == :left { @left } else { @right }
}

// Puts her feet on these perches, and `force` on her feet. She lets go if that's too much for them.
pub fn holding(left: Perch?, right: Perch?, force: Vector) -> Feet {
  spec count = (if left is none { 0.0 } else { 1.0 }) + (if right is none { 0.0 } else { 1.0 })
  claim result.is_touching() == (count > 0.0 and force.length() <= count * 12000.0)
  claim if result.is_touching() {
    result.left == left and result.right == right and identical(result.force, force)
  }

  if (left is not none or right is not none) and force.length() <= grip_of(left, right) {
    Feet { left, right, force }
  } else {
    Feet {}
  }
}

// What each gripping foot puts on its perch. Two feet share the force evenly.
pub fn Feet.loads(self) -> List<Load> {
  claim result.is_empty() == not @is_touching()
  claim every load in result { @left == load.perch or @right == load.perch }
  claim result.size == (if @left is none { 0 } else { 1 }) + (if @right is none { 0 } else { 1 })
  claim if @left is some(left) { result[0].perch == left }
  claim if @right is some(right) { result[result.size - 1].perch == right }

  // The loads add up to the force on her feet, and two feet bear the same.
  claim (result.sum(load => load.force.x) - @force.x).abs() <= 1e-9
  claim (result.sum(load => load.force.y) - @force.y).abs() <= 1e-9
  claim if result is [one, other] { identical(one.force, other.force) }

  match (@left, @right) {
    (some(left), some(right)) => [
      Load { perch: left, force: @force * 0.5 },
      Load { perch: right, force: @force * 0.5 },
    ]
    (some(perch), none) | (none, some(perch)) => [Load { perch, force: @force }]
    (none, none) => []
  }
}
