// Her tail, a chain that droops, trails behind her and curls at the end. It has no weight.
import ./vector { Vector, mix, xy }

pub const link_count = 12
pub const link_length = 0.48

// `joints` runs from the root to the tip.
pub data Tail { joints: List<Vector> }

// Where the tail leaves her body, which way it leaves, and how far each joint wants to bend.
pub data Root { position: Vector, direction: Vector, curl: F64 }

// Which joint someone has hold of, and where they're holding it.
pub data Grasp { joint: Int, position: Vector }

pub fn Tail.new(root: Root) -> Tail {
  joints =
    List.filled_by(link_count + 1, i => root.position + root.direction * (link_length * F64(i)))
  Tail { joints }
}

pub fn Tail.tip(self) -> Vector { @joints[link_count] }

pub fn Tail.trail(edit self, root: Root, wind: F64, seconds: F64) {
  drift = xy(0.2 * wind, 8.0) * seconds
  var direction = root.direction
  @joints[0] = root.position
  for i in 1..=link_count {
    out = F64(i) / F64(link_count)
    drifted = (@joints[i] + drift - @joints[i - 1]).with_length(1.0)
    wanted = direction.turned(root.curl * out.powi(3))
    direction = drifted.toward(wanted, mix(42.0, 20.0, out) * seconds).with_length(1.0)
    @joints[i] = @joints[i - 1] + direction * link_length
  }
}

// Puts a grasped joint in the hand. The joints before it follow, and stretch if they must, and
// those after it are carried along.
pub fn Tail.pull(edit self, grasp: Grasp) {
  if grasp.joint == 0 { return }
  root = @joints[0]
  link = max(link_length, root.distance_to(grasp.position) / F64(grasp.joint))
  before = @joints[grasp.joint]
  @joints[grasp.joint] = grasp.position
  for i in reverse 1..grasp.joint { @joints[i] = @linked(i, i + 1, link) }
  for i in 1..=grasp.joint { @joints[i] = @linked(i, i - 1, link) }

  shift = @joints[grasp.joint] - before
  for i in grasp.joint + 1..=link_count { @joints[i] += shift }
}

// Where a joint goes to be `length` from its neighbor.
fn Tail.linked(self, joint: Int, neighbor: Int, length: F64) -> Vector {
  @joints[neighbor] + (@joints[joint] - @joints[neighbor]).with_length(length)
}
