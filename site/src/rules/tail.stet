// Her tail, a chain that droops, trails behind her and curls at the end. It has no weight.
import ./vector { Vector, mix, xy }

pub const link_count = 12
pub const link_length = 0.48

// `joints` runs from the root to the tip.
pub data Tail { joints: List<Vector> }

// Where the tail leaves her body, which way it leaves, and how far each joint wants to bend.
pub data Root { position: Vector, direction: Vector, curl: F64 }

pub fn Tail.new(root: Root) -> Tail {
  joints =
    List.filled_by(link_count + 1, i => root.position + root.direction * (link_length * F64(i)))
  Tail { joints }
}

pub fn Tail.tip(self) -> Vector { @joints[link_count] }

pub fn Tail.trail(edit self, root: Root, wind: F64, seconds: F64) {
  drift = xy(0.2 * wind, 8.0) * seconds
  var direction = root.direction
  @joints[0] = root.position
  for i in 1..=link_count {
    out = F64(i) / F64(link_count)
    drifted = (@joints[i] + drift - @joints[i - 1]).with_length(1.0)
    wanted = direction.turned(root.curl * out.powi(3))
    direction = drifted.toward(wanted, mix(42.0, 20.0, out) * seconds).with_length(1.0)
    @joints[i] = @joints[i - 1] + direction * link_length
  }
}
