// The outlines of the parts of her that bend. They're in her own meters, unless they say otherwise.
import ../rules/figure { Figure }
import ../rules/vector { Vector, mix, xy }
import ./paths { direction_at, pair, polyline }

// The neck is a Bézier curve from her chest, and `nod` is how far her head tips down.
pub data Neck { lower: Vector, upper: Vector, head: Vector, nod: F64 }

const chest = xy(0.6, 0.0)

const upright_neck = Neck {
  lower: xy(2.5, -0.2),
  upper: xy(1.0, -1.9),
  head: xy(2.2, -2.3),
  nod: 0.2,
}

const slumped_neck = Neck {
  lower: xy(1.6, -0.9),
  upper: xy(2.3, -0.9),
  head: xy(2.9, 0.1),
  nod: 0.15,
}

const flying_neck = Neck {
  lower: xy(1.9, 0.1),
  upper: xy(2.1, -0.9),
  head: xy(3.2, -0.8),
  nod: 0.1,
}

fn Neck.toward(self, other: Neck, share: F64) -> Neck {
  Neck {
    lower: @lower.toward(other.lower, share),
    upper: @upper.toward(other.upper, share),
    head: @head.toward(other.head, share),
    nod: mix(@nod, other.nod, share),
  }
}

pub fn neck_of(figure: Figure) -> Neck {
  upright_neck.toward(slumped_neck, figure.slump).toward(flying_neck, figure.flight)
}

pub fn Neck.spine(self) -> List<Vector> {
  List.filled_by(9, i => {
    (t, rest) = (F64(i) / 8.0, 1.0 - F64(i) / 8.0)
    chest * rest.powi(3)
      + @lower * (3.0 * rest * rest * t)
      + @upper * (3.0 * rest * t * t)
      + @head * t.powi(3)
  })
}

// A row of spikes along a spine. `edge` says how far to the spine's right each one stands.
pub fn spikes(spine: [Vector], edge: fn(F64) -> F64) -> Text {
  var path = ""
  for i in 1..spine.size - 1 {
    reach = edge(F64(i) / F64(spine.size - 1))
    along = direction_at(spine, i)
    base = spine[i] + along.across() * (0.8 * reach)
    point = base + along.across() * (0.3.copysign(reach) + 0.3 * reach)
    path.add(polyline([base - along * 0.22, point, base + along * 0.22]))
  }

  path
}

// A wing's joints, measured from her shoulder.
pub data Wing { elbow: Vector, wrist: Vector, fingers: List<Vector> }

const furled = Wing {
  elbow: xy(-0.9, -0.2),
  wrist: xy(0.1, -1.2),
  fingers: [xy(-3.2, -1.2), xy(-3.0, -0.4), xy(-2.2, 0.1)],
}

const spread = Wing {
  elbow: xy(-0.3, -1.5),
  wrist: xy(0.9, -3.2),
  fingers: [xy(-1.5, -6.4), xy(-3.3, -4.6), xy(-3.4, -2.2)],
}

// `lift` is 1 at the top of a wingbeat, and less than 0 at the bottom. `shiver` shakes the tips.
pub fn wing(openness: F64, lift: F64, shiver: F64) -> Wing {
  Wing {
    elbow: lifted(furled.elbow.toward(spread.elbow, openness), lift),
    wrist: lifted(furled.wrist.toward(spread.wrist, openness), lift),
    fingers: List.filled_by(
      3,
      i => lifted(furled.fingers[i].toward(spread.fingers[i], openness), lift)
        .turned(shiver * (1.0 - 0.7 * F64(i))),
    ),
  }
}

fn lifted(joint: Vector, lift: F64) -> Vector { xy(joint.x, joint.y * lift) }

// The skin is scalloped between the fingertips, and ends at her hip.
pub fn Wing.skin(self) -> Text {
  var path = "M0 0L{pair(@elbow)}L{pair(@wrist)}{@finger_to(@fingers[0])}", from = @fingers[0]
  for to in [@fingers[1], @fingers[2], xy(-1.5, 0.25)] {
    path.add("Q{pair(from.toward(to, 0.5).toward(@wrist, 0.27))} {pair(to)}")
    from = to
  }

  path + "Z"
}

pub fn Wing.arm(self) -> Text { polyline([Vector {}, @elbow, @wrist]) }

pub fn Wing.finger_bones(self) -> Text {
  @fingers.map(tip => "M{pair(@wrist)}{@finger_to(tip)}").join("")
}

// Each finger bows away from her body.
fn Wing.finger_to(self, tip: Vector) -> Text {
  "Q{pair(@wrist.toward(tip, 0.45) * 1.14 + xy(0.15, 0.0))} {pair(tip)}"
}

// Where the knee goes between a hip and a foot, in the world's meters. It bends toward her nose.
pub fn knee(hip: Vector, foot: Vector, width: F64) -> Vector {
  bend = max(0.85 * 0.85 - (hip.distance_to(foot) / 2.0).powi(2), 0.01).sqrt()
  hip.toward(foot, 0.5) - (foot - hip).across().with_length(bend * width)
}
