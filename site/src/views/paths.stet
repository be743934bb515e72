// Helpers that write SVG paths.
import ../rules/vector { Vector }

pub fn pair(point: Vector) -> Text { "{point.x.round_to(2)} {point.y.round_to(2)}" }

pub fn polyline(points: [Vector]) -> Text { "M" + points.map(pair).join("L") }

// A curve from the first point to the last, which rounds off the corners at those in between.
pub fn curve(points: [Vector]) -> Text { "M" + curve_body(points) }

fn curve_body(points: [Vector]) -> Text {
  var text = pair(points[0])
  for i in 1..points.size - 1 {
    text.add("Q{pair(points[i])} {pair(points[i].toward(points[i + 1], 0.5))}")
  }

  text + "L{pair(points[points.size - 1])}"
}

// Which way a spine is heading at one of its points.
pub fn direction_at(spine: [Vector], i: Int) -> Vector {
  (spine[min(i + 1, spine.size - 1)] - spine[max(i - 1, 0)]).with_length(1.0)
}

// A closed shape that follows `spine`. For a share of the way along, `edges` says how far each of
// its two edges is to the spine's right.
pub fn ribbon(spine: [Vector], edges: fn(F64) -> (F64, F64)) -> Text {
  var outward = List<Vector>(), back = List<Vector>()
  for i, point in spine {
    (first, second) = edges(F64(i) / F64(spine.size - 1))
    right = direction_at(spine, i).across()
    outward.push(point + right * first)
    back.push(point + right * second)
  }

  "M{curve_body(outward)}L{curve_body(back.reversed())}Z"
}

// A number from 0 to 1 that looks random, but is always the same for the same arguments.
pub fn scatter(index: Int, salt: F64) -> F64 {
  ((F64(index) * 12.9898 + salt * 78.233).sin() * 43758.5453).floor_mod(1.0)
}

expect ribbon([Vector {}, Vector { x: 4.0 }], share => (share - 2.0, 1.0)) == "M0 -2L4 -1L4 1L0 1Z"
