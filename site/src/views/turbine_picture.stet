// The turbine, drawn bent just as the rules have it.
import ../rules/perch { Blade, blade_count }
import ../rules/turbine { Turbine, blade_length }
import ../rules/vector { Vector, mix }
import ./paths { pair, ribbon }

const segments = 14

pub view TurbinePicture(turbine: Turbine) {
  live tower = List.filled_by(segments + 1, i => turbine.tower_point(F64(i) / F64(segments)))

  <path class="tower" d={ribbon(@tower, up => (-tower_radius(up), tower_radius(up)))}/>
  <path class="tower-shade" d={ribbon(@tower, up => (-tower_radius(up), -0.3 * tower_radius(up)))}/>
  <path class="door" d="M-.2 0V-1.2a.38 .38 0 0 1 .76 0V0Z"/>
  <g class="nacelle" transform="translate({pair(turbine.hub())})">
    <circle class="beacon" cx="1.8" cy="-1.05" r=".2"/>
    <path d="M-.4 -1H1.9Q2.7 -1 2.7 -.2Q2.7 .9 1.6 .9H-.4Z"/>
    <path class="vents" d="M1.5 -.4h.7M1.5 -.05h.7M1.5 .3h.6"/>
  </g>
  for blade in 0..blade_count { <BladePicture turbine={turbine} blade={blade}/> }
  <g class="hub" transform="translate({pair(turbine.hub())})">
    <circle r=".85"/>
    <circle class="shine" cx=".12" cy="-.1" r=".55"/>
  </g>
}

fn tower_radius(up: F64) -> F64 { mix(1.15, 0.55, up) }

view BladePicture(turbine: Turbine, blade: Blade) {
  live whole = spine(turbine, blade, 0.0, segments)
  live tip = spine(turbine, blade, tip_start, 4)

  <g class="blade">
    <path class="face" d={ribbon(@whole, blade_edges)}/>
    <path class="edge" d={ribbon(@whole, out => (blade_edges(out).0, 0.35 * blade_edges(out).0))}/>
    <path class="tip" d={ribbon(@tip, out => blade_edges(mix(tip_start, 1.0, out)))}/>
  </g>
}

// A blade is painted from this share of its length to its end.
const tip_start = 0.87

fn spine(turbine: Turbine, blade: Blade, start: F64, count: Int) -> List<Vector> {
  List.filled_by(
    count + 1,
    i => turbine.blade_point(blade, blade_length * mix(start, 1.0, F64(i) / F64(count))),
  )
}

// The trailing edge swells just past the root and then tapers. The leading edge is nearly straight.
fn blade_edges(out: F64) -> (F64, F64) {
  swell = if out < 0.22 { max(out - 0.07, 0.0) / 0.15 } else { (1.0 - out) / 0.78 }
  taper = mix(0.33, 0.1, out * out)
  (-taper - 0.6 * swell, taper)
}
