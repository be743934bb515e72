// What's on her mind: the perch that she's making for, and her forecast for each one in reach.
import ../rules/choice { Prospect }
import ../rules/forecast { horizon_tenths }
import ../rules/perch { Perch }
import ../rules/turbine { Turbine }
import ../rules/vector { Vector, heading }
import ../rules/wyvern { Wyvern }
import ./paths { pair }

pub view Goal(perch: Perch, turbine: Turbine) {
  <circle class="goal" r="1.05" transform="translate({pair(turbine.position_of(perch))})"/>
}

// The discs stand off to the far side of the blade that she's on, by this many meters clockwise.
// All three blades use the same side, so no two discs meet at the hub.
fn standoff(wyvern: Wyvern, turbine: Turbine) -> F64 {
  perch = wyvern.activity.base() else return 0.0
  to_her = wyvern.body.position - turbine.position_of(perch)
  (-3.0 * to_her.along(clockwise_of(perch, turbine))).clamp(-1.5, 1.5)
}

fn clockwise_of(perch: Perch, turbine: Turbine) -> Vector {
  heading(turbine.rotor.blade_angle(perch.blade)).across()
}

const disc_scale = 0.05

pub view Forecasts(prospects: [Prospect], turbine: Turbine, wyvern: Wyvern) {
  live longest = prospects.map(prospect => prospect.level_tenths).max()
  live stem_length = standoff(wyvern, turbine) / disc_scale

  for prospect in prospects key (prospect.perch.blade, prospect.perch.rung) {
    stem = pair(clockwise_of(prospect.perch, turbine) * @stem_length)
    <g
      class="forecast"
      class.hopeless={prospect.level_tenths == 0}
      class.best={prospect.level_tenths > 0 and prospect.level_tenths == @longest}
      transform="translate({pair(turbine.position_of(prospect.perch))}) scale({disc_scale})"
    >
      <path d="M0 0L{stem}"/>
      <g transform="translate({stem})">
        <circle r="15"/>
        <text y="4.5">{in_seconds(prospect.level_tenths)}</text>
      </g>
    </g>
  }
}

// She doesn't think further ahead than her horizon.
fn in_seconds(tenths: Int) -> Text {
  if tenths == horizon_tenths { return "{tenths / 10}+" }
  if tenths == 0 or tenths >= 100 { "{tenths / 10}" } else { "{tenths / 10}.{tenths % 10}" }
}

expect [0, 7, 99, 119, 120].map(in_seconds) == ["0", "0.7", "9.9", "11", "12+"]
