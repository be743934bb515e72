// What's on her mind: the perch that she's making for, and her forecast for each one in reach.
import ../rules/choice { Prospect }
import ../rules/forecast { horizon_tenths }
import ../rules/perch { Perch }
import ../rules/turbine { Turbine }
import ./paths { pair }

pub view Goal(perch: Perch, turbine: Turbine) {
  <circle class="goal" r="1.05" transform="translate({pair(turbine.position_of(perch))})"/>
}

pub view Forecasts(prospects: [Prospect], turbine: Turbine) {
  live longest = prospects.map(prospect => prospect.level_tenths).max()

  for prospect in prospects key (prospect.perch.blade, prospect.perch.rung) {
    <g
      class="forecast"
      class.hopeless={prospect.level_tenths == 0}
      class.best={prospect.level_tenths > 0 and prospect.level_tenths == @longest}
      transform="translate({pair(turbine.position_of(prospect.perch))}) scale(.05)"
    >
      <circle r="15"/>
      <text y="4.5">{in_seconds(prospect.level_tenths)}</text>
    </g>
  }
}

// She doesn't think further ahead than her horizon.
fn in_seconds(tenths: Int) -> Text {
  if tenths == horizon_tenths { return "{tenths / 10}+" }
  if tenths == 0 or tenths >= 100 { "{tenths / 10}" } else { "{tenths / 10}.{tenths % 10}" }
}

expect [0, 7, 99, 119, 120].map(in_seconds) == ["0", "0.7", "9.9", "11", "12+"]
