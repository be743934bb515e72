// The instruments: the turbine's figures, a chart of its speed, and the strain on her feet.
import ../play
import ../rules/feet { Feet, grip_per_foot }
import ../rules/history { Sample, history_size }
import ../rules/readings { power, rotor_state, rpm, sway }
import ../rules/vector { xy }
import ./paths { polyline }

pub view Readings() {
  live rotor = play.world.turbine.rotor

  <section aria-label="Readings">
    <dl>
      <div class="speed">
        <dt>{rotor_state(@rotor)}</dt>
        <dd>{rpm(@rotor).abs().to_fixed(0)} <small>" rpm"</small></dd>
      </div>
      <div class="power">
        <dt>"Power"</dt>
        <dd>{power(@rotor).to_fixed(0)} <small>" kW"</small></dd>
      </div>
      <div class="sway">
        <dt>"Tower sway"</dt>
        <dd>{sway(play.world.turbine).to_fixed(1)} <small>" m"</small></dd>
      </div>
    </dl>
    <Chart samples={play.history.samples}/>
    <Grip feet={play.world.wyvern.feet}/>
  </section>
}

// The newest sample is at x = 0. The scale grows from 15 rpm each way to fit the fastest.
view Chart(samples: [Sample]) {
  live fastest = max(samples.map(sample => sample.rpm.abs()).max() else 0.0, 15.0)
  live points = List.filled_by(
    samples.size,
    i => xy(F64(i + 1 - samples.size), -27.0 * samples[i].rpm / @fastest),
  )

  <svg
    viewBox="{-history_size} -30 {history_size} 60"
    role="img"
    aria-label="The rotor's speed over the last 30 seconds"
  >
    <path class="aboard" d={aboard_bands(samples)}/>
    <path class="zero" d="M0 0H{-history_size}"/>
    if not samples.is_empty() { <path class="trace" d={polyline(@points)}/> }
    <text x={5 - history_size} y="-18">"forward"</text>
    <text x={5 - history_size} y="24">"backward"</text>
  </svg>
  <p class="legend"><span>"Speed, last 30 s"</span><span class="key">"She's aboard"</span></p>
}

// A rectangle for each stretch of time that she was touching the turbine.
fn aboard_bands(samples: [Sample]) -> Text {
  var path = ""
  for i, sample in samples {
    if not sample.is_aboard { continue }
    x = i + 1 - samples.size
    if i == 0 or not samples[i - 1].is_aboard { path.add("M{x - 1} 30V-30") }
    if x == 0 or not samples[i + 1].is_aboard { path.add("H{x}V30Z") }
  }

  path
}

// The bar is as long as two feet can hold, and shows how much of that she has and is using.
view Grip(feet: Feet) {
  live strain = feet.force.length()

  <p class="grip">
    <span>
      match feet.loads().size {
        0 => "No feet on the turbine"
        1 => "Gripping with one foot"
        else => "Gripping with both feet"
      }
    </span>
    <span>"{(@strain / 1000.0).to_fixed(1)} of {(feet.grip() / 1000.0).to_fixed(0)} kN"</span>
  </p>
  <div class="meter" class.strained={@strain > 0.7 * feet.grip()}>
    <div class="available" style.width="{percent_of_full_grip(feet.grip())}%"></div>
    <div class="used" style.width="{percent_of_full_grip(@strain)}%"></div>
  </div>
}

fn percent_of_full_grip(force: F64) -> Int {
  (50.0 * force / grip_per_foot).round().to_int_clamped()
}
