// The things that show how hard the wind is blowing.
import ../rules/vector { mix, xy }
import ../rules/wind { Wind }
import ./landscape { extent, hills }
import ./paths { pair, scatter }

// Something that drifts `distance` from its place, off one side of the world and in at the other.
fn drifted(place: F64, distance: F64, span: F64) -> F64 {
  (place * 2.0 * span + distance).floor_mod(2.0 * span) - span
}

pub view Clouds(wind: Wind) {
  for i in 0..11 {
    size = mix(0.6, 1.2, scatter(i, 3.0))
    x = drifted(F64(i) / 11.0 + 0.03, 0.07 * size * wind.run, extent)
    y = mix(-15.0, -33.0, (0.38 * F64(i)).floor_mod(1.0))
    <path
      class="cloud"
      transform="translate({pair(xy(x, y))}) scale({size} {0.6 * size})"
      d="M-6 0a.5 .5 0 0 1 0 -1h1.6a1.3 1.3 0 0 1 2.1 -.9a1.9 1.9 0 0 1 3.6 0a1.2 1.2 0 0 1 1.8 .9h2.4a.5 .5 0 0 1 0 1h-3a.3 .3 0 0 0 0 .6h4.6a.3 .3 0 0 1 0 .6h-9a.3 .3 0 0 1 0 -.6h1a.3 .3 0 0 0 0 -.6Z"
    />
  }
}

// Streaks move with the air, and are longer and brighter the faster it goes.
pub view Streaks(wind: Wind) {
  live length = 0.28 * wind.speed()
  live path = List
    .filled_by(34, i => {
      x = drifted(scatter(i, 4.0), mix(0.8, 1.3, scatter(i, 5.0)) * wind.run, 55.0)
      y = mix(-5.0, -42.0, F64(i) / 34.0) + 0.6 * (0.15 * x + F64(i)).sin()
      "M{pair(xy(x, y))}q{pair(xy(@length / 2.0, 0.05 * @length * (0.15 * x).cos()))} {pair(xy(@length, 0.0))}"
    })
    .join("")

  <path class="streaks" d={@path} opacity={min(wind.speed() / 55.0, 0.5).round_to(2)}/>
}

fn meadow(x: F64) -> F64 { -0.15 + 0.9 * (0.07 * x).sin().powi(2) }

const meadow_outline = hills(meadow)

// The hilltop that the tower stands on. Waves run through its grass.
pub view Meadow(wind: Wind) {
  live grass = List
    .filled_by(150, i => {
      x = mix(-50.0, 50.0, scatter(i, 6.0))
      tall = mix(0.5, 1.2, scatter(i, 6.5))
      lean = min(0.035 * wind.speed(), 0.9) * (1.0 + 0.35 * (0.5 * (x - wind.run)).sin())
      tip = xy(0.0, -tall).turned(lean + 0.4 * scatter(i, 6.7) - 0.2)
      "M{pair(xy(x, meadow(x) + 0.1))}q{pair(xy(0.0, -0.6 * tall))} {pair(tip)}"
    })
    .join("")

  <path class="meadow" d={meadow_outline}/>
  <path class="grass" d={@grass}/>
}
