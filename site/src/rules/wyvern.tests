import math { pi }
import ./perch { all_perches }
import ./rotor { Rotor }
import ./turbine { Push }

// How many tenths of a second her perch really stays level, if she sits tight and the wind holds.
fn real_level_tenths(sleeper: Wyvern, start: Surroundings, perch: Perch) -> Int {
  var wyvern = sleeper, around = start
  for step in 0..1440 {
    if not is_level(around.turbine.rotor, perch) { return step / 12 }
    wyvern.until_next_thought = 1.0
    wyvern.advance(around, 1.0 / 120.0)
    around.turbine =
      around.turbine.advanced(around.wind.speed(), wyvern.feet.loads(), Push {}, 1.0 / 120.0)
  }

  120
}

test "in a steady wind, a perch that she gives under three seconds tips within 0.2 of that" {
  set_time_limit(120s)
  turbine = Turbine { rotor: Rotor { angle: each(0.0, pi) } }
  around = Surroundings { turbine, wind: Wind { steady: each(0.0, 4.0, 8.0, 12.0, 16.0, 20.0) } }
  expect around.wind.gust() == 0.0
  for perch in all_perches.filter(perch => perch.blade == 0) {
    wyvern = Wyvern.asleep_on(perch, turbine)
    expected = wyvern.outlook(around).level_tenths(perch)
    real = real_level_tenths(wyvern, around, perch)
    expect if expected < 30 { (real - expected).abs() <= 2 } else { real >= 28 }
  }
}

test "she can't foresee a gust, even one that has begun" {
  turbine = Turbine { rotor: Rotor { angle: pi } }
  perch = Perch { blade: 0, rung: 3 }
  wyvern = Wyvern.asleep_on(perch, turbine)
  calm = Surroundings { turbine, wind: Wind {} }

  // These are a called gust and a natural one, each at its height.
  gusty = Surroundings {
    turbine,
    wind: each(Wind { since_called_gust: 1.75 }, Wind { seconds: 13.75 }),
  }

  expect gusty.wind.speed() > 13.0
  expect choice.prospects(wyvern.outlook(gusty)) == choice.prospects(wyvern.outlook(calm))
  expect wyvern.outlook(gusty).level_tenths(perch) == 120
  expect real_level_tenths(wyvern, gusty, perch) < 60
}

// She's awake on a perch that a strong wind has made the wrong one, and is about to think.
fn restless() -> (Wyvern, Surroundings) {
  turbine = Turbine { rotor: Rotor { angle: pi } }
  wyvern = Wyvern { ..Wyvern.asleep_on(Perch { blade: 0, rung: 3 }, turbine), drowsiness: 0.0 }
  (wyvern, Surroundings { turbine, wind: Wind { steady: 14.0 } })
}

test "she sets out for a better perch, unless she's asleep or clinging on" {
  (drowsiness, newtons, sets_out) =
    each((0.9, 8399.0, true), (1.0, 8399.0, false), (0.0, 8401.0, false))
  (awake, around) = restless()
  here = awake.activity.base()
  var wyvern = Wyvern { ..awake, drowsiness, feet: feet.holding(here, here, xy(0.0, newtons)) }
  wyvern.advance(around, 1.0 / 120.0)
  expect (wyvern.activity.goal() == Perch { blade: 0, rung: 5 }) == sets_out
  expect (wyvern.activity is :resting(_)) != sets_out
}

test "back on both feet after a hang, she hauls herself up before she thinks of moving on" {
  (awake, around) = restless()
  perch = Perch { blade: 0, rung: 3 }
  place = around.turbine.position_of(perch)
  var wyvern = Wyvern { ..awake, body: Motion { position: place + xy(0.1, 2.0) }, leg_length: 2.0 }
  while wyvern.activity == :resting(perch) { wyvern.advance(around, 1.0 / 120.0) }
  expect wyvern.activity is :clambering(_) and wyvern.body.position.y < place.y
}

// The claims would count a single step on both feet as the end of a hang.
test "after a hang she has a quarter of a second on both feet, even if her prospect vanishes" {
  // Her blade is held at 40°, and is being brought level. No other is in reach.
  perch = Perch { blade: 0, rung: 6 }
  turbine = Turbine { rotor: Rotor { angle: (-40.0).to_radians(), spin: 0.15 } }
  var around = Surroundings { turbine, wind: Wind {}, is_rotor_held: true }
  var wyvern = Wyvern {
    ..Wyvern.asleep_on(perch, turbine),
    activity: :hanging(perch),
    seconds: 1.2,
    drowsiness: 0.0,
  }

  wyvern.advance(around, 1.0 / 120.0)
  around.turbine.rotor.spin = 0.0
  for _ in 0..30 {
    expect wyvern.activity == :resting(perch)
    wyvern.advance(around, 1.0 / 120.0)
  }

  wyvern.advance(around, 1.0 / 120.0)
  expect wyvern.activity == :hanging(perch)
}
