// The wind's speed at each hundredth of a second.
fn speeds(edit wind: Wind, seconds: Int) -> List<F64> {
  var all = List<F64>()
  for _ in 0..seconds * 100 {
    wind.advance(0.01)
    all.push(wind.speed())
  }

  all
}

test "a dead calm has no gusts of its own" {
  var wind = Wind { setting: 0, steady: 0.0 }
  expect speeds(edit wind, 60).all(speed => speed == 0.0)
}

test "a called gust peaks at 17 m/s and passes, however often it's called" {
  var wind = Wind { setting: 0, steady: 0.0 }
  wind.call_gust()
  _ = speeds(edit wind, 1)
  wind.call_gust()
  after = speeds(edit wind, 3)
  expect after[74].is_near(17.0, 0.01)
  expect after.last() == 0.0
}

test "the wind settles at its setting, gusts above it, and never blows backward" (
  setting: WindSpeed,
) {
  var wind = Wind { setting }
  _ = speeds(edit wind, 8)
  expect wind.steady.is_near(F64(setting), 0.01)
  later = speeds(edit wind, 23)
  expect later.all(speed => speed >= 0.9 * F64(setting))
  expect later.any(speed => speed >= 1.6 * F64(setting))
}
