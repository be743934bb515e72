import ./world { film }

test "the history has ten samples a second, and forgets all but the last thirty seconds" {
  var world = World(), history = History()
  world.wind.setting = 20
  frames = film(edit world, 40.0)
  for frame in frames { history.observe(frame) }

  expect history.samples.size == 300
  for i, sample in history.samples {
    then = frames[1200 + 12 * i]
    expect sample
      == Sample { rpm: rpm(then.turbine.rotor), is_aboard: then.wyvern.feet.is_touching() }
  }
}
