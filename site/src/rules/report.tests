import ./perch { all_perches }
import ./world { film }

expect rpm(Rotor { angle: 0.0, spin: tau / 4.0 }).is_near(15.0, 1e-9)

expect [-0.06, -0.05, 0.05, 0.06].map(spin => Text(rotor_state(Rotor { angle: 0.0, spin })))
  == ["Reversed", "Stalled", "Stalled", "Turning"]

test "the history has ten samples a second, and forgets all but the last thirty seconds" {
  var world = World(), history = History()
  world.wind.setting = 20
  frames = film(edit world, 40.0)
  for frame in frames { history.observe(frame) }

  expect history.samples.size == 300
  for i, sample in history.samples {
    then = frames[1200 + 12 * i]
    expect sample
      == Sample { rpm: rpm(then.turbine.rotor), is_aboard: then.wyvern.feet.is_touching() }
  }
}

test "no caption flashes past, unless a fall cuts it short" {
  var world = World(), narrator = Narrator(World()), steps_shown = 1000
  world.wind.setting = each(12, 20)
  for frame in film(edit world, 60.0) {
    before = copy narrator.caption
    narrator.observe(frame)
    steps_shown += 1
    if frame.wyvern.activity is :falling(_) { expect narrator.caption == describe(frame) }
    if narrator.caption == before { continue }
    expect steps_shown >= 84 or frame.wyvern.activity is :falling(_)
    steps_shown = 0
  }
}

test "when she lets go beside a perch that's level for a moment, the caption allows for it" {
  var world = World()
  world.wind.setting = 11
  var here = world.wyvern.activity.base() else panic("she starts on a perch")
  while world.wyvern.activity != :falling(:gave_up) {
    here = world.wyvern.activity.base() else here
    world.step()
  }

  expect all_perches.any(
    perch => here.strides_to(perch) <= 5 and is_level(world.turbine.rotor, perch)
  )
  expect describe(world) == "Nothing in reach will stay level. She lets go."
}
