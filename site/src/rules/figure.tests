import ./tail { link_count, link_length }
import ./world { World, film }

// Half a minute of sleeping, hanging, falling, circling and landing.
fn eventful_film() -> List<World> {
  var world = World()
  world.wind.setting = 20
  film(edit world, 30.0)
}

test "a foot that has gripped a perch for a moment is shown on it" {
  frames = eventful_film()
  for i in 12..frames.size {
    perch = frames[i].wyvern.feet.left else continue
    if frames[i - 12].wyvern.feet.left != perch { continue }
    shown = frames[i].figure.position + frames[i].figure.left_foot
    expect shown.distance_to(frames[i].turbine.position_of(perch)) < 0.7
  }
}

test "her tail stays on her, and keeps its length" {
  for frame in eventful_film() {
    joints = frame.figure.tail.joints
    expect joints[0].distance_to(frame.wyvern.body.position) < 1.2
    for i in 0..link_count {
      expect joints[i].distance_to(joints[i + 1]).is_near(link_length, 1e-6)
    }
  }
}

test "she flies head first" {
  flying = eventful_film().filter(
    frame => frame.wyvern.activity == :circling
      and frame.wyvern.seconds > 2.0
      and frame.wyvern.body.velocity.x.abs() > 8.0
  )
  expect flying.size > 100
  for frame in flying {
    nose = frame.figure.place(xy(3.0, 0.0)) - frame.figure.position
    expect nose.along(frame.wyvern.body.velocity) > 0.0
  }
}
