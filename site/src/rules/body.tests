const tick = 0.005
const foothold = Motion { position: xy(0.0, -20.0) }

// Where she is from her foothold after a minute, if she starts out sideways from it.
fn settled(upright: Vector?) -> Vector {
  var body = Motion { position: foothold.position + xy(1.5, 0.0) }
  for _ in 0..12000 {
    body = body.pushed(weight + body.leg_force(Stance { foothold, leg_length: 1.5, upright }), tick)
  }

  body.position - foothold.position
}

// Her legs give by 9.8 / 70 = 0.14 m under her weight.
expect settled(xy(0.0, -1.0)).distance_to(xy(0.0, -1.36)) < 0.001
expect settled(none).distance_to(xy(0.0, 1.64)) < 0.001

test "she can't fall through the ground" {
  var body = foothold
  for _ in 0..1000 { body = body.pushed(weight, tick) }
  expect body == Motion { position: xy(0.0, -ground_clearance) }
}

test "from far away she comes back, and circles on both sides of the tower" (x: i8, height: u8) {
  var body = Motion { position: xy(F64(x), -F64(height)) }
  for _ in 0..1500 { body = body.pushed(body.circling_force(), 0.02) }

  var sides = Set<Bool>()
  for _ in 0..500 {
    body = body.pushed(body.circling_force(), 0.02)
    expect body.position.x.abs() < 18.0 and -36.0 < body.position.y < -16.0
    if body.position.x.abs() > 12.0 { sides.add(body.position.x > 0.0) }
  }

  expect sides.size == 2
}

test "she arrives on time, at the speed of what she's landing on" {
  goal = Motion { position: xy(8.0, -25.0), velocity: xy(0.0, 6.0) }
  var body = Motion { ..foothold, velocity: xy(-5.0, 0.0) }
  for left in reverse 2..=400 {
    body = body.pushed(body.arriving_force(goal, F64(left) * tick), tick)
  }

  expect body.position.distance_to(goal.position) < 0.1
  expect body.velocity.distance_to(goal.velocity) < 0.5
}
