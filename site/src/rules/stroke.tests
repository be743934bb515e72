// Each move is its degrees and its time in milliseconds. The answer is in degrees a second.
fn flick_of(moves: [(F64, Int)], let_go_at: Int) -> F64? {
  var stroke = Stroke()
  for (degrees, at) in moves { stroke.extend(degrees.to_radians(), F64(at) / 1000.0) }
  stroke.flick_at(F64(let_go_at) / 1000.0).map(spin => spin.to_degrees().round())
}

test "a flick is as fast as its last 5.7°, whatever came before" {
  expect flick_of([(4.0, 20), (4.0, 40)], 40) == 200.0
  expect flick_of([(1.0, 900), (1.0, 1000), (4.0, 1020), (4.0, 1040)], 1050) == 200.0
  expect flick_of([(40.0, 20), (-3.0, 50), (-3.0, 80)], 80) == -100.0
}

test "under 5.7° is no flick, even as the end of a long sweep the other way" {
  expect flick_of([], 0) is none
  expect flick_of([(5.0, 10)], 10) is none
  expect flick_of([(40.0, 20), (-1.0, 30)], 30) is none
  expect flick_of([(4.0, 10), (-1.0, 20), (4.0, 30)], 30) is none
}

test "only the last fifth of a second counts" {
  expect flick_of([(20.0, 100)], 299) == 200.0
  expect flick_of([(20.0, 100)], 301) is none
  expect flick_of([(20.0, 100), (1.0, 290)], 301) is none
}

test "a move straight toward the hub neither ends a flick nor keeps it going" {
  expect flick_of([(20.0, 100), (0.0, 110)], 110) == 200.0
  expect flick_of([(20.0, 100), (0.0, 300)], 301) is none
}

test "one move after a long rest took a fifth of a second, and one in no time is still a flick" {
  expect flick_of([(20.0, 5000)], 5000) == 100.0
  expect flick_of([(-20.0, 0)], 0) is some(spin) and spin < -1000.0
}
