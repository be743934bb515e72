// Letting go of a blade. The hand's times are the visitor's, and its angles are round the hub.
import test_tabs { BrowserTab, becomes_true, css, wait }
import ./helpers {
  blade_tip, hub, is_holding, is_snoring, is_ticked, open_page, point_at, rpm_shown, ticks,
}
import ./rules/vector { Vector }

with test_tabs

// A pointer that's down on a blade. `arm` goes from the hub to it.
data Drag { tab: BrowserTab, arm: Vector }

fn press_blade(tab: BrowserTab, share: F64) -> Drag {
  arm = (blade_tip(tab) - hub(tab)).with_length(12.0 * share)
  point_at(tab, hub(tab) + arm)
  tab.pointer_down()
  expect is_holding(tab)

  // From here on, there's a frame for each of the pointer's moves.
  tab.set_frame_rate(50)
  Drag { tab, arm }
}

// The blade that points up and to the right, at 1 second and three quarters of the way out.
fn opening_drag() -> Drag {
  tab = open_page()
  wait(1s)
  press_blade(tab, 0.75)
}

// Clockwise is positive.
fn Drag.turn(edit self, degrees: F64, time: Duration) {
  (middle, moves) = (hub(@tab), time.ms() / 20)
  for _ in 0..moves {
    wait(20ms)
    @arm = @arm.turned(degrees.to_radians() / F64(moves))
    point_at(@tab, middle + @arm)
  }
}

// Leaving the tab interrupts a drag, which only drops the blade.
fn Drag.end(self, is_interrupted: Bool = false) {
  if is_interrupted {
    @tab.hide()
    @tab.show()
  }

  @tab.pointer_up()
}

test "a blade that's wound up one way and flicked the other is flung the way of the flick" {
  set_time_limit(120s)
  var drag = opening_drag()
  drag.turn(-90.0, 300ms)
  drag.turn(20.0, 100ms)
  expect rpm_shown(drag.tab) < -20
  drag.end()
  wait(400ms)
  expect rpm_shown(drag.tab) > 0
}

test "a flick of 60° in a tenth of a second takes the rotor past 25 rpm, and tears her off" {
  set_time_limit(120s)
  var drag = opening_drag()
  drag.turn(60.0, 100ms)
  drag.end()
  expect becomes_true(500ms, () => rpm_shown(drag.tab) > 25)
  wait(500ms)
  expect is_ticked(drag.tab, "Shake her loose")
}

test "in a pause, a hand that has come to rest flings nothing, and one that's moving does" {
  set_time_limit(120s)
  is_still = each(true, false)
  var drag = opening_drag()
  drag.tab.press("p")
  drag.turn(30.0, if is_still { 2s } else { 100ms })
  if is_still { wait(5s) }
  drag.end()
  drag.tab.press("p")
  wait(1s)
  expect (rpm_shown(drag.tab) == 0) == is_still and is_snoring(drag.tab) == is_still
  expect ticks(drag.tab).is_empty() == is_still
}

// The readings as the hand lets go, and at each tenth of a second for the next half.
fn readings_after(drag: Drag, is_interrupted: Bool) -> List<Int> {
  drag.end(is_interrupted: is_interrupted)
  var readings: List<Int> = [rpm_shown(drag.tab)]
  for _ in 0..5 {
    wait(100ms)
    readings.push(rpm_shown(drag.tab))
  }

  drag.tab.close()
  readings
}

test "a hand that's been still for a quarter of a second lets go as if it had been interrupted" {
  set_time_limit(120s)
  stillness = each(250ms, 450ms)
  var readings = List<List<Int>>()
  for is_interrupted in [false, true] {
    var drag = opening_drag()
    drag.turn(180.0, 300ms)
    wait(stillness)
    readings.push(readings_after(drag, is_interrupted))
  }

  expect readings[0] == readings[1]
  if stillness == 450ms { expect (readings[0][0], readings[0][4]) == (41, 35) }
}

test "in slow motion, a second's stillness is no fling either" {
  set_time_limit(120s)
  var readings = List<List<Int>>()
  for is_interrupted in [false, true] {
    var drag = opening_drag()
    drag.tab.press("s")
    drag.turn(60.0, 500ms)
    wait(1s)
    readings.push(readings_after(drag, is_interrupted))
  }

  expect readings[0] == readings[1] and readings[0][0] > 20
}

test "a flick at 33 rpm speeds up a rotor that was doing 23, and no cottage goes dark" {
  set_time_limit(120s)
  tab = open_page()
  tab.type("Wind", "20")
  wait(9s)
  expect rpm_shown(tab) == 23
  var drag = press_blade(tab, 0.9)
  drag.turn(20.0, 100ms)
  drag.end()
  expect not becomes_true(500ms, () => tab.count(css(".cottage.lit")) < 10)
  expect rpm_shown(tab) > 23
}
