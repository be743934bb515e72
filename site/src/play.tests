import test_tabs { BrowserTab, becomes_true, css, wait }
import ./helpers {
  blade_tip, hub, is_aboard, is_holding, is_on, is_snoring, open_page, point_at, rpm_shown, says,
  scene, tail_tip, trunk,
}
import ./rules/vector { Vector, xy }

with test_tabs

test "a blade follows the pointer that drags it" {
  tab = open_page()
  point_at(tab, blade_tip(tab))
  expect tab.count(css(".can-grab")) == 1
  tab.pointer_down()
  point_at(tab, xy(10.0, -22.0))

  // The jerk sets the blade quivering, and that takes a while to die down.
  wait(6s)
  expect is_holding(tab) and (blade_tip(tab) - hub(tab)).angle().abs() < 0.05
  tab.pointer_up()
  expect not is_holding(tab)
}

test "a blade that's flicked with the pointer spins on after it's let go" {
  tab = open_page()
  point_at(tab, blade_tip(tab))
  tab.pointer_down()
  point_at(tab, xy(10.0, -22.0))
  wait(50ms)
  tab.pointer_up()
  wait(500ms)
  expect rpm_shown(tab) > 25
}

test "pressing on the sky takes hold of nothing" {
  tab = open_page()
  point_at(tab, xy(15.0, -14.0))
  tab.pointer_down()
  expect tab.count(css(".can-grab")) == 0 and not is_holding(tab)
}

test "her tail can be dragged, and takes her with it" {
  tab = open_page()
  point_at(tab, tail_tip(tab))
  tab.pointer_down()
  point_at(tab, xy(17.0, -10.0))
  wait(3s)
  expect not is_snoring(tab) and tail_tip(tab).distance_to(xy(17.0, -10.0)) < 0.5
  expect trunk(tab).x > 8.0
}

test "a second finger neither steals a hold nor ends it, but an interruption does" {
  tab = open_page()
  tip = tail_tip(tab)
  tab.finger_down(css(scene), tip.x, tip.y)
  tab.finger_down(css(scene), 0.0, -8.0, finger: 2)
  tab.finger_move(css(scene), 10.0, -8.0, finger: 2)
  tab.finger_up(finger: 2)
  wait(500ms)
  expect is_holding(tab) and tail_tip(tab).distance_to(tip) < 0.5
  tab.cancel_touch()
  expect not is_holding(tab)
}

test "the fling buttons and their keys turn the rotor the ways that they say" {
  (label, key, direction) = each(("Fling forward", "f", 1.0), ("Fling back", "b", -1.0))
  tab = open_page()
  before = (blade_tip(tab) - hub(tab)).angle()
  if each(true, false) { tab.click(label) } else { tab.press(key) }
  wait(800ms)
  expect direction * ((blade_tip(tab) - hub(tab)).angle() - before) > 0.3
}

test "a tug, a gust or a gale wakes her, when she'd otherwise have slept on" {
  disturbance = each("", "Tug her tail", "Call a gust", "Wind")
  tab = open_page()
  match disturbance {
    "" => {}
    "Wind" => tab.type("Wind", "20")
    else => tab.click(disturbance)
  }

  wait(2500ms)
  expect is_snoring(tab) == (disturbance == "")
}

test "the slider names the wind" {
  tab = open_page()
  expect tab.texts(css(".wind")) == ["Breeze, 8 m/s"]
  tab.type("Wind", "0")
  expect tab.texts(css(".wind")) == ["Dead calm, 0 m/s"]
  tab.type("Wind", "24")
  expect tab.texts(css(".wind")) == ["Gale, 24 m/s"]
}

test "Pause freezes her in the middle of a fling, and disturbing her ends the pause" {
  tab = open_page()
  tab.click("Fling forward")
  wait(500ms)
  tab.click("Pause")
  frozen = trunk(tab)
  wait(1s)
  expect trunk(tab) == frozen and is_on(tab, "Pause")
  tab.click("Tug her tail")
  wait(300ms)
  expect trunk(tab) != frozen and not is_on(tab, "Pause")
}

test "in slow motion, four seconds take her as far as one does at full speed" {
  tab = open_page()
  start = trunk(tab)
  var places = List<Vector>()
  for duration in [1s, 4s] {
    tab.click("Start over")
    tab.click("Fling forward")
    wait(duration)
    places.push(trunk(tab))
    tab.click("Slow motion")
  }

  expect places[0].distance_to(places[1]) < 0.8 and places[0].distance_to(start) > 3.0
}

test "Start over puts her back to sleep, even in the middle of a drag" {
  tab = open_page()
  start = trunk(tab)
  tab.type("Wind", "24")
  point_at(tab, tail_tip(tab))
  tab.pointer_down()
  wait(3s)
  tab.press_in("Start over", "enter")
  point_at(tab, xy(15.0, -5.0))
  wait(1s)
  expect is_snoring(tab) and not is_holding(tab) and trunk(tab).distance_to(start) < 0.5
  expect tab.value("Wind") == "8"
}

test "the hints go once something has been grabbed, and don't come back" {
  tab = open_page()
  expect tab.texts(css(".hint text")) == ["tug her tail", "fling a blade"]
  point_at(tab, blade_tip(tab))
  tab.pointer_down()
  tab.pointer_up()
  tab.click("Start over")
  expect is_snoring(tab) and tab.count(css(".hint")) == 0
}

test "a tap on her tail tugs it, but letting go of it after a while doesn't" {
  is_tap = each(true, false)
  tab = open_page()
  point_at(tab, tail_tip(tab))
  tab.pointer_down()
  if not is_tap { wait(500ms) }
  tab.pointer_up()
  wait(700ms)
  expect (rpm_shown(tab) < 0) == is_tap
}

test "in slow motion, letting go of her tail after most of a second isn't a tug" {
  tab = open_page()
  tab.click("Slow motion")
  point_at(tab, tail_tip(tab))
  tab.pointer_down()
  wait(800ms)
  tab.pointer_up()
  wait(2s)
  expect rpm_shown(tab) == 0
}

test "a tap is under a quarter of the visitor's second, however fast the world is going" {
  set_time_limit(120s)
  keys = each(["s"][..], ["p"][..], ["s", "p"][..], ["m"][..])
  held_for = each(240ms, 260ms)
  tab = open_page()
  wait(1s)
  point_at(tab, tail_tip(tab))
  tab.pointer_down()
  for key in keys { tab.press(key) }
  wait(held_for)
  tab.pointer_up()
  for key in keys { tab.press(key) }
  wait(700ms)
  expect (rpm_shown(tab) < 0) == (held_for < 250ms)
}

test "a touch on her tail that's interrupted isn't a tug" {
  tab = open_page()
  tab.finger_down(css(scene), tail_tip(tab).x, tail_tip(tab).y)
  tab.cancel_touch()
  wait(700ms)
  expect is_snoring(tab)
}

test "leaving the tab in the middle of a drag lets go" {
  tab = open_page()
  point_at(tab, tail_tip(tab))
  tab.pointer_down()
  expect is_holding(tab)
  tab.hide()
  tab.show()
  expect not is_holding(tab)
}

test "a minute in another tab counts as a tenth of a second" {
  tab = open_page()
  wait(1s)
  tab.hide()
  wait(60s)
  tab.show()
  wait(1s)

  // The chart has a sample for each tenth of the world's seconds.
  expect tab.attribute(css(".aboard"), "d") == "M-21 30V-30H0V30Z"
}

test "only the main button takes hold of the tower, which is in the middle of the scene" {
  tab = open_page()
  tab.right_click(css(scene))
  expect tab.count(css(".hint")) == 2
  tab.click(css(scene))
  expect tab.count(css(".hint")) == 0
}

// Flung off at 2 seconds, she's due to land at 14. This is a second before that.
fn swooping_in() -> BrowserTab {
  tab = open_page()
  wait(2s)
  tab.click("Fling forward")
  wait(11s)
  expect tab.count(css(".goal")) == 1 and not is_aboard(tab)
  tab
}

test "a tug by button, key or tap spoils a landing that she'd otherwise have made" {
  set_time_limit(120s)
  way = each("none", "button", "key", "tap")
  tab = swooping_in()
  match way {
    "button" => tab.click("Tug her tail")
    "key" => tab.press("t")
    "tap" => {
      point_at(tab, tail_tip(tab))
      tab.pointer_down()
      tab.pointer_up()
    }
    else => {}
  }

  wait(1200ms)
  expect is_aboard(tab) == (way == "none")
}

test "no key or change of wind frees her tail, so she stays in the air until it lets go" {
  set_time_limit(120s)
  tab = swooping_in()
  point_at(tab, tail_tip(tab))
  tab.pointer_down()
  for key in ["b", "f", "g", "t", "m", "m", "s", "s", "p", "p"] { tab.press(key) }
  tab.type("Wind", "5")
  expect not becomes_true(15s, () => is_aboard(tab))
  expect is_holding(tab) and says(tab, "She is not a kite.")
  tab.pointer_up()
  expect becomes_true(20s, () => is_aboard(tab))
}

test "the keys for a gust, a pause and slow motion do what their buttons do" {
  tab = open_page()
  for (key, label) in [("p", "Pause"), ("s", "Slow motion")] {
    for should_be_on in [true, false] {
      tab.press(key)
      expect is_on(tab, label) == should_be_on
    }
  }

  tab.press("g")
  wait(2500ms)
  expect not is_snoring(tab)
}

test "a grab, a fling, a tug or a gust ends a pause, and the other controls don't" {
  tab = open_page()
  tab.click("Pause")
  for label in ["Read her mind", "Slow motion", "Start over"] { tab.click(label) }
  tab.type("Wind", "9")
  expect is_on(tab, "Pause")

  for label in ["Fling back", "Fling forward", "Tug her tail", "Call a gust"] {
    tab.click(label)
    expect not is_on(tab, "Pause")
    tab.click("Pause")
  }

  point_at(tab, blade_tip(tab))
  tab.pointer_down()
  expect not is_on(tab, "Pause")
}

test "a key that's held down is one tug, and doesn't tear her off as three would" {
  is_held = each(true, false)
  tab = open_page()
  tab.key_down("t")
  if not is_held { tab.key_up("t") }
  for _ in 0..2 {
    if is_held { tab.key_repeat("t") } else { tab.press("t") }
  }

  wait(800ms)
  expect is_aboard(tab) == is_held
}

test "fiddling with the controls doesn't lengthen a hang" {
  set_time_limit(120s)
  is_fiddling = each(true, false)

  // In this wind she hangs from 3.6 seconds to 6.2.
  tab = open_page()
  tab.type("Wind", "12")
  wait(4s)
  for _ in 0..5 {
    wait(400ms)
    expect tab.has_text(css(".grip"), "Gripping with one foot")
    if not is_fiddling { continue }
    for key in ["m", "s", "s"] { tab.press(key) }
    for wind in ["13", "12"] { tab.type("Wind", wind) }
  }

  wait(400ms)
  expect tab.has_text(css(".grip"), "Gripping with both feet")
}
