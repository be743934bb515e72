import test_tabs { BrowserTab, css, wait }
import ../helpers {
  blade_tip, figure, is_holding, is_on, is_snoring, notices, open_page, point_at, start_watch,
  tail_tip, trunk,
}
import ../rules/vector { heading, xy }

with test_tabs

const aim = "Keep the village lit until dawn"

fn figures(tab: BrowserTab) -> List<Text> { tab.texts(css(".scoreboard dd")) }

test "a watch starts from the opening scene, unpaused and with nothing held, and N begins again" {
  tab = open_page()
  start = trunk(tab)
  expect figures(tab).is_empty() and tab.count(css(".cost")) == 0
  tab.type("Wind", "20")
  for round in 0..2 {
    point_at(tab, xy(0.0, -6.0))
    tab.pointer_down()
    tab.press("f")
    wait(1500ms)
    tab.press("p")
    expect is_holding(tab) and is_on(tab, "Pause")
    if round == 0 { tab.press_in("Night watch", "enter") } else { tab.press("n") }
    expect figures(tab) == ["2:00", "0", "6.0"] and tab.value("Wind") == "8"
    expect trunk(tab).distance_to(start) < 0.1 and not is_holding(tab) and not is_on(tab, "Pause")
    tab.pointer_up()
  }
}

test "each watch says what it's for, for five of the world's seconds, and free play never does" {
  tab = open_page()
  wait(100ms)
  expect notices(tab).is_empty()
  for _ in 0..2 {
    tab.press("n")
    expect notices(tab) == [aim]
    wait(4900ms)
    tab.press("p")
    wait(10s)
    expect notices(tab) == [aim]
    tab.press("p")
    wait(200ms)
    expect notices(tab).is_empty()
  }

  tab.press("n")
  wait(4s)
  for key in ["n", "s"] { tab.press(key) }
  wait(19600ms)
  expect notices(tab) == [aim]
  tab.click("Start over")
  expect notices(tab).is_empty()
}

test "the night moves the slider, and says so beforehand" {
  set_time_limit(120s)
  tab = start_watch()
  var now = 0s
  for (second, time_left, wind, coming) in [
    (24, "1:36", "8", ""),
    (26, "1:34", "8", "12 m/s is coming"),
    (29, "1:31", "8", "12 m/s is coming"),
    (31, "1:29", "12", ""),
    (56, "1:04", "12", "4 m/s is coming"),
    (61, "0:59", "4", ""),
    (86, "0:34", "4", "15 m/s is coming"),
    (91, "0:29", "15", ""),
  ] {
    wait(1s * second + 200ms - now)
    now = 1s * second + 200ms
    expect figure(tab, "time") == time_left and tab.value("Wind") == wind
    expect notices(tab).join("") == coming and tab.is_disabled("Wind")
  }
}

test "what can't be paid for is refused, says so, and ends no pause" {
  tab = start_watch()
  for _ in 0..2 { tab.press("f") }
  expect figure(tab, "strength") == "0.0" and notices(tab) == [aim]
  wait(4900ms)
  tab.press("t")
  expect figure(tab, "strength") == "0.9" and notices(tab) == [aim, "Not enough strength"]
  wait(200ms)
  tab.press("t")
  expect figure(tab, "strength") == "0.0"

  tab.press("p")
  wait(2s)
  (before, place) = (figures(tab), trunk(tab))
  expect notices(tab).is_empty()
  tab.click("Call a gust")
  expect notices(tab) == ["Not enough strength"]
  wait(6s)
  expect is_on(tab, "Pause") and figures(tab) == before and trunk(tab) == place
}

test "each refusal stays for 1.5 of the visitor's seconds since it last came, in a fixed order" {
  (short, no_going_back) = ("Not enough strength", "No going back in a watch")
  tab = open_page()
  for key in ["n", "f", "f", "p", "t"] { tab.press(key) }
  wait(1s)
  tab.press("r")
  expect notices(tab) == [aim, short, no_going_back] and tab.count(css(".strength.short")) == 1
  wait(750ms)
  expect notices(tab) == [aim, no_going_back] and tab.count(css(".strength.short")) == 0
  wait(250ms)
  tab.press("r")
  wait(1s)
  expect notices(tab) == [aim, no_going_back]
  wait(750ms)
  expect notices(tab) == [aim]
  for key in ["r", "t"] { tab.press(key) }
  expect notices(tab) == [aim, short, no_going_back]

  // A new watch clears both, and their time running out doesn't cut a later one short.
  wait(1s)
  tab.press("n")
  expect notices(tab) == [aim]
  tab.press("r")
  wait(1400ms)
  expect notices(tab) == [aim, no_going_back]
  wait(200ms)
  expect notices(tab) == [aim]
}

test "each button shows its cost, and whether it can be paid" {
  tab = start_watch()
  expect tab.texts(css(".cost")) == ["3 strength", "3 strength", "2 strength", "1 strength"]
  expect tab.count(css(".unaffordable")) == 0
  tab.click("Call a gust")
  expect figure(tab, "strength") == "4.0"
  wait(1050ms)
  tab.click("Call a gust")
  expect figure(tab, "strength") == "4.2"
  tab.click("Fling back")
  short = "3 strength, more than you have"
  expect tab.texts(css(".cost")) == [short, short, "0 strength", "1 strength"]
  wait(3s)
  expect tab.texts(css(".unaffordable .cost")) == [short, short, "2 strength, more than you have"]
}

test "a hold that runs out of strength opens, and that pointer does nothing more" {
  set_time_limit(120s)
  tab = start_watch()
  point_at(tab, blade_tip(tab))
  tab.pointer_down()
  expect figure(tab, "strength") == "3.0"
  for quarter in 1..=20 {
    point_at(tab, xy(0.0, -22.0) + heading(0.4 * F64(quarter) - 0.8) * 10.0)
    wait(250ms)
    if quarter == 4 { expect figure(tab, "strength") == "3.0" }
    if quarter == 10 { expect figure(tab, "strength") == "1.5" }
    if quarter != 16 { expect is_holding(tab) == (quarter < 16) }
  }

  tab.pointer_up()
  wait(4100ms)
  expect figure(tab, "strength") == "1.0"
  point_at(tab, xy(0.0, -6.0))
  tab.pointer_down()
  expect is_holding(tab) and figure(tab, "strength") == "0.0"
}

test "the sky is free, a tap on her tail costs 1, and with 2 left a blade isn't taken" {
  tab = start_watch()
  point_at(tab, xy(15.0, -14.0))
  tab.pointer_down()
  tab.pointer_up()
  expect figure(tab, "strength") == "6.0"
  point_at(tab, tail_tip(tab))
  tab.pointer_down()
  tab.pointer_up()
  expect figure(tab, "strength") == "5.0"
  wait(300ms)
  expect not is_snoring(tab)

  for key in ["f", "p"] { tab.press(key) }
  point_at(tab, blade_tip(tab))
  tab.pointer_down()
  expect not is_holding(tab) and is_on(tab, "Pause") and figure(tab, "strength") == "2.0"
  expect notices(tab) == [aim, "Not enough strength"]
}

test "the keys still work if the slider had the focus when the watch began" {
  tab = open_page()
  tab.resize(1000, 700)
  expect tab.bounding_box("Wind").width > 0.0  // This needs a real browser.
  tab.press_in("Wind", "n")
  wait(100ms)
  for key in ["right", "f"] { tab.press(key) }
  expect tab.value("Wind") == "8" and figure(tab, "strength") == "3.0"
}
