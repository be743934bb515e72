import test_tabs { BrowserTab, becomes_true, css, wait }
import ./helpers {
  blade_tip, figure, is_holding, is_on, is_snoring, is_ticked, notices, open_page, point_at,
  rpm_shown, says, start_watch, tail_tip, ticks, trunk,
}
import ./rules/vector { xy }

with test_tabs

const go_back = "Go back 5 seconds"

fn open_at(time: Duration) -> BrowserTab {
  tab = open_page()
  wait(time)
  tab
}

// Her, the turbine, the wind, the cottages, the caption, the chart and the figures.
fn picture(tab: BrowserTab) -> List<Text> {
  tab.texts(css(".caption, .wind, dt, dd, .grip span")) + [
    "{trunk(tab).x} {trunk(tab).y} {tail_tip(tab).x} {blade_tip(tab).x} {blade_tip(tab).y}",
    "{tab.value("Wind")} m/s, {tab.count(css(".cottage.lit"))} lit",
    tab.attribute(css(".streaks"), "d") else panic("there are no streaks"),
    tab.attribute(css(".aboard"), "d") else panic("there's no chart"),
    if tab.count(css(".trace")) == 0 { "" } else { tab.attribute(css(".trace"), "d") else "" },
  ]
}

// The caption comes up within a twentieth of a second after `time`.
fn expect_caption_after(tab: BrowserTab, time: Duration, caption: Str) {
  wait(time)
  expect not says(tab, caption)
  wait(50ms)
  expect says(tab, caption)
}

test "R shows her fling again, and its tick stays, with no second toast" {
  tab = open_at(1s)
  tab.press("f")
  wait(500ms)
  earlier = picture(tab)
  wait(2500ms)
  expect tab.is_visible("Done: Shake her loose")
  wait(2500ms)
  expect says(tab, "She circles back, eyeing the blades.")
  tab.press("r")
  expect picture(tab) == earlier and rpm_shown(tab) == 9
  expect says(tab, "She clings on with both feet.")
  expect is_ticked(tab, "Shake her loose")
  expect_caption_after(tab, 400ms, "She clambers toward a better perch.")
  expect_caption_after(tab, 1600ms, "That was more than she could hold!")
  expect is_ticked(tab, "Shake her loose")
  expect not tab.is_visible("Done: Shake her loose")
}

test "a second press goes to the same moment if it's soon, and otherwise five seconds back" {
  tab = open_at(1s)
  tab.press("f")
  wait(5500ms)
  tab.press("r")
  at_first = picture(tab)
  wait(3s)
  tab.press("r")
  expect picture(tab) == at_first and says(tab, "She clings on with both feet.")
  wait(2500ms)
  at_four = picture(tab)
  wait(5s)
  tab.press("r")
  expect picture(tab) == at_four and says(tab, "That was more than she could hold!")
  expect_caption_after(tab, 1750ms, "She circles back, eyeing the blades.")
}

test "the button undoes a fling, and leaves no trace of it on the chart" {
  tab = open_at(5s)
  earlier = picture(tab)
  wait(1s)
  tab.press("f")
  wait(4s)
  tab.click(go_back)
  expect picture(tab) == earlier and says(tab, "She's fast asleep.")
  expect rpm_shown(tab) == 0
  expect_caption_after(tab, 11s, "She clambers toward a better perch.")
}

test "the slider goes back too, even while it has the focus" {
  tab = open_at(6s)
  tab.type("Wind", "12")
  wait(3s)
  tab.press_in("Wind", "r")
  expect tab.value("Wind") == "8" and tab.texts(css(".wind")) == ["Breeze, 8 m/s"]
  expect not becomes_true(7s, () => not says(tab, "She's fast asleep."))
}

test "in a pause, the earlier scene and her forecasts show at once, and the three switches stay on" {
  tab = open_at(1s)
  tab.press("g")
  wait(1s)
  tab.press("m")
  (earlier, forecasts) = (picture(tab), tab.texts(css(".forecast text")))
  tab.press("m")
  wait(5s)
  for key in ["m", "s", "p"] { tab.press(key) }
  expect tab.texts(css(".forecast text")) != forecasts
  tab.press("r")
  for _ in 0..2 {
    expect picture(tab) == earlier and is_snoring(tab)
    expect tab.texts(css(".forecast text")) == forecasts
    expect ["Read her mind", "Slow motion", "Pause"].all(label => is_on(tab, label))
    wait(1s)
  }

  // In slow motion, it takes nearly 3.4 seconds to go from 2 to 2.84.
  tab.press("p")
  expect_caption_after(tab, 3375ms, "She clambers toward a better perch.")
}

test "the five seconds are the world's, however long a pause or slow motion made them" {
  tab = open_at(2s)
  earlier = picture(tab)
  tab.press("f")
  wait(4s)
  tab.press("s")
  wait(4s)
  tab.press("p")
  wait(10s)
  tab.press("r")
  expect picture(tab) == earlier
}

test "going back lets go of her tail, and that pointer does nothing more" {
  set_time_limit(120s)
  tab = open_at(1s)
  point_at(tab, tail_tip(tab))
  tab.pointer_down()
  wait(7s)
  tab.press("r")
  expect not is_holding(tab) and tab.count(css(".hint")) == 0
  point_at(tab, xy(15.0, -5.0))
  wait(100ms)
  tab.pointer_up()
  wait(3s)
  expect says(tab, "She's fast asleep.")
  point_at(tab, tail_tip(tab))
  tab.pointer_down()
  expect is_holding(tab)
}

test "a press that's undone isn't a tap when it's lifted, and a new one holds, even in a pause" {
  set_time_limit(120s)
  tab = open_at(1s)
  point_at(tab, tail_tip(tab))
  tab.pointer_down()
  for key in ["p", "r"] { tab.press(key) }
  expect not is_holding(tab) and tab.count(css(".can-grab")) == 1
  tab.pointer_up()
  tab.pointer_down()
  expect is_holding(tab)
  tab.press("r")
  tab.pointer_up()
  wait(700ms)
  expect says(tab, "She's fast asleep.") and rpm_shown(tab) == 0
}

test "it never goes back past the opening scene, or past Start over" {
  tab = open_page()
  opening = picture(tab)
  wait(1s)
  tab.press("f")
  wait(2s)
  tab.press("r")
  expect picture(tab) == opening
  tab.press("f")
  wait(4s)
  tab.click("Start over")
  wait(1s)
  tab.press("r")
  expect picture(tab) == opening
}

test "in a watch it changes nothing and says why, and it's back in free play" {
  tab = start_watch()
  tab.press("f")
  wait(8s)
  tab.press("p")
  before = picture(tab)
  expect figure(tab, "score") != "0" and tab.attribute(go_back, "aria-disabled") == "true"
  tab.press("r")
  expect picture(tab) == before and is_on(tab, "Pause")
  expect notices(tab) == ["No going back in a watch"]
  wait(2s)
  expect notices(tab).is_empty()

  tab.press_in(go_back, "enter")
  expect picture(tab) == before and notices(tab) == ["No going back in a watch"]
  tab.click("Start over")
  expect notices(tab).is_empty() and tab.attribute(go_back, "aria-disabled") is none
  opening = picture(tab)
  tab.press("r")
  expect picture(tab) == opening
}

test "going back takes away no tick, wherever it goes back to, and nor does a reload after it" {
  set_time_limit(120s)
  time = each(4500ms, 7s)
  tab = open_page()
  for wind in ["0", "12", "24"] {
    had = ticks(tab)
    tab.type("Wind", wind)
    wait(time)
    earned = ticks(tab)
    tab.press("r")
    expect earned.size > had.size and ticks(tab) == earned
    tab.reload()
    expect ticks(tab) == earned
  }
}
