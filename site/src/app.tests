import test_tabs { becomes_true, css, open_tab, wait }
import ./helpers {
  figure, first_point, hub, is_aboard, is_on, notices, open_page, rpm_shown, says, ticks,
}
import ./rules/vector { xy }

with test_tabs

test "the page opens on a turbine with three blades, whose tower sways by itself" {
  tab = open_tab("/")
  expect tab.count(css(".blade")) == 3
  before = tab.attribute(css(".hub"), "transform")
  wait(1s)
  expect tab.attribute(css(".hub"), "transform") != before
}

test "she snores until a gust tips her perch" {
  tab = open_tab("/")
  tab.set_frame_rate(10)
  expect tab.count(css(".wyvern .foot")) == 2 and tab.count(css(".snore")) == 3
  expect becomes_true(20s, () => tab.count(css(".snore")) == 0)
}

test "the page survives whatever is clicked" {
  set_time_limit(120s)
  open_tab("/").run_random_steps(40)
}

test "her feet are drawn on her perch, 6.3 m out along a blade that's tipped up by 15.5°" {
  tab = open_tab("/")
  for foot in [".far .foot", ".wyvern > .foot"] {
    expect (first_point(tab, foot, "transform") - hub(tab)).distance_to(xy(-6.07, -1.68)) < 0.5
  }
}

test "README.md's first visit goes as it says, however long the page was open before" {
  set_time_limit(120s)
  tab = open_page()
  wait(each(0s, 20s))
  tab.press("p")
  tab.click(css(".toolbar > :nth-child(4)"))
  wait(20s)
  expect says(tab, "She's fast asleep.") and rpm_shown(tab) == 0

  tab.press("f")
  wait(500ms)
  expect not is_on(tab, "Pause") and says(tab, "She clings on with both feet.")
  wait(500ms)
  expect tab.count(css(".cottage.lit")) == 10
  wait(1s)
  expect says(tab, "She clambers toward a better perch.")
  wait(1s)
  expect says(tab, "That was more than she could hold!")
  expect ticks(tab) == ["Shake her loose (done)", "Light the whole village (done)"]

  wait(8500ms)
  expect not is_aboard(tab)
  wait(1s)
  expect is_aboard(tab)
  wait(12500ms)
  expect says(tab, "She's fast asleep.") and tab.count(css(".cottage.lit")) == 0
  expect ticks(tab).size == 3 and ticks(tab)[1] == "Let her stall the rotor (done)"

  tab.press("m")
  expect tab.count(css(".forecast")) == 11

  tab.press("n")
  expect notices(tab) == ["Keep the village lit until dawn"] and figure(tab, "strength") == "6.0"
  tab.press("f")
  expect figure(tab, "strength") == "3.0"
  tab.click("Start over")
  expect tab.count(css(".scoreboard")) == 0
}
