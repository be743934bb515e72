import test_tabs { becomes_true, css, open_tab, wait }
import ./helpers { first_point, hub }
import ./rules/vector { xy }

with test_tabs

test "the page opens on a turbine with three blades, whose tower sways by itself" {
  tab = open_tab("/")
  expect tab.count(css(".blade")) == 3
  before = tab.attribute(css(".hub"), "transform")
  wait(1s)
  expect tab.attribute(css(".hub"), "transform") != before
}

test "she snores until a gust tips her perch" {
  tab = open_tab("/")
  tab.set_frame_rate(10)
  expect tab.count(css(".wyvern .foot")) == 2 and tab.count(css(".snore")) == 3
  expect becomes_true(20s, () => tab.count(css(".snore")) == 0)
}

test "the page survives whatever is clicked" {
  set_time_limit(120s)
  open_tab("/").run_random_steps(40)
}

test "her feet are drawn on her perch, 6.3 m out along a blade that's tipped up by 15.5°" {
  tab = open_tab("/")
  for foot in [".far .foot", ".wyvern > .foot"] {
    expect (first_point(tab, foot, "transform") - hub(tab)).distance_to(xy(-6.07, -1.68)) < 0.5
  }
}
