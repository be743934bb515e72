import test_tabs { BoundingBox, BrowserTab, becomes_true, css, open_tab, wait }
import ./helpers { first_point, hub, open_page, start_watch }
import ./rules/vector { xy }

with test_tabs

test "the page opens on a turbine with three blades, whose tower sways by itself" {
  tab = open_tab("/")
  expect tab.count(css(".blade")) == 3
  before = tab.attribute(css(".hub"), "transform")
  wait(1s)
  expect tab.attribute(css(".hub"), "transform") != before
}

test "she snores until a gust tips her perch" {
  tab = open_tab("/")
  tab.set_frame_rate(10)
  expect tab.count(css(".wyvern .foot")) == 2 and tab.count(css(".snore")) == 3
  expect becomes_true(20s, () => tab.count(css(".snore")) == 0)
}

test "the page survives whatever is clicked" {
  set_time_limit(120s)
  open_tab("/").run_random_steps(40)
}

test "on a phone nothing runs off the side, and the tools keep clear of the title" {
  tab = open_tab("/")
  tab.resize(each(320, 390), 700)
  expect not tab.overflows_horizontally(css("html"))
    and not tab.overflows_horizontally(css("aside"))
  expect not tab.bounding_box(css("hgroup")).overlaps(tab.bounding_box(css(".toolbar")))
}

test "her feet are drawn on her perch, 6.3 m out along a blade that's tipped up by 15.5°" {
  tab = open_tab("/")
  for foot in [".far .foot", ".wyvern > .foot"] {
    expect (first_point(tab, foot, "transform") - hub(tab)).distance_to(xy(-6.07, -1.68)) < 0.5
  }
}

const screens = [(320, 568), (390, 844), (568, 320), (1280, 400), (1280, 800)]

fn covers_a_cottage(tab: BrowserTab, box: BoundingBox) -> Bool {
  tab.bounding_boxes(css(".walls, .roof")).any(cottage => cottage.overlaps(box))
}

test "no message covers a cottage, and a toast covers none of the four buttons" {
  set_time_limit(120s)
  tab = start_watch()
  wait(24s)
  for _ in 0..3 { tab.press("t") }
  expect becomes_true(2s, () => tab.is_visible("12 m/s is coming"))
  for key in ["m", "g", "f"] { tab.press(key) }
  for (width, height) in screens {
    tab.resize(width, height)
    messages = tab.bounding_boxes(css(".toast, .notices p, .stage footer p"))
    expect messages.size == 5 and not messages.any(message => covers_a_cottage(tab, message))
    expect not tab.bounding_box(css(".toast")).overlaps(tab.bounding_box(css(".buttons")))
  }
}

test "her longest caption and the note on her forecast both fit below the village" {
  set_time_limit(120s)

  // In this wind she gives up a hang at 29 seconds.
  tab = open_page()
  tab.type("Wind", "21")
  wait(28s)
  expect becomes_true(3s, () => tab.has_text(css(".caption"), "Nothing in reach"))
  tab.press("m")
  for (width, height) in screens {
    tab.resize(width, height)
    scene = tab.bounding_box(css(".scene"))
    for line in tab.bounding_boxes(css(".stage footer p")) {
      expect line.y + line.height <= scene.y + scene.height and not covers_a_cottage(tab, line)
    }
  }
}
