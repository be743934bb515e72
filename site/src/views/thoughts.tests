import test_tabs { BoundingBox, BrowserTab, becomes_true, css, wait }
import ../helpers { blade_tip, first_point, hub, open_page, point_at, trunk }
import ../rules/vector { xy }

with test_tabs

test "her mind shows a forecast for each of the eleven perches in her reach" {
  tab = open_page()
  expect tab.count(css(".forecast")) == 0
  tab.click("Read her mind")
  expect tab.count(css(".forecast")) == 11

  // The fourth is the one that she's asleep on, which won't move.
  expect tab.texts(css(".forecast text"))[3] == "12+"
  expect tab.texts(css(".forecast.best text")).all(text => text == "12+")

  // The last is 2.9 m out along the third blade, which is 75.5° below the horizontal.
  last = first_point(tab, ".forecast:not(:has(+ .forecast))", "transform")
  expect (last - hub(tab)).distance_to(xy(0.73, 2.81)) < 0.1
  tab.press("m")
  expect tab.count(css(".forecast")) == 0
}

test "while a blade is held still, she expects the level one to stay so, and no other" {
  tab = open_page()
  tab.click("Read her mind")
  point_at(tab, blade_tip(tab))
  tab.pointer_down()
  wait(1s)
  expect tab.texts(css(".forecast.best text")) == List.filled(7, "12+")
  expect tab.texts(css(".forecast.hopeless text")) == List.filled(4, "0")
}

test "she lands on the perch that's ringed" {
  set_time_limit(120s)
  tab = open_page()
  expect tab.count(css(".goal")) == 0
  for _ in 0..3 { tab.click("Tug her tail") }
  expect becomes_true(20s, () => tab.has_text(css(".caption"), "swoops in"))
  wait(1900ms)
  expect first_point(tab, ".goal", "transform").distance_to(trunk(tab)) < 2.8
  expect becomes_true(300ms, () => tab.has_text(css(".grip"), "Gripping"))
}

fn middle(box: BoundingBox) -> Vector { xy(box.x + box.width / 2.0, box.y + box.height / 2.0) }

fn is_clear_of_discs(tab: BrowserTab, foot: Str) -> Bool {
  claws = tab.bounding_box(css(foot))
  tab.bounding_boxes(css(".forecast circle"))
    .all(disc => middle(disc).distance_to(middle(claws)) > (disc.width + claws.height) / 2.0)
}

test "the discs keep clear of a foot that's gripping, and both feet are drawn in front of them" {
  (far, near) = (".far .foot", ".wyvern > .foot")
  tab = open_page()
  tab.press("m")
  expect is_clear_of_discs(tab, far) and is_clear_of_discs(tab, near)

  // She hangs by her near foot, and the other swings.
  tab.type("Wind", "12")
  wait(5s)
  expect tab.has_text(css(".grip"), "Gripping with one foot") and is_clear_of_discs(tab, near)
  expect tab.count(css(".feet-in-front ~ .forecast")) == 0
  for (foot, copied) in [(far, ".feet-in-front .far"), (near, ".feet-in-front .near")] {
    expect first_point(tab, copied, "transform") == first_point(tab, foot, "transform")
  }
}
