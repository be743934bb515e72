import random
import test_tabs { BoundingBox, BrowserTab, becomes_true, css, wait }
import ../helpers { blade_tip, first_point, hub, is_aboard, open_page, point_at, says, trunk }
import ../rules/vector { xy }

with test_tabs

test "her mind shows a forecast for each of the eleven perches in her reach" {
  tab = open_page()
  expect tab.count(css(".forecast")) == 0
  tab.click("Read her mind")
  expect tab.count(css(".forecast")) == 11

  // The fourth is the one that she's asleep on, which won't move.
  expect tab.texts(css(".forecast text"))[3] == "12+"
  expect tab.texts(css(".forecast.best text")).all(text => text == "12+")

  // The last is 2.9 m out along the third blade, which is 75.5° below the horizontal.
  last = first_point(tab, ".forecast:not(:has(+ .forecast))", "transform")
  expect (last - hub(tab)).distance_to(xy(0.73, 2.81)) < 0.1
  tab.press("m")
  expect tab.count(css(".forecast")) == 0
}

test "while a blade is held still, she expects the level one to stay so, and no other" {
  tab = open_page()
  tab.click("Read her mind")
  point_at(tab, blade_tip(tab))
  tab.pointer_down()
  wait(1s)
  expect tab.texts(css(".forecast.best text")) == List.filled(7, "12+")
  expect tab.texts(css(".forecast.hopeless text")) == List.filled(4, "0")
}

test "she lands on the perch that's ringed" {
  set_time_limit(120s)
  tab = open_page()
  expect tab.count(css(".goal")) == 0
  for _ in 0..3 { tab.click("Tug her tail") }
  expect becomes_true(20s, () => says(tab, "She's picked a perch, and swoops in."))
  wait(1900ms)
  expect first_point(tab, ".goal", "transform").distance_to(trunk(tab)) < 2.8
  expect becomes_true(300ms, () => is_aboard(tab))
}

fn middle(box: BoundingBox) -> Vector { xy(box.x + box.width / 2.0, box.y + box.height / 2.0) }

fn is_clear_of_discs(tab: BrowserTab, foot: Str) -> Bool {
  claws = tab.bounding_box(css(foot))
  tab.bounding_boxes(css(".forecast circle"))
    .all(disc => middle(disc).distance_to(middle(claws)) > (disc.width + claws.height) / 2.0)
}

test "the discs keep clear of a foot that's gripping, and both feet are drawn in front of them" {
  (far, near) = (".far .foot", ".wyvern > .foot")
  tab = open_page()
  tab.press("m")
  expect is_clear_of_discs(tab, far) and is_clear_of_discs(tab, near)

  // She hangs by her near foot, and the other swings.
  tab.type("Wind", "12")
  wait(5s)
  expect tab.has_text(css(".grip"), "Gripping with one foot") and is_clear_of_discs(tab, near)
  expect tab.count(css(".feet-in-front ~ .forecast")) == 0
  for (foot, copied) in [(far, ".feet-in-front .far"), (near, ".feet-in-front .near")] {
    expect first_point(tab, copied, "transform") == first_point(tab, foot, "transform")
  }
}

// The discs are found by their perches, and the ring is on one of those.
fn ringed_disc(tab: BrowserTab) -> Text {
  place = tab.attribute(css(".goal"), "transform") else panic("no perch is ringed")
  ".forecast[transform^='{place} ']"
}

fn ringed_figure(tab: BrowserTab) -> Text { tab.texts(css("{ringed_disc(tab)} text")).join(",") }
fn is_ringed_lit(tab: BrowserTab) -> Bool { tab.count(css("{ringed_disc(tab)}.best")) == 1 }

fn best_unlit_figure(tab: BrowserTab) -> F64? {
  tab.texts(css(".forecast:not(.best) text")).filter_map(text => text.to_float()).max()
}

test "all through a landing, the discs are those that she picked from, however you come to see it" {
  set_time_limit(120s)
  way = each("from the start", "midway", "by going back")
  tab = open_page()
  if way != "midway" { tab.press("m") }
  wait(18s)
  tab.press("f")

  // She picks at 28.24 seconds, and lands at 30.25.
  wait(10250ms)
  if way != "from the start" { wait(1250ms) }
  if way == "midway" { tab.press("m") }
  if way == "by going back" {
    wait(5s)
    tab.press("r")
  }

  for _ in 0..if way == "from the start" { 40 } else { 15 } {
    expect ringed_figure(tab) == "12+" and is_ringed_lit(tab)
    expect tab.count(css(".forecast.best")) == 1 and best_unlit_figure(tab) == 6.4
    wait(50ms)
  }

  // The first frame with no ring already has her forecasts from the perch.
  expect tab.count(css(".goal")) == 0 and is_aboard(tab)
  expect tab.count(css(".forecast")) == 11 and best_unlit_figure(tab) == 6.8
}

test "as she clambers, the ringed perch is lit, and its figure changes only at each stride" {
  set_time_limit(120s)
  tab = open_page()
  tab.press("m")
  wait(1s)
  tab.press("f")
  wait(950ms)

  // She picks at 1.93, 2.53 and 3.13 seconds, and is torn off at 3.55.
  for (figure, frames) in [("5.2", 12), ("4.9", 12), ("12+", 8)] {
    for _ in 0..frames {
      expect ringed_figure(tab) == figure and is_ringed_lit(tab)
      wait(50ms)
    }
  }

  wait(50ms)
  expect tab.count(css(".goal")) == 0
}

// Each run takes a while, so the cases are drawn from a few seeds.
test "whatever is pressed, a ringed perch is lit as the best in every frame" {
  set_time_limit(120s)
  var rng = random.new(u64(each(0..4))), is_shown = true, frames_checked = 0
  keys = ["f", "b", "g", "t", "r", "m", "m", "p", "s"]
  tab = open_page()
  for key in ["m", "f"] { tab.press(key) }
  for _ in 0..800 {
    if rng.below(200) == 0 { tab.type("Wind", "{rng.below(15)}") }
    if rng.below(30) == 0 {
      key = keys[rng.below(keys.size)]
      tab.press(key)
      if key == "m" { is_shown = not is_shown }
    } else {
      wait(50ms)
    }

    if is_shown and tab.count(css(".goal")) == 1 {
      expect is_ringed_lit(tab)
      frames_checked += 1
    }
  }

  expect frames_checked > 0
}

test "she and the turbine move just the same whether or not her mind is read" {
  set_time_limit(120s)
  var places = List<(Vector, Vector)>()
  for is_shown in [false, true] {
    tab = open_page()
    if is_shown { tab.press("m") }
    wait(1s)
    tab.press("f")
    wait(15s)
    places.push((trunk(tab), blade_tip(tab)))
    tab.close()
  }

  expect places[0] == places[1]
}
