import json
import random
import test_tabs { BoundingBox, BrowserTab, becomes_true, css, open_tab, wait }
import ./helpers { first_point, hub, notices, open_page, open_with, says, start_watch }
import ./rules/sights { Sight }
import ./rules/vector { xy }

with test_tabs

test "the page opens on a turbine with three blades, whose tower sways by itself" {
  tab = open_tab("/")
  expect tab.count(css(".blade")) == 3
  before = tab.attribute(css(".hub"), "transform")
  wait(1s)
  expect tab.attribute(css(".hub"), "transform") != before
}

test "she snores until a gust tips her perch" {
  tab = open_tab("/")
  tab.set_frame_rate(10)
  expect tab.count(css(".wyvern .foot")) == 2 and tab.count(css(".snore")) == 3
  expect becomes_true(20s, () => tab.count(css(".snore")) == 0)
}

test "the page survives whatever is clicked" {
  set_time_limit(120s)
  open_tab("/").run_random_steps(40)
}

test "on a phone nothing runs off the side, and the tools keep clear of the title" {
  tab = open_tab("/")
  tab.resize(each(320, 390), 700)
  expect not tab.overflows_horizontally(css("html"))
    and not tab.overflows_horizontally(css("aside"))
  expect not tab.bounding_box(css("hgroup")).overlaps(tab.bounding_box(css(".toolbar")))
}

test "her feet are drawn on her perch, 6.3 m out along a blade that's tipped up by 15.5°" {
  tab = open_tab("/")
  for foot in [".far .foot", ".wyvern > .foot"] {
    expect (first_point(tab, foot, "transform") - hub(tab)).distance_to(xy(-6.07, -1.68)) < 0.5
  }
}

const screens = [(320, 568), (390, 844), (568, 320), (1280, 400), (1280, 800)]

// The last six are on either side of each width at which the tools are laid out differently.
const tool_screens = [
  (320, 568), (844, 390), (1280, 800), (390, 664), (823, 390), (824, 390), (1256, 800),
  (1257, 800), (1511, 800), (1512, 800),
]

test "all five tools show, and cover neither each other, the title, the scoreboard nor her" {
  set_time_limit(120s)
  tab = open_page()
  for heading in ["hgroup", ".scoreboard"] {
    for (width, height) in tool_screens {
      tab.resize(width, height)
      (tools, scene) = (tab.bounding_boxes(css(".toolbar button")), tab.bounding_box(css(".scene")))
      expect tools.size == 5 and tab.name_of(css(".toolbar > :last-child")) == "Go back 5 seconds"
      for tool in tools {
        expect tool.x >= 0.0 and tool.x + tool.width <= scene.width
        expect tool.y >= 0.0 and bottom(tool) <= bottom(scene)
        expect tools.count(other => other.overlaps(tool)) == 1
        expect not tab.bounding_boxes(css("{heading}, .wyvern")).any(box => box.overlaps(tool))
      }
    }

    tab.press("n")
  }
}

test "Pause's tooltip doesn't keep the pointer from Go back, which is under it" {
  set_time_limit(120s)
  tab = open_page()
  tab.resize(320, 568)
  tab.hover("Pause")
  wait(500ms)
  expect tab.bounding_box(css("[role=tooltip]")).overlaps(tab.bounding_box("Go back 5 seconds"))

  // This is in the gap between the two.
  tab.point_at(css(".stage"), 253.0, 47.0)
  tab.click("Go back 5 seconds")
  expect tab.is_focused("Go back 5 seconds")
}

fn covers_a_cottage(tab: BrowserTab, box: BoundingBox) -> Bool {
  tab.bounding_boxes(css(".walls, .roof")).any(cottage => cottage.overlaps(box))
}

test "no message covers a cottage, and a toast covers none of the four buttons" {
  set_time_limit(120s)
  tab = start_watch()
  wait(24s)
  for _ in 0..3 { tab.press("t") }
  expect becomes_true(2s, () => notices(tab).has("12 m/s is coming"))
  for key in ["m", "g", "f"] { tab.press(key) }
  for (width, height) in screens {
    tab.resize(width, height)
    messages = tab.bounding_boxes(css(".toast, .notices p, .stage footer p"))
    expect messages.size == 5 and not messages.any(message => covers_a_cottage(tab, message))
    expect not tab.bounding_box(css(".toast")).overlaps(tab.bounding_box(css(".buttons")))
  }
}

test "a watch's aim and a refusal can both be read, and neither covers a cottage" {
  set_time_limit(120s)
  tab = start_watch()
  for _ in 0..3 { tab.press("f") }
  expect notices(tab) == ["Keep the village lit until dawn", "Not enough strength"]
  for (width, height) in screens[..] + short_screens {
    tab.resize(width, height)
    (aim, refusal) = (tab.bounding_box(css(".aim")), tab.bounding_box(css(".refusal")))
    scene = tab.bounding_box(css(".scene"))
    expect not aim.overlaps(refusal)
    for notice in [aim, refusal] {
      expect notice.x >= 0.0 and notice.x + notice.width <= scene.width
      expect notice.overlaps(scene) and not covers_a_cottage(tab, notice)
    }
  }
}

test "her longest caption and the note on her forecast both fit below the village" {
  set_time_limit(120s)

  // In this wind she gives up a hang at 29 seconds.
  tab = open_page()
  tab.type("Wind", "21")
  wait(28s)
  expect becomes_true(3s, () => says(tab, "Nothing in reach will stay level. She lets go."))
  tab.press("m")
  for (width, height) in screens {
    tab.resize(width, height)
    scene = tab.bounding_box(css(".scene"))
    for line in tab.bounding_boxes(css(".stage footer p")) {
      expect line.y + line.height <= scene.y + scene.height and not covers_a_cottage(tab, line)
    }
  }
}

// The panel is longer than its room on each of these.
const short_screens = [(320, 568), (390, 800), (844, 390), (1366, 650)]

fn bottom(box: BoundingBox) -> F64 { box.y + box.height }

fn is_in_panel(tab: BrowserTab, target: Str) -> Bool {
  (box, panel) = (tab.bounding_box(target), tab.bounding_box(css("aside")))
  panel.y <= box.y and bottom(box) <= bottom(panel)
}

// The second turn of the wheel finds the panel at its end already.
fn scroll_past_the_end(tab: BrowserTab) {
  for _ in 0..2 { tab.scroll_by(css("aside"), 0.0, 2000.0) }
}

test "in a watch with two ticks, scrolling past the panel's end moves nothing else" {
  set_time_limit(120s)
  (width, height) = each(short_screens)
  tab = open_with("", `["shaken_loose", "village_lit"]`)
  tab.resize(width, height)
  tab.press("n")
  before = tab.bounding_boxes(css(".scene, .scoreboard"))
  scroll_past_the_end(tab)
  expect tab.bounding_boxes(css(".scene, .scoreboard")) == before
  expect is_in_panel(tab, css("summary", text: "Get her to sleep in a gale"))
  expect bottom(tab.bounding_box(css("aside"))).is_near(F64(height), 0.5)
}

test "with all eight ticked, the keys reach the panel's last line and leave the scene alone" {
  set_time_limit(120s)
  (width, height) = each(short_screens)
  tab = open_with("", json.encode(Sight.all))
  tab.resize(width, height)
  before = tab.bounding_box(css(".scene"))
  last = css("details:last-of-type summary")

  // That's five tools, the watch, the slider, four buttons and the eight things to try.
  for _ in 0..19 { tab.press("tab") }
  expect tab.is_focused(last) and is_in_panel(tab, last)
  tab.press("enter")
  expect tab.is_visible(Sight.gale_nap.tip)
  for _ in 0..2 { tab.press("end") }
  expect is_in_panel(tab, css(".ending")) and tab.bounding_box(css(".scene")) == before
  for i, sight in Sight.all {
    expect tab.name_of(css("details:nth-of-type({i + 1}) summary")) == "{sight.title} (done)"
  }
}

// A window of 1366 by 650, with the browser zoomed to 200, 300 and 400%.
const zoomed_screens = [(683, 325), (455, 217), (341, 162)]
const all_screens: List<(Int, Int)> = screens[..] + short_screens + zoomed_screens
const scrolling_keys = ["tab", "end", "home", "pagedown", "pageup", "down", "up"]

// The scene and the panel fill the window between them, and the panel ends at its last line.
fn expect_all_in_place(tab: BrowserTab, width: Int, height: Int, is_watch: Bool) {
  (scene, panel) = (tab.bounding_box(css(".scene")), tab.bounding_box(css("aside")))
  expect scene.x == 0.0 and scene.y == 0.0 and bottom(scene) <= F64(height)
  expect not scene.overlaps(panel) and (panel.x + panel.width).is_near(F64(width), 0.5)
  expect bottom(panel).is_near(F64(height), 0.5)
  if is_watch {
    board = tab.bounding_box(css(".scoreboard"))
    expect board.y >= 0.0 and bottom(board) <= bottom(scene)
  }

  is_scrolled = tab.bounding_box(css(".start-watch")).y < panel.y
  blank = bottom(panel) - bottom(tab.bounding_box(css("aside > :last-child")))
  expect not is_scrolled or blank < 5.0
}

// Each run needs a real browser, so the cases are drawn from a few seeds.
test "whatever is ticked and however the page is scrolled, only the panel moves" {
  set_time_limit(120s)
  (screen, is_watch) = (each(0..all_screens.size), each(false, true))
  var rng = random.new(u64(if is_watch { 100 + screen } else { screen })), ticked = List<Sight>()
  for sight in Sight.all {
    if rng.below(2) == 0 { ticked.push(sight) }
  }

  (width, height) = all_screens[screen]
  tab = open_with("", json.encode(ticked))
  tab.resize(width, height)
  if is_watch { tab.press("n") }
  for _ in 0..8 {
    match rng.below(5) {
      0 => tab.scroll_by(css("aside"), 0.0, F64(rng.below(2000) - 500))
      1 => tab.scroll_by(css(".scene"), 0.0, F64(rng.below(2000) - 500))
      2 => {
        start = 0.5 * tab.bounding_box(css("aside")).height
        tab.finger_down(css("aside"), 5.0, start)
        tab.finger_move(css("aside"), 5.0, start * F64(rng.below(20)) / 10.0)
        tab.finger_up()
      }
      3 => tab.press(scrolling_keys[rng.below(scrolling_keys.size)])
      else => tab.press_in(css("details:nth-of-type({rng.below(8) + 1}) summary"), "enter")
    }

    expect_all_in_place(tab, width, height, is_watch)
  }

  scroll_past_the_end(tab)
  expect_all_in_place(tab, width, height, is_watch)
  expect is_in_panel(tab, css("aside > :last-child > :last-child"))
}
