// Where things are on the page, in windows of many sizes. A test can't set the size of the text,
// but the page is laid out in rem, so larger text is the same as a window that's smaller in
// proportion.
import json
import random
import test_tabs { BoundingBox, BrowserTab, becomes_true, css, wait }
import ./helpers { notices, open_page, open_with, says, start_watch }
import ./rules/sights { Sight }

with test_tabs

data Window {
  width: Int,
  height: Int,
  // Scrolling needs a fresh page for each window, which is slow, so it's only tried in these.
  is_scrolled: Bool = false,
  // Here the scoreboard takes over a fifth of the scene, and a button may need scrolling to.
  is_cramped: Bool = false,
}

const windows: List<Window> = [
  // Upright phones.
  Window { width: 280, height: 653, is_scrolled: true },
  Window { width: 320, height: 568, is_scrolled: true },
  Window { width: 320, height: 700 },
  Window { width: 390, height: 664 },
  Window { width: 390, height: 700 },
  Window { width: 390, height: 800, is_scrolled: true },
  Window { width: 390, height: 844, is_scrolled: true },

  // Two of those with larger text: 390 by 844 at 24 pixels, and 320 by 568 at 20.
  Window { width: 260, height: 562 },
  Window { width: 256, height: 454, is_cramped: true },

  // Phones on their sides.
  Window { width: 568, height: 320, is_scrolled: true },
  Window { width: 844, height: 390, is_scrolled: true },

  // Laptops and desktops.
  Window { width: 900, height: 600 },
  Window { width: 1280, height: 400, is_scrolled: true, is_cramped: true },
  Window { width: 1280, height: 800, is_scrolled: true },
  Window { width: 1366, height: 650, is_scrolled: true },
  Window { width: 1920, height: 1000 },

  // The one of 1366 by 650, with the browser zoomed to 200, 300 and 400%.
  Window { width: 683, height: 325, is_scrolled: true },
  Window { width: 455, height: 217, is_scrolled: true, is_cramped: true },
  Window { width: 341, height: 162, is_scrolled: true, is_cramped: true },

  // Either side of three widths at which the tools are arranged differently.
  Window { width: 823, height: 390 },
  Window { width: 824, height: 390 },
  Window { width: 1256, height: 800 },
  Window { width: 1257, height: 800 },
  Window { width: 1511, height: 800 },
  Window { width: 1512, height: 800 },
]

// Only from 240 by 208 up is everything meant to fit.
const supported_windows = windows.filter(window => window.width >= 240 and window.height >= 208)
const scrolled_windows = windows.filter(window => window.is_scrolled)

fn right(box: BoundingBox) -> F64 { box.x + box.width }
fn bottom(box: BoundingBox) -> F64 { box.y + box.height }

fn is_inside(box: BoundingBox, frame: BoundingBox, leeway: F64 = 0.0) -> Bool {
  frame.x <= box.x
    and right(box) <= right(frame) + leeway
    and frame.y <= box.y
    and bottom(box) <= bottom(frame) + leeway
}

fn tools(tab: BrowserTab) -> List<BoundingBox> { tab.bounding_boxes(css(".toolbar button")) }

// All five are in the scene, and cover neither each other nor the title or the scoreboard.
fn expect_tools_to_keep_clear(tab: BrowserTab, scene: BoundingBox, heading: BoundingBox) {
  boxes = tools(tab)
  expect boxes.size == 5 and not tab.bounding_box(css(".toolbar")).overlaps(heading)
  for tool in boxes {
    expect is_inside(tool, scene) and tool.width >= 24.0 and tool.height >= 24.0
    expect boxes.count(other => other.overlaps(tool)) == 1 and not tool.overlaps(heading)
  }
}

fn expect_all_to_fit(tab: BrowserTab, width: Int, height: Int) {
  tab.resize(width, height)
  for part in ["html", "aside", ".scoreboard", "hgroup:not(.sr-only)", "dialog"] {
    if tab.count(css(part)) > 0 { expect not tab.overflows_horizontally(css(part)) }
  }

  for box in tab.bounding_boxes(css("button, .cost, dialog, .notices p")) {
    expect box.x >= 0.0 and right(box) <= F64(width)
  }

  if tab.count(css("dialog")) > 0 {
    card = tab.bounding_box(css("dialog"))
    expect card.y >= 0.0 and bottom(card) <= F64(height)
  }

  scene = tab.bounding_box(css(".scene"))
  [heading] = tab.bounding_boxes(css(".scoreboard, hgroup:not(.sr-only)"))
    else panic("there should be a title or a scoreboard, and not both")
  expect is_inside(heading, scene)
  expect_tools_to_keep_clear(tab, scene, heading)

  if tab.count(css(".scoreboard")) > 0 {
    figures = tab.bounding_boxes(css(".scoreboard dt, .scoreboard dd"))
    expect figures.size == 6 and figures.all(figure => is_inside(figure, heading, leeway: 0.1))
  }
}

test "in each window everything fits, and the tools keep clear of her as she first sleeps" {
  set_time_limit(120s)
  tab = if each(true, false) { start_watch() } else { open_page() }
  for window in supported_windows {
    expect_all_to_fit(tab, window.width, window.height)
    her = tab.bounding_box(css(".wyvern"))
    expect not tools(tab).any(tool => tool.overlaps(her))
  }
}

// Each run needs a real browser, so the windows are drawn from one seed. They're closer together
// where there's less room.
test "in any window from 240 by 208 up, everything fits" {
  set_time_limit(300s)
  stage = each("free play", "a watch", "dawn")
  tab = if stage == "free play" { open_page() } else { start_watch() }
  if stage != "free play" {
    for key in ["f", "f", "f"] { tab.press(key) }
  }

  if stage == "dawn" { wait(121s) }
  expect tab.count(css("dialog")) == if stage == "dawn" { 1 } else { 0 }
  var rng = random.new(1), width = 240
  while width < 1600 {
    for height in [208, 208 + rng.below(700)] { expect_all_to_fit(tab, width, height) }
    width += 1 + rng.below(width / 12)
  }
}

test "in a watch, the scoreboard keeps to the top of the scene, and all four buttons show" {
  set_time_limit(120s)
  tab = start_watch()
  for window in supported_windows.filter(window => not window.is_cramped) {
    tab.resize(window.width, window.height)
    (board, scene) = (tab.bounding_box(css(".scoreboard")), tab.bounding_box(css(".scene")))
    expect bottom(board) < 0.2 * scene.height
    expect bottom(tab.bounding_box("Tug her tail")) <= F64(window.height)
  }
}

const tool_labels = ["Read her mind", "Slow motion", "Pause", "Start over", "Go back 5 seconds"]

// Each tool that isn't in the first row, and the one above it that ends at the same right edge.
fn second_row(tab: BrowserTab) -> List<Text> {
  boxes = tools(tab)
  var row = List<Text>()
  for i, tool in boxes {
    if tool.y == boxes[0].y { continue }
    above = boxes.find_where(box => bottom(box) <= tool.y and right(box).is_near(right(tool), 0.1))
      else panic("{tool_labels[i]} is under no other tool")
    row.push("{tool_labels[i]} under {tool_labels[above]}")
  }

  row
}

test "the tools have their names, and take one row or two, as the window has room" {
  set_time_limit(120s)
  tab = open_page()
  for i, label in tool_labels {
    expect tab.name_of(css(".toolbar > :nth-child({i + 1})")) == label
  }

  for (width, height, has_names, under) in [
    (1920, 1000, true, ""),
    (1280, 800, true, "Go back 5 seconds under Start over"),
    (844, 390, false, ""),
    (390, 844, false, "Go back 5 seconds under Pause"),
    (280, 653, false, "Start over under Slow motion, Go back 5 seconds under Pause"),
  ] {
    tab.resize(width, height)
    expect second_row(tab).join(", ") == under
    expect tab.texts(css(".toolbar span")).size == if has_names { 5 } else { 0 }
  }
}

test "Pause's tooltip doesn't keep the pointer from Go back, which is under it" {
  set_time_limit(120s)
  tab = open_page()
  tab.resize(320, 568)
  tab.hover("Pause")
  wait(500ms)
  expect tab.bounding_box(css("[role=tooltip]")).overlaps(tab.bounding_box("Go back 5 seconds"))

  // This is in the gap between the two.
  tab.point_at(css(".stage"), 253.0, 47.0)
  tab.click("Go back 5 seconds")
  expect tab.is_focused("Go back 5 seconds")
}

fn covers_a_cottage(tab: BrowserTab, box: BoundingBox) -> Bool {
  tab.bounding_boxes(css(".walls, .roof")).any(cottage => cottage.overlaps(box))
}

test "no message covers a cottage, and a toast covers none of the four buttons" {
  set_time_limit(120s)
  tab = start_watch()
  wait(24s)
  for _ in 0..3 { tab.press("t") }
  expect becomes_true(2s, () => notices(tab).has("12 m/s is coming"))
  for key in ["m", "g", "f"] { tab.press(key) }
  for window in supported_windows {
    tab.resize(window.width, window.height)
    messages = tab.bounding_boxes(css(".toast, .notices p, .stage footer p"))
    expect messages.size == 5 and not messages.any(message => covers_a_cottage(tab, message))
    expect not tab.bounding_box(css(".toast")).overlaps(tab.bounding_box(css(".buttons")))
  }
}

test "a watch's aim and a refusal can both be read, and neither covers a cottage" {
  set_time_limit(120s)
  tab = start_watch()
  for _ in 0..3 { tab.press("f") }
  expect notices(tab) == ["Keep the village lit until dawn", "Not enough strength"]
  for window in supported_windows {
    tab.resize(window.width, window.height)
    (aim, refusal) = (tab.bounding_box(css(".aim")), tab.bounding_box(css(".refusal")))
    scene = tab.bounding_box(css(".scene"))
    expect not aim.overlaps(refusal)
    for notice in [aim, refusal] {
      expect notice.x >= 0.0 and right(notice) <= scene.width
      expect notice.overlaps(scene) and not covers_a_cottage(tab, notice)
    }
  }
}

test "her longest caption and the note on her forecast both fit below the village" {
  set_time_limit(120s)

  // In this wind she gives up a hang at 29 seconds.
  tab = open_page()
  tab.type("Wind", "21")
  wait(28s)
  expect becomes_true(3s, () => says(tab, "Nothing in reach will stay level. She lets go."))
  tab.press("m")
  for window in supported_windows {
    tab.resize(window.width, window.height)
    scene = tab.bounding_box(css(".scene"))
    for line in tab.bounding_boxes(css(".stage footer p")) {
      expect bottom(line) <= bottom(scene) and not covers_a_cottage(tab, line)
    }
  }
}

fn is_in_panel(tab: BrowserTab, target: Str) -> Bool {
  (box, panel) = (tab.bounding_box(target), tab.bounding_box(css("aside")))
  panel.y <= box.y and bottom(box) <= bottom(panel)
}

// The second turn of the wheel finds the panel at its end already.
fn scroll_past_the_end(tab: BrowserTab) {
  for _ in 0..2 { tab.scroll_by(css("aside"), 0.0, 2000.0) }
}

test "in a watch with two ticks, scrolling past the panel's end moves nothing else" {
  set_time_limit(120s)
  Window { width, height, .. } = each(scrolled_windows)
  tab = open_with("", `["shaken_loose", "village_lit"]`)
  tab.resize(width, height)
  tab.press("n")
  before = tab.bounding_boxes(css(".scene, .scoreboard"))
  scroll_past_the_end(tab)
  expect tab.bounding_boxes(css(".scene, .scoreboard")) == before
  expect is_in_panel(tab, css("summary", text: "Get her to sleep in a gale"))
  expect bottom(tab.bounding_box(css("aside"))).is_near(F64(height), 0.5)
}

test "with all eight ticked, the keys reach the panel's last line and leave the scene alone" {
  set_time_limit(120s)

  // A browser scrolls by whole pixels, and in a cramped window that hides a fraction of one.
  Window { width, height, .. } = each(scrolled_windows.filter(window => not window.is_cramped))
  tab = open_with("", json.encode(Sight.all))
  tab.resize(width, height)
  before = tab.bounding_box(css(".scene"))
  last = css("details:last-of-type summary")

  // That's five tools, the watch, the slider, four buttons and the eight things to try.
  for _ in 0..19 { tab.press("tab") }
  expect tab.is_focused(last) and is_in_panel(tab, last)
  tab.press("enter")
  expect tab.is_visible(Sight.gale_nap.tip)
  for _ in 0..2 { tab.press("end") }
  expect is_in_panel(tab, css(".ending")) and tab.bounding_box(css(".scene")) == before
  for i, sight in Sight.all {
    expect tab.name_of(css("details:nth-of-type({i + 1}) summary")) == "{sight.title} (done)"
  }
}

const scrolling_keys = ["tab", "end", "home", "pagedown", "pageup", "down", "up"]

// The scene and the panel fill the window between them, and the panel ends at its last line.
fn expect_all_in_place(tab: BrowserTab, width: Int, height: Int, is_watch: Bool) {
  (scene, panel) = (tab.bounding_box(css(".scene")), tab.bounding_box(css("aside")))
  expect scene.x == 0.0 and scene.y == 0.0 and bottom(scene) <= F64(height)
  expect not scene.overlaps(panel) and right(panel).is_near(F64(width), 0.5)
  expect bottom(panel).is_near(F64(height), 0.5)
  if is_watch {
    board = tab.bounding_box(css(".scoreboard"))
    expect board.y >= 0.0 and bottom(board) <= bottom(scene)
  }

  is_scrolled = tab.bounding_box(css(".start-watch")).y < panel.y
  blank = bottom(panel) - bottom(tab.bounding_box(css("aside > :last-child")))
  expect not is_scrolled or blank < 5.0
}

// Each run needs a real browser, so the cases are drawn from a few seeds.
test "whatever is ticked and however the page is scrolled, only the panel moves" {
  set_time_limit(120s)
  (screen, is_watch) = (each(0..scrolled_windows.size), each(false, true))
  var rng = random.new(u64(if is_watch { 100 + screen } else { screen })), ticked = List<Sight>()
  for sight in Sight.all {
    if rng.below(2) == 0 { ticked.push(sight) }
  }

  Window { width, height, .. } = scrolled_windows[screen]
  tab = open_with("", json.encode(ticked))
  tab.resize(width, height)
  if is_watch { tab.press("n") }
  for _ in 0..8 {
    match rng.below(5) {
      0 => tab.scroll_by(css("aside"), 0.0, F64(rng.below(2000) - 500))
      1 => tab.scroll_by(css(".scene"), 0.0, F64(rng.below(2000) - 500))
      2 => {
        start = 0.5 * tab.bounding_box(css("aside")).height
        tab.finger_down(css("aside"), 5.0, start)
        tab.finger_move(css("aside"), 5.0, start * F64(rng.below(20)) / 10.0)
        tab.finger_up()
      }
      3 => tab.press(scrolling_keys[rng.below(scrolling_keys.size)])
      else => tab.press_in(css("details:nth-of-type({rng.below(8) + 1}) summary"), "enter")
    }

    expect_all_in_place(tab, width, height, is_watch)
  }

  scroll_past_the_end(tab)
  expect_all_in_place(tab, width, height, is_watch)
  expect is_in_panel(tab, css("aside > :last-child > :last-child"))
}
