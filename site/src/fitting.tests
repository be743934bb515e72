// Small windows and large text. A test can't set the size of the text, but the page is laid out in
// rem, so larger text is the same as a window that's smaller in proportion.
import random
import test_tabs { BoundingBox, BrowserTab, css, wait }
import ./helpers { open_page, start_watch }

with test_tabs

fn is_inside(box: BoundingBox, frame: BoundingBox) -> Bool {
  frame.x <= box.x
    and box.x + box.width <= frame.x + frame.width + 0.1
    and frame.y <= box.y
    and box.y + box.height <= frame.y + frame.height + 0.1
}

fn expect_all_to_fit(tab: BrowserTab, width: Int, height: Int) {
  tab.resize(width, height)
  for part in ["html", "aside", ".scoreboard", "hgroup:not(.sr-only)", "dialog"] {
    if tab.count(css(part)) > 0 { expect not tab.overflows_horizontally(css(part)) }
  }

  for box in tab.bounding_boxes(css("button, .cost, dialog, .notices p")) {
    expect box.x >= 0.0 and box.x + box.width <= F64(width)
  }

  if tab.count(css("dialog")) > 0 {
    card = tab.bounding_box(css("dialog"))
    expect card.y >= 0.0 and card.y + card.height <= F64(height)
  }

  (tools, scene) = (tab.bounding_boxes(css(".toolbar button")), tab.bounding_box(css(".scene")))
  headings = tab.bounding_boxes(css(".scoreboard, hgroup:not(.sr-only)"))
  expect tools.size == 5 and headings.size == 1 and is_inside(headings[0], scene)
  for tool in tools {
    expect is_inside(tool, scene) and tool.width >= 24.0 and tool.height >= 24.0
    expect tools.count(other => other.overlaps(tool)) == 1 and not tool.overlaps(headings[0])
  }

  if tab.count(css(".scoreboard")) > 0 {
    figures = tab.bounding_boxes(css(".scoreboard dt, .scoreboard dd"))
    expect figures.size == 6 and figures.all(figure => is_inside(figure, headings[0]))
  }
}

test "with large text or a narrow window, the scoreboard, the tools and the buttons all fit" {
  set_time_limit(120s)
  (width, height, text) = each((390, 844, 24), (320, 568, 20), (280, 653, 16), (455, 217, 16))
  tab = if each(true, false) { start_watch() } else { open_page() }
  expect_all_to_fit(tab, width * 16 / text, height * 16 / text)
  her = tab.bounding_box(css(".wyvern"))
  expect not tab.bounding_boxes(css(".toolbar button")).any(tool => tool.overlaps(her))
}

// Each run needs a real browser, so the windows are drawn from one seed. They're closer together
// where there's less room.
test "in any window from 240 by 208 up, everything fits" {
  set_time_limit(300s)
  stage = each("free play", "a watch", "dawn")
  tab = if stage == "free play" { open_page() } else { start_watch() }
  if stage != "free play" {
    for key in ["f", "f", "f"] { tab.press(key) }
  }

  if stage == "dawn" { wait(121s) }
  expect tab.count(css("dialog")) == if stage == "dawn" { 1 } else { 0 }
  var rng = random.new(1), width = 240
  while width < 1600 {
    for height in [208, 208 + rng.below(700)] { expect_all_to_fit(tab, width, height) }
    width += 1 + rng.below(width / 12)
  }
}
