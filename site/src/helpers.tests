// Ways for page tests to open the page and read it back. Places are in the world's meters.
import test_tabs { BrowserTab, css, open_blank_tab, open_tab, wait }
import ./rules/vector { Vector, xy }

pub const scene = ".scene"

// Twenty frames a second keep the long tests quick, and the world moves just the same.
pub fn open_page() -> BrowserTab {
  tab = open_tab("/")
  tab.set_frame_rate(20)
  tab
}

// Opens the page in a browser that has kept this JSON from an earlier visit.
pub fn open_with(best: Str, seen: Str) -> BrowserTab {
  tab = open_blank_tab()
  tab.store(:local, "wyvern-best", best)
  tab.store(:local, "wyvern-seen", seen)
  tab.visit("/")
  tab.set_frame_rate(10)
  tab
}

// The first two numbers in an attribute, such as a path's start or a transform's translation.
pub fn first_point(tab: BrowserTab, selector: Str, attribute: Str) -> Vector {
  text = tab.attribute(css(selector), attribute) else panic("{selector} has no {attribute}")
  var spaced = ""
  for c in text.chars {
    spaced.push_char(if c.is_digit() or c is '.' | '-' { c } else { ' ' })
  }

  numbers = spaced.words().list().filter_map(word => word.to_float())
  xy(numbers[0], numbers[1])
}

pub fn hub(tab: BrowserTab) -> Vector { first_point(tab, ".hub", "transform") }
pub fn trunk(tab: BrowserTab) -> Vector { first_point(tab, ".trunk", "transform") }
pub fn tail_tip(tab: BrowserTab) -> Vector { first_point(tab, ".spade", "transform") }

// Where the paint starts on the blade that at first points up and to the right.
pub fn blade_tip(tab: BrowserTab) -> Vector {
  first_point(tab, ".blade + .blade:has(+ .blade) .tip", "d")
}

pub fn is_snoring(tab: BrowserTab) -> Bool { tab.count(css(".snore")) > 0 }
pub fn is_holding(tab: BrowserTab) -> Bool { tab.count(css(".holding")) > 0 }

pub fn point_at(tab: BrowserTab, point: Vector) { tab.point_at(css(scene), point.x, point.y) }

// Ten frames a second are the fewest at which the world keeps up with the clock.
pub fn start_watch() -> BrowserTab {
  tab = open_tab("/")
  tab.set_frame_rate(10)
  wait(100ms)
  tab.press("n")
  tab
}

// A figure on the scoreboard, which has a "time", a "score" and a "strength".
pub fn figure(tab: BrowserTab, name: Str) -> Text { tab.texts(css(".{name} dd")).join(",") }

pub fn best_shown(tab: BrowserTab) -> Text { tab.texts(css(".best-score")).join(",") }

pub fn says(tab: BrowserTab, caption: Str) -> Bool { tab.texts(css(".caption")) == [caption] }
pub fn ticks(tab: BrowserTab) -> List<Text> { tab.texts(css(".seen summary")) }
pub fn is_ticked(tab: BrowserTab, title: Str) -> Bool { ticks(tab).has("{title} (done)") }
pub fn is_aboard(tab: BrowserTab) -> Bool { tab.has_text(css(".grip"), "Gripping") }

// These have to be where a screen reader is told of them.
pub fn notices(tab: BrowserTab) -> List<Text> { tab.texts(css(".notices[role=status] > p")) }

// Whether a switch, such as Pause, is on. It has to say one or the other.
pub fn is_on(tab: BrowserTab, label: Str) -> Bool {
  state = tab.attribute(label, "aria-pressed")
  expect state == "true" or state == "false"
  state == "true"
}

// The rotor's speed, where backward is negative. The word beside the figure has to agree with it.
pub fn rpm_shown(tab: BrowserTab) -> Int {
  [word, reading] = tab.texts(css(".speed dt, .speed dd")) else panic("there's no speed")
  size = reading.strip_suffix(" rpm")?.parse_digits(10) else panic("{reading} isn't a speed")
  expect if size == 0 { word == "Stalled" } else { word == "Turning" or word == "Reversed" }
  if word == "Reversed" { -size } else { size }
}
