import test_tabs { BrowserTab, css, wait }
import ../helpers { first_point, start_watch }

with test_tabs

// How strongly the darkness, the stars and the daylight are drawn.
fn sky(tab: BrowserTab) -> List<Text> {
  [".darkness", ".stars", ".daylight"].map(part => tab.attribute(css(part), "opacity") else "")
}

fn moon(tab: BrowserTab) -> Vector { first_point(tab, ".moon", "transform") }

test "over a watch the sky darkens, the moon crosses it and dawn breaks, but not in free play" {
  set_time_limit(120s)
  tab = start_watch()
  expect sky(tab) == ["0", "1", "0"] and moon(tab).x == -16.5
  wait(60s)
  expect sky(tab) == ["1", "1", "0"] and moon(tab).distance_to(xy(0.0, -34.0)) < 0.1
  wait(61s)
  expect sky(tab) == ["0", "0", "1"] and moon(tab).x == 16.5
  tab.click("Free play")
  wait(10s)
  expect sky(tab) == ["0", "1", "0"] and moon(tab) == xy(15.5, -32.5)
}
