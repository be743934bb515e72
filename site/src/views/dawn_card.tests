import test_tabs { BrowserTab, becomes_true, css, role, wait }
import ../helpers { best_shown, figure, is_holding, is_snoring, notices, point_at, start_watch }
import ../rules/vector { xy }

with test_tabs

fn card(tab: BrowserTab) -> List<Text> { tab.texts(css("dialog p")) }

test "a watch with no touch is a dark night, and another in slow motion scores the same" {
  set_time_limit(300s)
  tab = start_watch()
  expect best_shown(tab) == "No best yet"
  wait(119.5s)
  expect card(tab).is_empty() and best_shown(tab) == "No best yet"
  wait(1s)
  expect card(tab) == ["A dark night", "40 points", "New best Best so far: 40"]
  expect figure(tab, "time") == "0:00" and figure(tab, "score") == "40"

  tab.press("n")
  tab.press("s")
  wait(479s)
  expect card(tab).is_empty() and figure(tab, "time") == "0:01"
  wait(2s)
  expect card(tab) == ["A dark night", "40 points", "Best so far: 40"]
}

test "flinging all night sets a best, which dawn, a reload and a worse watch all leave alone" {
  set_time_limit(300s)
  tab = start_watch()
  var paid = 0
  for _ in 0..480 {
    before = figure(tab, "strength")
    tab.press("f")
    if figure(tab, "strength") != before { paid += 1 }
    wait(250ms)
  }

  expect paid == 9 and becomes_true(1s, () => not card(tab).is_empty())
  (result, score) = (card(tab), figure(tab, "score"))
  expect 300 <= (score.to_int() else 0) <= 900
  expect result[1..] == ["{score} points", "New best Best so far: {score}"]
  for key in ["f", "g", "t"] { tab.press(key) }
  wait(10s)
  expect tab.count(css(".cottage.lit")) > 0
    and card(tab) == result
    and figure(tab, "score") == score

  tab.reload()
  expect best_shown(tab) == "Best {score}"
  tab.press("n")
  wait(121s)
  expect card(tab) == ["A dark night", "40 points", "Best so far: {score}"]
}

test "the card is named for a screen reader, takes the focus, and works by keyboard" {
  set_time_limit(300s)
  (keys, is_watching) = each(
    (["tab", "enter"][..], true),
    (["tab", "tab", "enter"][..], false),
    (["escape"][..], false),
  )

  tab = start_watch()
  tab.focus("Fling forward")
  wait(121s)
  expect tab.name_of(css("dialog")) == "Dawn" and tab.is_focused(css("dialog h2"))
  expect tab.attribute(css("dialog"), "aria-describedby") == "dawn-result"

  // These were meant for the button that had the focus.
  for key in ["enter", "space"] { tab.press(key) }
  expect tab.texts(css("#dawn-result p")).size == 3
  for key in keys { tab.press(key) }
  expect card(tab).is_empty() and is_snoring(tab) and best_shown(tab) == "Best 40"
  tab.press("f")
  expect figure(tab, "strength") == if is_watching { "3.0" } else { "" }
}

test "dawn ends a drag, and on a phone the card covers no cottage and no button" {
  set_time_limit(300s)
  tab = start_watch()
  tab.resize(320, 568)
  wait(119s)
  point_at(tab, xy(0.0, -6.0))
  tab.pointer_down()
  wait(2s)
  expect not is_holding(tab)
  tab.pointer_up()
  place = tab.bounding_box(css("dialog"))
  expect place.x >= 0.0 and place.y >= 0.0 and place.x + place.width <= 320.0
  expect not tab.bounding_boxes(css(".walls, .roof, .buttons")).any(box => box.overlaps(place))
  tab.click("Another watch")
  expect figure(tab, "time") == "2:00"
  expect notices(tab) == ["Keep the village lit until dawn"]
}
