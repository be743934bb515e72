import test_tabs { BrowserTab, css, wait }
import ./helpers {
  best_shown, figure, is_ticked, notices, open_page, open_with, start_watch, ticks,
}

with test_tabs

fn reverse_the_rotor(tab: BrowserTab) {
  tab.type("Wind", "0")
  wait(3s)
}

test "an abandoned watch leaves the best alone, and its ticks outlast a reload" {
  set_time_limit(120s)
  tab = open_with(`{"score":40}`, "[]")
  tab.press("n")
  for _ in 0..2 { tab.press("f") }
  wait(16s)
  tab.press("f")
  wait(6s)
  expect (figure(tab, "score").to_int() else 0) > 100
  match each("start over", "again", "reload") {
    "start over" => {
      tab.click("Start over")
      tab.type("Wind", "5")
      for _ in 0..5 { tab.press("f") }
      expect tab.value("Wind") == "5" and notices(tab).is_empty()
    }
    "again" => tab.press("n")
    else => {}
  }

  expect best_shown(tab) == "Best 40"
  tab.reload()
  expect tab.count(css(".scoreboard")) == 0 and tab.is_enabled("Wind")
  expect best_shown(tab) == "Best 40" and is_ticked(tab, "Shake her loose")
}

test "what can't be read is passed over, and doesn't cost the other thing that's kept" {
  junk = each("", "\{", "null", `"x"`, `{"score":1201}`, `{"score":-1}`, `["no_such_sight"]`)
  tab = open_with(junk, `["dangling"]`)
  expect best_shown(tab) == "No best yet" and ticks(tab) == ["Hang her by one foot (done)"]
  tab.close()

  other = open_with(`{"score":1200}`, junk)
  expect best_shown(other) == "Best 1,200" and ticks(other).is_empty()
  reverse_the_rotor(other)
  other.reload()
  expect ticks(other) == ["Let her reverse it (done)"]
}

test "if nothing can be kept the page says so, and remembers until it's reloaded" {
  set_time_limit(120s)
  tab = start_watch()
  tab.set_storage_full(true)
  expect tab.count(css(".unkept")) == 0
  tab.press("f")
  wait(121s)
  expect best_shown(tab) == "Best {figure(tab, "score")}" and not ticks(tab).is_empty()
  expect tab.count(css(".unkept")) == 1
}

test "two tabs that earn ticks at the same time keep both" {
  (first, second) = (open_page(), open_page())
  for _ in 0..3 { first.press("t") }
  reverse_the_rotor(second)
  for tab in [first, second, open_page()] {
    expect is_ticked(tab, "Shake her loose") and is_ticked(tab, "Let her reverse it")
  }
}

test "another tab can raise the best, but can't lower it or take a tick away" {
  tab = open_with(`{"score":40}`, `["dangling"]`)
  tab.store(:local, "wyvern-best", `{"score":500}`)
  expect best_shown(tab) == "Best 500"
  for text in [some(`{"score":7}`), some("junk"), none] {
    for key in ["wyvern-best", "wyvern-seen"] { tab.store(:local, key, text) }
    expect best_shown(tab) == "Best 500" and ticks(tab) == ["Hang her by one foot (done)"]
  }
}

test "a watch doesn't overwrite a better one that its tab never heard of" {
  set_time_limit(120s)
  tab = start_watch()
  tab.store(:local, "wyvern-best", `{"score":500}`, is_heard: false)
  wait(121s)
  expect best_shown(tab) == "Best 500"
  tab.reload()
  expect best_shown(tab) == "Best 500"
}
