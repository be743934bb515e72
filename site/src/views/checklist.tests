import test_tabs { css, wait }
import ../helpers { is_aboard, is_ticked, open_page, rpm_shown, ticks }

with test_tabs

test "a sight is ticked off and announced once, and starting over doesn't forget it" {
  tab = open_page()
  expect tab.texts(css(".tally")) == ["0 of 8"]
  for round in 0..2 {
    tab.type("Wind", "0")
    wait(3s)
    expect ticks(tab) == ["Let her reverse it (done)"]
    expect tab.is_visible("Done: Let her reverse it") == (round == 0)
    tab.click("Start over")
    wait(4s)
    expect tab.texts(css(".tally")) == ["1 of 8"]
  }
}

test "a tip stays hidden until it's asked for" {
  tab = open_page()
  expect not tab.is_visible("Ten cottages need 30 kW.")
  tab.click(css("summary", text: "Light the whole village"))
  expect tab.is_visible("Ten cottages need 30 kW.")
}

test "a rotor that stopped in a calm isn't counted as stalled when the wind is raised" {
  set_time_limit(120s)
  tab = open_page()
  wait(1s)
  tab.press("f")
  wait(11s)
  tab.type("Wind", "0")
  wait(48s)
  expect rpm_shown(tab) == 0 and is_aboard(tab)
  tab.type("Wind", each("12", "4"))
  wait(2s)
  expect is_ticked(tab, "Shake her loose")
  expect not is_ticked(tab, "Let her stall the rotor")
}
