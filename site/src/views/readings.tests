import test_tabs { BrowserTab, becomes_true, css, role, wait }
import ../helpers { hub, open_page, point_at, rpm_shown, says, tail_tip }

with test_tabs

// The heights of the chart's line, oldest first, where up is positive.
fn trace_heights(tab: BrowserTab) -> List<F64> {
  path = tab.attribute(css(".trace"), "d") else panic("there's no line")
  path.split('L').list().map(point => -((point.cut(' ').1 else "").to_float() else panic("no y")))
}

test "asleep, she stalls the rotor and puts her 400 kg on both feet" {
  tab = open_page()
  wait(5s)
  expect says(tab, "She's fast asleep.")
  expect tab.texts(css("dt")) == ["Stalled", "Power", "Tower sway"]
  expect tab.texts(css("dd")) == ["0 rpm", "0 kW", "{hub(tab).x.abs().to_fixed(1)} m"]

  expect tab.count(css(".cottage")) == 10 and tab.count(css(".cottage.lit")) == 0

  // Her weight is 3.92 kN, and the breeze adds 0.4 kN sideways.
  expect tab.texts(css(".grip span")) == ["Gripping with both feet", "3.9 of 24 kN"]
  expect tab.attribute(css(".used"), "style") == "width: 16%;"
  expect tab.attribute(css(".available"), "style") == "width: 100%;"
  expect trace_heights(tab) == List.filled(50, 0.0)
  expect tab.attribute(css(".aboard"), "d") == "M-50 30V-30H0V30Z"
}

test "with her held away, the rotor turns just as a free one does" {
  set_time_limit(120s)
  tab = open_page()
  point_at(tab, tail_tip(tab))
  tab.pointer_down()
  wait(200ms)
  expect says(tab, "That is her tail. She digs her claws in.")
  point_at(tab, xy(-19.0, -36.0))
  wait(33s)
  expect says(tab, "She is not a kite.")

  // In 8 m/s that's 0.963 radians a second, which is 9.2 rpm and 13 kW.
  expect rpm_shown(tab) == 9
  expect tab.texts(css(".power dd")) == ["13 kW"]
  expect tab.count(css(".cottage.lit")) == 4
  expect tab.texts(css(".grip span")) == ["No feet on the turbine", "0.0 of 0 kN"]
  expect tab.attribute(css(".aboard"), "d") == ""

  // A full 27 units is 15 rpm.
  expect (trace_heights(tab).last() else 0.0).is_near(27.0 * 9.2 / 15.0, 0.9)
}

test "in a calm her weight reverses the rotor, which makes no power" {
  tab = open_page()
  tab.type("Wind", "0")
  wait(3s)
  expect rpm_shown(tab) < 0 and tab.texts(css(".power dd")) == ["0 kW"]
  expect (trace_heights(tab).last() else 0.0) < -5.0
  expect becomes_true(2s, () => says(tab, "She clambers toward a better perch."))
}

test "the caption and the grip follow her through a gale" {
  set_time_limit(120s)
  tab = open_page()
  tab.type("Wind", "20")
  expect becomes_true(5s, () => says(tab, "She hangs by one foot."))
  expect tab.has_text(css(".grip"), "Gripping with one foot")
    and tab.has_text(css(".grip"), "of 12 kN")
  expect tab.attribute(css(".available"), "style") == "width: 50%;"
  expect becomes_true(5s, () => says(tab, "That was more than she could hold!"))
  expect becomes_true(3s, () => says(tab, "She circles back, eyeing the blades."))
  expect becomes_true(20s, () => says(tab, "She's picked a perch, and swoops in."))
}

test "after a fling, the page says that she clambers as soon as she does" {
  tab = open_page()
  wait(1050ms)
  tab.press("f")
  wait(500ms)
  expect says(tab, "She clings on with both feet.")
  wait(600ms)
  expect says(tab, "She clambers toward a better perch.")
}

test "when a fling spoils her landing, the caption says that she missed for two seconds" {
  set_time_limit(120s)
  tab = open_page()
  wait(2s)
  tab.click("Fling forward")
  wait(11s)
  expect says(tab, "She's picked a perch, and swoops in.")
  tab.click("Fling forward")
  wait(1100ms)
  expect tab.has_text(css(".grip"), "No feet on the turbine")
  expect says(tab, "Too fast! She missed her perch.")

  // Not even a tug cuts it short.
  tab.click("Tug her tail")
  wait(1900ms)
  expect says(tab, "Too fast! She missed her perch.")
  wait(500ms)
  expect says(tab, "She circles back, eyeing the blades.")
}

test "starting over wipes the chart" {
  tab = open_page()
  tab.click("Fling forward")
  wait(2s)
  tab.click("Start over")
  wait(500ms)
  expect trace_heights(tab).size <= 6 and says(tab, "She's fast asleep.")
}
