import test_tabs { css, open_tab, wait }

with test_tabs

test "the page opens on a turbine with three blades, whose tower sways by itself" {
  tab = open_tab("/")
  expect tab.count(css(".blade")) == 3
  before = tab.attribute(css(".hub"), "transform")
  wait(1s)
  expect tab.attribute(css(".hub"), "transform") != before
}
