import test_tabs { css, open_tab }
import ../helpers { start_times }

with test_tabs

test "a ready-made dish is added once, even by a double click" {
  tab = open_tab("/")
  tab.click("Add a dish")
  tab.double_click("Add Green beans")
  tab.click("Done")
  expect tab.count(css(".dish")) == 7 and start_times(tab, 6) == ["4:40 PM", "4:50 PM"]
}
