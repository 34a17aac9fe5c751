import test_tabs { css, open_tab }
import ../helpers { start_times }

with test_tabs

test "a step that's chosen from a problem can be nudged, or given a time" {
  tab = open_tab("/")
  tab.click(css(".chill .culprit"))
  expect tab.is_focused(css("#step-2-2"))
  expect tab.texts(css(".step-facts p"))[0] == "Stuffing: Bake · 35 min · half a shelf at 350–400°F"
  tab.click("5 min earlier")
  expect start_times(tab, 2) == ["2:25 PM", "2:40 PM", "2:55 PM"]
  tab.click("5 min later")
  expect tab.value("Starts at") == "15:00"

  // This is after dinner, so the step goes as late as it can, and the field says so both times.
  for _ in 0..2 {
    tab.type("Starts at", "20:00")
    tab.click("Move")
    expect start_times(tab, 2)[2] == "4:25 PM" and tab.value("Starts at") == "16:25"
  }

  tab.type("Day", "the day before")
  tab.click("Move")
  expect start_times(tab, 2)[1..] == ["4:10 PM the day before", "4:25 PM the day before"]
}
