import test_tabs { css, open_tab }

with test_tabs

test "the first visit shows a sample dinner" {
  tab = open_tab("/")
  expect tab.value("Name of the meal") == "Holiday dinner"
  expect tab.count(css(".dish")) == 6 and tab.count(css(".step")) == 17
}

test "a new dinner time moves every step, and is kept" {
  tab = open_tab("/")
  expect tab.name_of(css("#step-0-0")) == "Turkey: Season, 1:30 PM"
  tab.type("on the table at", "02:15")
  tab.press("enter")
  tab.reload()
  expect tab.name_of(css("#step-0-0")) == "Turkey: Season, 10:45 PM the day before"
  expect tab.name_of(css("#step-0-3")) == "Turkey: Carve, 2:00 AM"
}
