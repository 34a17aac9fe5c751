import test_tabs { css, open_tab }

with test_tabs

test "a new dinner time moves every step, and is kept" {
  tab = open_tab("/")
  expect tab.name_of(css("#step-0-0")) == "Turkey: Season, 1:30 PM"
  tab.type("on the table at", "02:15")
  tab.press("enter")
  tab.reload()
  expect tab.name_of(css("#step-0-0")) == "Turkey: Season, 10:45 PM the day before"
  expect tab.name_of(css("#step-0-3")) == "Turkey: Carve, 2:00 AM"
}

test "a new name for the meal is either kept through a reload, or asked about" {
  is_entered = each(true, false)
  tab = open_tab("/")
  tab.type("Name of the meal", " Boxing Day ")
  if is_entered { tab.press("enter") }
  tab.reload()
  expect (tab.value("Name of the meal") == "Boxing Day") == is_entered
  expect tab.browser_messages().is_empty() == is_entered
}

test "a new name is one step to undo and redo, and outlasts another tab's move as it's typed" {
  (first, second) = (open_tab("/"), open_tab("/"))
  first.type("Name of the meal", "Boxing Day")
  second.press_in(css("#step-0-0"), "left")
  first.press("enter")
  first.press_in(css("#step-0-0"), "ctrl+z")
  expect first.value("Name of the meal") == "Holiday dinner"
  first.press("ctrl+shift+z")
  for tab in [first, second] { expect tab.value("Name of the meal") == "Boxing Day" }
}
