import test_tabs { BrowserTab, css }
import ../helpers { open_with, orders, start_times }
import ../recipes
import ../rules/examples { at, church, lunch, pork, single }
import ../rules/meal { Meal }

with test_tabs

// A meal, just after it has been named. Only Chromium has an undo of its own for that typing, and
// measuring something takes a test there.
fn named_xmas(meal: Meal = recipes.sample_meal()) -> BrowserTab {
  tab = open_with(meal)
  _ = tab.bounding_box(css("h1"))
  tab.type("Name of the meal", "Xmas")
  tab.press("enter")
  tab
}

test "Ctrl+Z takes back a step's typed start, and not the meal's name" {
  tab = named_xmas()
  tab.click("Pumpkin pie: Roll and fill, 2:00 PM")
  tab.type("Starts at", "13:00")
  tab.press("enter")
  tab.press("ctrl+z")
  expect start_times(tab, 5)[0] == "2:00 PM" and tab.value("Starts at") == "14:00"
  is_redone = each(false, true)
  if is_redone { tab.press("ctrl+shift+z") }
  tab.click(css("h1"))
  tab.reload()
  expect start_times(tab, 5)[0] == if is_redone { "1:00 PM" } else { "2:00 PM" }
  expect tab.value("Name of the meal") == "Xmas"
}

test "Ctrl+Z takes back a start that hasn't been entered, and leaves the plan alone" {
  tab = named_xmas()
  tab.click("Pumpkin pie: Roll and fill, 2:00 PM")
  before = tab.stored(:local, "meal")
  tab.press_in("Starts at", each("1", "backspace"))
  expect tab.value("Starts at") != "14:00"
  tab.press("ctrl+z")
  expect tab.value("Starts at") == "14:00" and tab.value("Name of the meal") == "Xmas"
  expect tab.stored(:local, "meal") == before
}

test "Ctrl+Z takes back a typed hour of dinner, and not the meal's name" {
  tab = named_xmas()
  tab.press_in("on the table at", "6")
  expect orders(tab).last() == "6:00 PM Dinner is served"
  tab.press("ctrl+z")
  expect orders(tab).last() == "5:00 PM Dinner is served"
    and tab.value("on the table at") == "17:00"
  tab.click(css("h1"))
  tab.reload()
  expect tab.value("on the table at") == "17:00" and tab.value("Name of the meal") == "Xmas"
}

// Tab goes through every control that's on the page, so one that's added later is tried too. The
// pork's clash is there throughout, so Undo takes no control away.
test "Ctrl+Z and Ctrl+Shift+Z undo and redo from every control but the meal's name" {
  set_time_limit(120s)
  tab = named_xmas(meal: lunch([single(-30, -20), pork(at(7, 29))], [church]))
  before = tab.stored(:local, "meal")
  tab.click(css("#step-0-0"))
  tab.type("Starts at", "12:00")
  tab.press("enter")
  after = tab.stored(:local, "meal")
  expect after != before
  tab.focus("Name of the meal")
  while not tab.is_focused("Print the list") {
    tab.press("tab")
    tab.press("ctrl+z")
    expect tab.value("Name of the meal") == "Xmas" and tab.stored(:local, "meal") == before
    tab.press("ctrl+shift+z")
    expect tab.stored(:local, "meal") == after
  }
}

test "while a name is being typed, Ctrl+Z and Ctrl+Shift+Z work on that typing" {
  tab = named_xmas()
  tab.press_in("on the table at", "6")
  tab.press_in("Name of the meal", "end")
  tab.press("!")
  tab.press("ctrl+z")
  expect tab.value("Name of the meal") == "Xmas" and tab.value("on the table at") == "18:00"
  tab.press("ctrl+shift+z")
  expect tab.value("Name of the meal") == "Xmas!" and tab.value("on the table at") == "18:00"
}
