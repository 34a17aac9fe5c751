import test_tabs { BrowserTab, css, open_blank_tab, open_tab, role }
import ./helpers { open_with, orders, start_times, verdict }
import ./recipes
import ./rules/dish { Dish }
import ./rules/examples { at, church, ham, lunch, pork, single, two_heat_pie }
import ./rules/meal { Meal }
import ./rules/shorthand { oven_at }

with test_tabs

test "the first visit shows a sample dinner" {
  tab = open_tab("/")
  expect tab.value("Name of the meal") == "Holiday dinner"
  expect tab.count(css(".dish")) == 6 and tab.count(css(".step")) == 17
}

test "a new dinner time moves every step, and is kept" {
  tab = open_tab("/")
  expect tab.name_of(css("#step-0-0")) == "Turkey: Season, 1:30 PM"
  tab.type("on the table at", "02:15")
  tab.press("enter")
  tab.reload()
  expect tab.name_of(css("#step-0-0")) == "Turkey: Season, 10:45 PM the day before"
  expect tab.name_of(css("#step-0-3")) == "Turkey: Carve, 2:00 AM"
}

// A meal, just after it has been named. Only Chromium has an undo of its own for that typing, and
// measuring something takes a test there.
fn named_xmas(meal: Meal = recipes.sample_meal()) -> BrowserTab {
  tab = open_with(meal)
  _ = tab.bounding_box(css("h1"))
  tab.type("Name of the meal", "Xmas")
  tab.press("enter")
  tab
}

test "Ctrl+Z takes back a step's typed start, and not the meal's name" {
  tab = named_xmas()
  tab.click("Pumpkin pie: Roll and fill, 2:00 PM")
  tab.type("Starts at", "13:00")
  tab.press("enter")
  tab.press("ctrl+z")
  expect start_times(tab, 5)[0] == "2:00 PM" and tab.value("Starts at") == "14:00"
  is_redone = each(false, true)
  if is_redone { tab.press("ctrl+shift+z") }
  tab.click(css("h1"))
  tab.reload()
  expect start_times(tab, 5)[0] == if is_redone { "1:00 PM" } else { "2:00 PM" }
  expect tab.value("Name of the meal") == "Xmas"
}

test "Ctrl+Z takes back a start that hasn't been entered, and leaves the plan alone" {
  tab = named_xmas()
  tab.click("Pumpkin pie: Roll and fill, 2:00 PM")
  before = tab.stored(:local, "meal")
  tab.press_in("Starts at", each("1", "backspace"))
  expect tab.value("Starts at") != "14:00"
  tab.press("ctrl+z")
  expect tab.value("Starts at") == "14:00" and tab.value("Name of the meal") == "Xmas"
  expect tab.stored(:local, "meal") == before
}

test "Ctrl+Z takes back a typed hour of dinner, and not the meal's name" {
  tab = named_xmas()
  tab.press_in("on the table at", "6")
  expect orders(tab).last() == "6:00 PM Dinner is served"
  tab.press("ctrl+z")
  expect orders(tab).last() == "5:00 PM Dinner is served"
    and tab.value("on the table at") == "17:00"
  tab.click(css("h1"))
  tab.reload()
  expect tab.value("on the table at") == "17:00" and tab.value("Name of the meal") == "Xmas"
}

// Tab goes through every control that's on the page, so one that's added later is tried too. The
// pork's clash is there throughout, so Undo takes no control away.
test "Ctrl+Z and Ctrl+Shift+Z undo and redo from every control but the meal's name" {
  set_time_limit(120s)
  tab = named_xmas(meal: lunch([single(-30, -20), pork(at(7, 29))], [church]))
  before = tab.stored(:local, "meal")
  tab.click(css("#step-0-0"))
  tab.type("Starts at", "12:00")
  tab.press("enter")
  after = tab.stored(:local, "meal")
  expect after != before
  tab.focus("Name of the meal")
  while not tab.is_focused("Print the list") {
    tab.press("tab")
    tab.press("ctrl+z")
    expect tab.value("Name of the meal") == "Xmas" and tab.stored(:local, "meal") == before
    tab.press("ctrl+shift+z")
    expect tab.stored(:local, "meal") == after
  }
}

test "while a name is being typed, Ctrl+Z and Ctrl+Shift+Z work on that typing" {
  tab = named_xmas()
  tab.press_in("on the table at", "6")
  tab.press_in("Name of the meal", "end")
  tab.press("!")
  tab.press("ctrl+z")
  expect tab.value("Name of the meal") == "Xmas" and tab.value("on the table at") == "18:00"
  tab.press("ctrl+shift+z")
  expect tab.value("Name of the meal") == "Xmas!" and tab.value("on the table at") == "18:00"
}

test "the page and its editor fit a phone" {
  tab = open_blank_tab()
  tab.add_touch_screen()
  tab.resize(360, 740)
  tab.visit("/")
  tab.tap(css("#step-3-1"))
  expect tab.is_visible("Move") and not tab.overflows_horizontally(css("html"))
  tab.tap("Change Turkey")
  expect not tab.overflows_horizontally(css(".dish-editor"))
}

test "the cook is told if her saved plan can't be read" {
  tab = open_blank_tab()
  tab.store(:local, "meal", "not a plan")
  tab.visit("/")
  expect tab.has_text(role(:alert), "Your saved plan couldn't be read")
}

fn served_at_three(dishes: List<Dish>) -> BrowserTab {
  open_with(Meal { served_at: 15 * 60, dishes })
}

test "a pie that's baked at two heats stays in while the dial is turned" {
  tab = served_at_three([two_heat_pie()])
  expect verdict(tab) == ["No clashes", "Nothing goes cold"]
  expect orders(tab) == [
    "11:35 AM Pie: Roll",
    "11:45 AM Preheat the oven to 425°F",
    "12:00 PM Pie: Bake hot",
    "12:15 PM Turn the oven down to 350°F",
    "12:15 PM Pie: Bake low",
    "1:00 PM Pie out of the oven",
    "1:00 PM Switch the oven off",
    "1:00 PM Pie: Cool",
    "3:00 PM Dinner is served",
  ]
  expect tab.attribute(css(".heat .track polyline"), "points")
    == "-195,18 -180,4 -165,4 -150,7 -120,7 -120,18"
  tab.type("Time to look at", "-151")
  expect tab.texts(css(".readout, .tray")) == ["↓ 350°F", "🥧"]
  tab.type("Time to look at", "-150")
  expect tab.texts(css(".readout, .tray")) == ["350°F", "🥧"]
}

test "a dish that follows the change between two heats has to wait for all of it" {
  tab = served_at_three([two_heat_pie(), single(-150, -120, oven_at(350, 350))])
  expect verdict(tab)[0] == "No clashes"
  tab.press_in(css("#step-1-0"), "shift+left")
  expect tab.texts(css(".clash p, .culprit")) == [
    "Going from 425°F to 350°F by 12:29 PM takes 15 min, and the oven has 14 min.",
    "Pie: Bake hot",
    "Dish: Cook",
  ]
}

test "a dish that's in during the change between two heats has to keep its own range" {
  tab = served_at_three([two_heat_pie(), single(-180, -160, oven_at(400, 425))])
  expect verdict(tab)[0] == "No clashes"
  tab.press_in(css("#step-1-0"), "shift+right")
  expect tab.texts(css(".clash p, .culprit")) == [
    "Going from 400–425°F to 350°F by 12:30 PM takes 10 min, and the oven has 9 min.",
    "Dish: Cook",
    "Pie: Bake low",
  ]
}

test "a ham that's baked at two heats comes out once" {
  (glazing, turned_at) = each((20, "2:40 PM"), (12, "2:48 PM"))
  tab = served_at_three([ham(glazing: glazing)])
  expect verdict(tab) == ["No clashes", "Nothing goes cold"]
  expect orders(tab)[2..] == [
    "{turned_at} Turn the oven up to 425°F",
    "{turned_at} Ham: Glaze",
    "3:00 PM Ham out of the oven",
    "3:00 PM Switch the oven off",
    "3:00 PM Dinner is served",
  ]
}

test "two heats clash if the change outlasts the second step" {
  tab = served_at_three([ham(glazing: 11)])
  expect tab.texts(css(".clash strong, .clash p")) == [
    "No time to change the heat",
    "Going from 325°F to 425°F by 2:49 PM takes 12 min, and the oven has 0 min.",
  ]
}

test "with a wait between two heats, the dish comes out and the change has to fit in the wait" {
  var pie = two_heat_pie(hot_can_wait: 30)
  pie.move_step(1, -194)
  tab = served_at_three([pie])
  expect tab.texts(css(".clash .culprit")) == ["Pie: Bake hot", "Pie: Bake low"]
  tab.press_in(css("#step-0-1"), "shift+left")
  expect verdict(tab) == ["No clashes", "Nothing goes cold"]
  expect orders(tab).filter(line => line.contains("Bake hot") or line.contains("out of"))
    == ["11:45 AM Pie: Bake hot", "12:00 PM Pie out of the oven", "1:00 PM Pie out of the oven"]
}

test "nothing that's done at random breaks the page" {
  set_time_limit(120s)
  open_tab("/").run_random_steps(80)
}
