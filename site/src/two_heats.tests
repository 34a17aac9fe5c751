// A dish that's baked at two heats, as the list, the clashes and the rehearsal show it.
import test_tabs { BrowserTab, css }
import ./helpers { open_with, orders, verdict }
import ./rules/dish { Dish }
import ./rules/examples { ham, single, two_heat_pie }
import ./rules/meal { Meal }
import ./rules/shorthand { oven_at }

with test_tabs

fn served_at_three(dishes: List<Dish>) -> BrowserTab {
  open_with(Meal { served_at: 15 * 60, dishes })
}

test "a pie that's baked at two heats stays in while the dial is turned" {
  tab = served_at_three([two_heat_pie()])
  expect verdict(tab) == ["No clashes", "Nothing goes cold"]
  expect orders(tab) == [
    "11:35 AM Pie: Roll",
    "11:45 AM Preheat the oven to 425°F",
    "12:00 PM Pie: Bake hot",
    "12:15 PM Turn the oven down to 350°F",
    "12:15 PM Pie: Bake low",
    "1:00 PM Pie out of the oven",
    "1:00 PM Switch the oven off",
    "1:00 PM Pie: Cool",
    "3:00 PM Dinner is served",
  ]
  expect tab.attribute(css(".heat .track polyline"), "points")
    == "-195,18 -180,4 -165,4 -150,7 -120,7 -120,18"
  tab.type("Time to look at", "-151")
  expect tab.texts(css(".readout, .tray")) == ["↓ 350°F", "🥧"]
  tab.type("Time to look at", "-150")
  expect tab.texts(css(".readout, .tray")) == ["350°F", "🥧"]
}

test "a dish that follows the change between two heats has to wait for all of it" {
  tab = served_at_three([two_heat_pie(), single(-150, -120, oven_at(350, 350))])
  expect verdict(tab)[0] == "No clashes"
  tab.press_in(css("#step-1-0"), "shift+left")
  expect tab.texts(css(".clash p, .culprit")) == [
    "Going from 425°F to 350°F by 12:29 PM takes 15 min, and the oven has 14 min.",
    "Pie: Bake hot",
    "Dish: Cook",
  ]
}

test "a dish that's in during the change between two heats has to keep its own range" {
  tab = served_at_three([two_heat_pie(), single(-180, -160, oven_at(400, 425))])
  expect verdict(tab)[0] == "No clashes"
  tab.press_in(css("#step-1-0"), "shift+right")
  expect tab.texts(css(".clash p, .culprit")) == [
    "Going from 400–425°F to 350°F by 12:30 PM takes 10 min, and the oven has 9 min.",
    "Dish: Cook",
    "Pie: Bake low",
  ]
}

test "a ham that's baked at two heats comes out once" {
  (glazing, turned_at) = each((20, "2:40 PM"), (12, "2:48 PM"))
  tab = served_at_three([ham(glazing: glazing)])
  expect verdict(tab) == ["No clashes", "Nothing goes cold"]
  expect orders(tab)[2..] == [
    "{turned_at} Turn the oven up to 425°F",
    "{turned_at} Ham: Glaze",
    "3:00 PM Ham out of the oven",
    "3:00 PM Switch the oven off",
    "3:00 PM Dinner is served",
  ]
}

test "two heats clash if the change outlasts the second step" {
  tab = served_at_three([ham(glazing: 11)])
  expect tab.texts(css(".clash strong, .clash p")) == [
    "No time to change the heat",
    "Going from 325°F to 425°F by 2:49 PM takes 12 min, and the oven has 0 min.",
  ]
}

test "with a wait between two heats, the dish comes out and the change has to fit in the wait" {
  var pie = two_heat_pie(hot_can_wait: 30)
  pie.move_step(1, -194)
  tab = served_at_three([pie])
  expect tab.texts(css(".clash .culprit")) == ["Pie: Bake hot", "Pie: Bake low"]
  tab.press_in(css("#step-0-1"), "shift+left")
  expect verdict(tab) == ["No clashes", "Nothing goes cold"]
  expect orders(tab).filter(line => line.contains("Bake hot") or line.contains("out of"))
    == ["11:45 AM Pie: Bake hot", "12:00 PM Pie out of the oven", "1:00 PM Pie out of the oven"]
}
