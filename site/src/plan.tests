// How several tabs share the one plan.
import json
import test_tabs { css, open_tab }
import ./helpers { save_unheard, start_times }
import ./rules/examples { beans_for_turkey }

with test_tabs

test "two tabs keep each other's changes, and Undo can't erase the other's" {
  (first, second) = (open_tab("/"), open_tab("/"))
  first.press_in(css("#step-2-2"), "right")
  second.press_in(css("#step-2-0"), "left")
  expect start_times(first, 2) == ["2:25 PM", "2:45 PM", "3:05 PM"]
  expect first.is_disabled("Undo") and not second.is_disabled("Undo")
}

test "a tab that was asleep doesn't move the carrots when the stuffing is nudged" {
  tab = open_tab("/")
  save_unheard(tab, beans_for_turkey())
  tab.press_in("Stuffing: Sauté, 2:30 PM", "left")
  expect tab.name_of(css("#step-2-0")) == "Honey carrots: Trim, 4:15 PM"
}

test "a tab that was asleep doesn't add a dish a second time" {
  tab = open_tab("/")
  save_unheard(tab, beans_for_turkey())
  tab.click("Add a dish")
  tab.click("Add Green beans")
  tab.click("Done")
  expect tab.count("Change Green beans") == 1
}

test "a tab that wakes shows the plan as it is now" {
  tab = open_tab("/")
  tab.hide()
  save_unheard(tab, beans_for_turkey())
  tab.show()
  expect tab.is_visible("Change Green beans") and not tab.is_visible("Change Turkey")
}

test "no control changes a plan that the cook hasn't seen" {
  presses = each(
    "5 min earlier",
    "Move",
    "Sort it out for me",
    "Add a dish/Add Dinner rolls",
    "Change Gravy/Remove dish",
    "More/Start an empty meal",
    "More/Load the sample dinner",
    "More/Lay it all out from dinner again",
  )

  unseen = each(beans_for_turkey(), Meal { dishes: [recipes.all[4]] })
  tab = open_tab("/")
  tab.click(css(".chill .culprit"))
  save_unheard(tab, unseen)
  for control in presses.split('/') { tab.click(control) }
  expect tab.stored(:local, "meal") == json.encode(unseen)
  expect tab.count(css(".step")) == unseen.step_ids().size
  expect tab.count(css(".toast")) == 1 and tab.has_text(css(".toast"), "Another tab")
}
