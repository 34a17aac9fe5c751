import test_tabs { css, open_tab }
import ../helpers { open_with, start_times, verdict }
import ../rules/dish { Dish, Step }
import ../rules/examples { oven_at, single, two_heat_pie }

with test_tabs

test "one press sorts out the sample, and one Undo brings it back" {
  tab = open_tab("/")
  tab.click("Sort it out for me")
  expect verdict(tab) == ["No clashes", "Nothing goes cold"]
    and tab.is_disabled("Sort it out for me")
  tab.click("Undo")
  expect verdict(tab) == ["3 clashes", "1 going cold"]
}

test "it says so when something has to go cold" {
  fry = Step { name: "Fry", minutes: 5, needs_hands: true, place: :burner, can_wait: 0 }
  omelette = Dish("Omelette", "", [fry]) else panic("the step fits")
  tab = open_with(Meal { dishes: [omelette, omelette] })
  tab.click("Sort it out for me")
  expect (start_times(tab, 0) + start_times(tab, 1)).sorted() == ["5:50 PM", "5:55 PM"]
  expect tab.has_text(css(".toast"), "Moved 1 step. Something still has to wait too long.")
}

test "a half-baked pie is put back in the oven, and only the step that moved is counted" {
  var pie = two_heat_pie()
  expect pie.retime([-220, -195, -165, -120])
  tab = open_with(Meal { dishes: [pie] })
  tab.click("Sort it out for me")
  expect start_times(tab, 0) == ["2:20 PM", "3:00 PM", "3:15 PM", "4:00 PM"]
  expect tab.has_text(css(".toast"), "Moved 1 step.")
}

test "it says so when a dish can never fit" {
  tab = open_with(Meal { dishes: [single(-60, 0, oven_at(350, 350, :three_shelves))] })
  tab.click("Sort it out for me")
  expect tab.has_text(css(".toast"), "No better layout was found. Dish is too big for your oven.")
  expect tab.is_disabled("Undo")
}
