import test_tabs { css, open_tab }
import ../helpers { open_with, orders, start_times, verdict }
import ../recipes
import ../rules/dish { Dish, Step }
import ../rules/examples { big_turkey, oven_at, single, two_heat_pie }
import ../rules/kitchen { Kitchen }

with test_tabs

test "one press sorts out the sample, and one Undo brings it back" {
  tab = open_tab("/")
  tab.click("Sort it out for me")
  expect verdict(tab) == ["No clashes", "Nothing goes cold"]
    and tab.is_disabled("Sort it out for me")
  tab.click("Undo")
  expect verdict(tab) == ["3 clashes", "1 going cold"]
}

test "one press sorts out a pie and a turkey that fills the oven" {
  pie = each(recipes.all[5], two_heat_pie())
  tab = open_with(Meal { served_at: 15 * 60, dishes: [big_turkey(), pie] })
  tab.click("Sort it out for me")
  expect verdict(tab) == ["No clashes", "Nothing goes cold"]
  expect orders(tab).count(line => line.ends_with("{pie.name} out of the oven")) == 1
}

test "it says so when something still goes cold" {
  fry = Step { name: "Fry", minutes: 10, needs_hands: true, place: :burner, can_wait: 0 }
  omelette = Dish("Omelette", "", [fry]) else panic("the step fits")
  tab = open_with(Meal { dishes: [omelette, omelette] })
  tab.click("Sort it out for me")
  expect (start_times(tab, 0) + start_times(tab, 1)).sorted() == ["5:40 PM", "5:50 PM"]
  expect verdict(tab) == ["No clashes", "1 going cold"]
  expect tab.has_text(css(".toast"), "Moved 1 step. Something still waits too long.")
}

test "a half-baked pie is put back in the oven, and only the step that moved is counted" {
  var pie = two_heat_pie()
  expect pie.retime([-220, -195, -165, -120])
  tab = open_with(Meal { dishes: [pie] })
  tab.click("Sort it out for me")
  expect start_times(tab, 0) == ["2:20 PM", "3:00 PM", "3:15 PM", "4:00 PM"]
  expect tab.has_text(css(".toast"), "Moved 1 step.")
}

test "it says so when a dish can never fit" {
  tab = open_with(Meal { dishes: [single(-60, 0, oven_at(350, 350, :three_shelves))] })
  tab.click("Sort it out for me")
  expect tab.has_text(css(".toast"), "No better layout was found. Dish is too big for your oven.")
  expect tab.is_disabled("Undo")
}

test "it says so when a clash is left because the week is full" {
  (smoking, whisking) =
    (single(-6000, 0, oven_at(200, 200, :two_shelves)), single(-10, 0, needs_hands: true))
  tab = open_with(Meal { dishes: [smoking, smoking, whisking, whisking] })
  tab.click("Sort it out for me")
  expect verdict(tab)[0] == "1 clash"
  expect tab.has_text(
    css(".toast"),
    "Moved 1 step. Something still clashes, and a plan can't be longer than a week.",
  )
}

test "the message names each kind of trouble that's left, and no other" {
  (is_too_big, is_too_long, is_cold) = (each(false, true), each(false, true), each(false, true))
  var dishes: List<Dish> = [single(-10, 0, :burner), single(-10, 0, :burner)]
  if is_too_big {
    dishes.push(single(-60, 0, oven_at(350, 350, :three_shelves)))
  }

  for _ in 0..2 {
    boil = Step { name: "Boil", minutes: 5, place: :burner, can_wait: 0 }
    if is_cold {
      dishes.push(Dish("Egg", "", [boil]) else panic("the step fits"))
    }

    if is_too_long { dishes.push(single(-6000, 0, needs_hands: true)) }
  }

  meal = Meal { dishes, kitchen: Kitchen { burners: 1 } }
  message = outcome(meal, untangled(meal, 0, effort: 500))
  expect message.contains("too big") == is_too_big
  expect message.contains("still clashes") == is_too_long
  expect message.contains("waits too long") == is_cold
}
