import test_tabs { css, open_tab }
import ../helpers { open_with, orders, start_times, verdict }
import ../recipes
import ../rules/away { Away }
import ../rules/dish { Dish, Step }
import ../rules/examples {
  asleep, big_turkey, chore, church, dish_of, feast, lunch, single, sunday_feast, two_heat_pie,
}
import ../rules/kitchen { Kitchen }
import ../rules/shorthand { by_hand, oven_at }

with test_tabs

test "one press sorts out the sample, and one Undo brings it back" {
  tab = open_tab("/")
  tab.click("Sort it out for me")
  expect verdict(tab) == ["No clashes", "Nothing goes cold"]
    and tab.is_disabled("Sort it out for me")
  tab.click("Undo")
  expect verdict(tab) == ["3 clashes", "1 going cold"]
}

test "one press sorts out a pie and a turkey that fills the oven" {
  pie = each(recipes.all[5], two_heat_pie())
  tab = open_with(Meal { served_at: 15 * 60, dishes: [big_turkey(), pie] })
  tab.click("Sort it out for me")
  expect verdict(tab) == ["No clashes", "Nothing goes cold"]
  expect orders(tab).count(line => line.ends_with("{pie.name} out of the oven")) == 1
}

test "one press sorts out a feast whose pie has to be made first" {
  tab = open_with(each(feast(), feast(thawing: 4320)))
  tab.click("Sort it out for me")
  expect verdict(tab) == ["No clashes", "Nothing goes cold"]
}

const cake_in_oven: List<Step> = [
  Step { name: "Bake", minutes: 30, place: oven_at(350, 350), can_wait: 0 },
  Step { name: "Finish", minutes: 20, place: oven_at(350, 350), can_wait: 0 },
]

test "a half-baked cake isn't taken out to make room for the rolls" {
  rolls = dish_of("Rolls", [
    Step { name: "Bake", minutes: 20, place: oven_at(350, 350), can_wait: 0 },
    Step { name: "Cool", minutes: 20, can_wait: 0 },
  ])

  dishes = [dish_of("Cake", cake_in_oven), rolls]
  tab = open_with(Meal { served_at: 15 * 60, kitchen: Kitchen { shelves: 1 }, dishes })
  tab.click("Sort it out for me")
  expect orders(tab).filter(line => line.contains("Cake"))
    == ["2:10 PM Cake: Bake", "2:40 PM Cake: Finish", "3:00 PM Cake out of the oven"]
  expect start_times(tab, 1) == ["1:50 PM", "2:10 PM"]
  expect verdict(tab) == ["No clashes", "1 going cold"]
  expect tab.texts(css(".wait.cold, .culprit")) == ["30 min too long", "Rolls: Cool"]
}

test "batter that can't wait isn't left standing while the risotto is stirred" {
  mix = by_hand("Mix", 10, can_wait: 0)
  turn_out = by_hand("Turn out", 5, can_wait: 0)
  stir = by_hand("Stir", 60, place: :burner, can_wait: 5)
  dishes = [dish_of("Cake", [mix] + cake_in_oven + [turn_out]), dish_of("Risotto", [stir])]
  tab = open_with(Meal { served_at: 15 * 60, dishes })
  tab.click("Sort it out for me")
  expect start_times(tab, 0) == ["1:55 PM", "2:05 PM", "2:35 PM", "2:55 PM"]
  expect verdict(tab) == ["No clashes", "1 going cold"]
  expect tab.texts(css(".wait.cold, .culprit")) == ["1 h too long", "Risotto: Stir"]
}

test "a ham that leaves no time for its own change of heat is taken out for just that long" {
  ham = dish_of("Ham", [
    Step { name: "Bake", minutes: 60, place: oven_at(325, 325), can_wait: 0 },
    Step { name: "Glaze", minutes: 11, place: oven_at(425, 425) },
  ])

  tab = open_with(Meal { served_at: 15 * 60, dishes: [ham] })
  tab.click("Sort it out for me")
  expect start_times(tab, 0) == ["1:37 PM", "2:49 PM"]
  expect verdict(tab) == ["No clashes", "1 going cold"]
  expect tab.texts(css(".chill p")) == ["It waits 12 min for “Glaze”, and can't wait."]
}

test "it says so when something still goes cold" {
  fry = by_hand("Fry", 10, place: :burner, can_wait: 0)
  omelette = dish_of("Omelette", [fry])
  tab = open_with(Meal { dishes: [omelette, omelette] })
  tab.click("Sort it out for me")
  expect (start_times(tab, 0) + start_times(tab, 1)).sorted() == ["5:40 PM", "5:50 PM"]
  expect verdict(tab) == ["No clashes", "1 going cold"]
  expect tab.has_text(css(".toast"), "Moved 1 step. Something still waits too long.")
}

test "a half-baked pie is put back in the oven, and only the step that moved is counted" {
  var pie = two_heat_pie()
  expect pie.retime([-220, -195, -165, -120])
  tab = open_with(Meal { dishes: [pie] })
  tab.click("Sort it out for me")
  expect start_times(tab, 0) == ["2:20 PM", "3:00 PM", "3:15 PM", "4:00 PM"]
  expect tab.has_text(css(".toast"), "Moved 1 step.")
}

test "it says so when a dish can never fit" {
  tab = open_with(Meal { dishes: [single(-60, 0, oven_at(350, 350, :three_shelves))] })
  tab.click("Sort it out for me")
  expect tab.has_text(css(".toast"), "No better layout was found. Dish is too big for your oven.")
  expect tab.is_disabled("Undo")
}

test "it says so when a clash is left because the week is full" {
  (smoking, whisking) = (single(-6000, 0, oven_at(200, 200, :two_shelves)), chore(-10, 0))
  tab = open_with(Meal { dishes: [smoking, smoking, whisking, whisking] })
  tab.click("Sort it out for me")
  expect verdict(tab)[0] == "1 clash"
  expect tab.has_text(
    css(".toast"),
    "Moved 1 step. Something still clashes, and a plan can't be longer than a week.",
  )
}

test "the message names each kind of trouble that's left, and no other" {
  (is_too_big, is_too_long, is_cold) = (each(false, true), each(false, true), each(false, true))
  var dishes: List<Dish> = [single(-10, 0, :burner), single(-10, 0, :burner)]
  if is_too_big {
    dishes.push(single(-60, 0, oven_at(350, 350, :three_shelves)))
  }

  for _ in 0..2 {
    boil = Step { name: "Boil", minutes: 5, place: :burner, can_wait: 0 }
    if is_cold { dishes.push(dish_of("Egg", [boil])) }

    if is_too_long { dishes.push(chore(-6000, 0)) }
  }

  meal = Meal { dishes, kitchen: Kitchen { burners: 1 } }
  message = outcome(meal, after_press(meal, 0, effort: 500))
  expect message.contains("too big") == is_too_big
  expect message.contains("still clashes") == is_too_long
  expect message.contains("waits too long") == is_cold
}

test "one press fits the feast around church and a night's sleep" {
  tab = open_with(sunday_feast())
  tab.click("Sort it out for me")
  expect verdict(tab) == ["No clashes", "Nothing goes cold"]
  expect start_times(tab, 7)[1..3].all(time => time.ends_with("the day before"))
}

test "the turkey is roasted before the day if the oven can't be left on during church" {
  tab = open_with(sunday_feast(oven_may_stay_on: false))
  tab.click("Sort it out for me")
  expect verdict(tab)[0] == "No clashes" and start_times(tab, 0)[1].ends_with("before")
  expect tab.has_text(css(".toast"), "steps. Something still waits too long.")
}

test "a broth that takes a whole waking day is given one, and a longer one can't be" {
  tab = open_with(lunch([single(-930, 0, :burner)], [asleep]))
  tab.click("Sort it out for me")
  expect verdict(tab)[0] == "No clashes" and start_times(tab, 0) == ["7:30 AM the day before"]

  other = open_with(lunch([single(-931, 0, :burner)], [asleep]))
  other.click("Sort it out for me")
  expect verdict(other)[0] == "1 clash"
  expect other.has_text(css(".toast"), "No better layout was found. An away time is in the way.")
  expect not other.has_text(css(".toast"), "week")
}

test "the week isn't blamed for two jobs that have to share the only time at home" {
  trip =
    List.filled_by(8, day => Away { ..church, leaves_at: 12 * 60, returns_at: 12 * 60 - 1, day })
  nights = Away { ..asleep, leaves_at: 13 * 60, returns_at: 12 * 60 }
  away_times = [nights, nights] + trip[1..]
  meal = lunch([chore(-60, 0), chore(-60, 0)], away_times)
  expect outcome(meal, after_press(meal, 0, effort: 500))
    == "No better layout was found. An away time is in the way."
}

test "the week is still blamed if it's full, and an away time only if it's in the way too" {
  smoking = single(-6000, 0, oven_at(200, 200, :two_shelves))
  oven_may_stay_on = each(true, false)
  meal = lunch([smoking, smoking], [Away { ..church, oven_may_stay_on }])
  message = outcome(meal, after_press(meal, 0, effort: 500))
  expect message.contains("week") and message.contains("away time") == not oven_may_stay_on
}
