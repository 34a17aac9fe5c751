import test_tabs { css, open_tab }
import ../helpers { open_with, verdict }
import ../recipes
import ../rules/away { Away }
import ../rules/dish { Step }
import ../rules/examples {
  asleep, at, baked, beef, bread, church, ham, lunch, pork, single, starting_at, with_plates,
}
import ../rules/kitchen { Kitchen }
import ../rules/shorthand { oven_at }

with test_tabs

test "the sample's problems are each explained, with the steps to blame" {
  tab = open_tab("/")
  expect verdict(tab) == ["3 clashes", "1 going cold"]
  expect tab.texts(css(".problems strong")) == [
    "The oven is too full",
    "No time to change the heat",
    "Not enough hands",
    "Stuffing will go cold",
  ]
  expect tab.texts(css(".problems li p")) == [
    "For 15 min from 3:00 PM, you need 2½ shelves and have 2.",
    "Going from 325–350°F to 400–450°F by 4:15 PM takes 6 min, and the oven has 0 min.",
    "For 15 min from 4:45 PM, you have 2 jobs at once.",
    "It waits 1 h 25 min for dinner, and can wait 30 min.",
  ]
  expect tab.texts(css(".culprit")) == [
    "Turkey: Roast",
    "Stuffing: Bake",
    "Pumpkin pie: Bake",
    "Turkey: Roast",
    "Roast potatoes: Roast",
    "Turkey: Carve",
    "Gravy: Whisk",
    "Stuffing: Bake",
  ]
}

test "too many pans, and two temperatures at once, are explained" {
  dishes = [
    single(-90, -60, :burner),
    single(-70, -50, :burner),
    single(-40, 0, oven_at(425, 425)),
    single(-50, -15, oven_at(300, 350)),
  ]

  tab = open_with(Meal { dishes, kitchen: Kitchen { burners: 1, scale: :celsius } })
  expect verdict(tab) == ["2 clashes", "Nothing goes cold"]
  expect tab.texts(css(".problems li p")) == [
    "For 10 min from 4:50 PM, you need 2 burners and have 1.",
    "For 25 min from 5:20 PM, it has to be at both 150–180°C and 220°C.",
  ]
}

test "a heat that's needed for just a moment is explained by that moment" {
  var early_ham = ham(glazing: 12)
  early_ham.move_step(1, -22)
  tab = open_with(Meal { dishes: [early_ham, single(-40, 0, oven_at(325, 325))] })
  expect tab.texts(css(".clash p")) == ["At 5:50 PM, it has to be at both 325°F and 425°F."]
}

test "something raw that's left between steps waits too long, and doesn't go cold" {
  var turkey = recipes.all[0]
  turkey.move_step(0, -241)
  tab = open_with(Meal { dishes: [turkey] })
  expect verdict(tab) == ["No clashes", "1 going cold"]
  expect tab.texts(css(".chill strong, .chill p"))
    == ["Turkey will wait too long", "It waits 31 min for “Roast”, and can wait 30 min."]
}

test "a clash with an away time gives its name, its hours and its steps, and is printed" {
  tab = open_with(lunch([pork(at(8, 30))], [Away { ..church, oven_may_stay_on: false }]))
  expect verdict(tab) == ["1 clash", "Nothing goes cold"]
  expect tab.texts(css(".clash strong, .clash p, .culprit")) == [
    "You're away: Church",
    "From 9:00 AM until 11:00 AM, you aren't there to see to the cooking.",
    "Pork: Roast",
  ]
  expect tab.texts(css(".flag.clashing")) == ["Clashes"] and tab.count(css(".step.clashing")) == 1
  tab.set_printing(true)
  expect tab.is_visible("This plan still has 1 clash, so it can't be cooked as it's written.")
}

test "a clash in the night says which night" {
  tab = open_with(lunch([bread(at(22, 46, days_before: 3))], [asleep]))
  expect tab.texts(css(".clash p, .culprit")) == [
    "From 11:00 PM 3 days before until 7:30 AM 2 days before, you aren't there to see to the cooking.",
    "Bread: Mix",
    "Bread: Prove",
  ]
}

test "the cook counts as home in the minute where two away times touch" {
  shop = Away { name: "Shop", leaves_at: 10 * 60, returns_at: 11 * 60, day: 0 }
  service = Away { name: "Church", leaves_at: 9 * 60, returns_at: 10 * 60, day: 0 }
  dough = starting_at(at(10, 0), "Dough", [Step { name: "Rise", minutes: 180 }])
  expect verdict(open_with(lunch([dough], [service, shop]))) == ["No clashes", "Nothing goes cold"]

  tab = open_with(lunch([dough], [Away { ..service, returns_at: 10 * 60 + 1 }, shop]))
  expect verdict(tab)[0] == "1 clash"
  expect tab.texts(css(".clash strong, .culprit")) == ["You're away: Church", "Dough: Rise"]
}

test "a clash says so if it's only the oven that needs the cook" {
  (start, job) =
    each((at(11, 14), "work the oven's dial"), (at(11, 0), "mind the oven, which is on"))
  errand = Away { ..church, leaves_at: 10 * 60 + 50, oven_may_stay_on: false }
  tab = open_with(lunch([baked(start, "Buns", "Bake", 20, 350)], [errand]))
  expect tab.texts(css(".clash p")) == ["From 10:50 AM until 11:00 AM, you aren't there to {job}."]
}

test "a clash is explained in the same words whether or not the plates are ticked" {
  meal = lunch([beef()], [church])
  tab = open_with(each(meal, with_plates(meal)))
  expect tab.texts(css(".clash p"))
    == ["From 9:00 AM until 11:00 AM, you aren't there to see to the cooking."]
}
