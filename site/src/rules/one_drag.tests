import ./away { Away }
import ./dish { Dish, Step }
import ./examples { asleep, at, baked, chore, church, dish_of, lunch, pork, single }
import ./shorthand { oven_at }

test "the shortest move that cures a plan is the one that's made" {
  expect cured(Meal { dishes: [chore(-10, 0), chore(-38, -7)] })
    == Meal { dishes: [chore(-10, 0), chore(-41, -10)] }
}

test "a gap is found if it's days away and fits to the minute, but not if it's a minute short" {
  week: List<Dish> = [chore(-longest_plan, -5013), chore(-5003, -2000), chore(-2000, 0)]
  expect cured(Meal { dishes: week + [chore(-10, 0)] })
    == Meal { dishes: week + [chore(-5013, -5003)] }
  expect cured(Meal { dishes: week + [chore(-11, 0)] }) is none
}

test "two separate clashes take more than one drag" {
  dishes = [chore(-10, 0), chore(-10, 0), chore(-90, -80), chore(-90, -80)]
  expect cured(Meal { dishes }) is none
}

test "a step is taken back as far as the longest change of heat needs" {
  steps = [Step { name: "Dry", minutes: 90, place: oven_at(200, 200), can_wait: 0 }]
  meringue = dish_of("Meringue", steps)
  expect cured(Meal { dishes: [meringue, single(-10, 0, oven_at(500, 500))] })
    == Meal { dishes: [meringue, single(-160, -150, oven_at(500, 500))] }
}

test "a step is taken out of an away time by the shorter way" {
  expect cured(lunch([chore(at(9, 10), at(9, 40))], [church]))
    == lunch([chore(at(8, 30), at(9, 0))], [church])
}

test "a step is taken back to the one day that has room for it, to the minute" {
  at_work = Away { ..church, leaves_at: 12 * 60, returns_at: 13 * 60 }
  away_times = [asleep] + [1, 2, 3, 4, 6].map(day => Away { ..at_work, day })
  expect cured(lunch([chore(-930, 0)], away_times))
    == lunch([chore(at(7, 30, 5), at(23, 0, 5))], away_times)
  expect cured(lunch([chore(-931, 0)], away_times)) is none
}

test "a dish that's in no clash can be the cure, if it then has the oven on for another" {
  meal = lunch([pork(at(3, 0)), baked(at(11, 0), "Buns", "Bake", 20, 350)], [church])
  expect clashes.in_meal(meal).flat_map(clash => clash.steps) == [StepId { dish: 1, step: 0 }]
  expect curing_start(meal, StepId { dish: 0, step: 0 }) == at(7, 30)
}

test "the week isn't searched for a drag that would leave the oven in the way, as it is now" {
  dishes = [baked(at(11, 0), "Buns", "Bake", 20, 350), baked(at(12, 0), "Tart", "Bake", 20, 350)]
  meal = lunch(dishes, [church])
  expect earliest_to_try(meal, StepId { dish: 1, step: 0 }) == at(11, 0) - 20 - 60 - 15
}
