import ./dish { Dish, Step }
import ./examples { oven_at, single }

fn by_hand(start: Int, end: Int) -> Dish { single(start, end, needs_hands: true) }

test "the shortest move that cures a plan is the one that's made" {
  expect cured(Meal { dishes: [by_hand(-10, 0), by_hand(-38, -7)] })
    == Meal { dishes: [by_hand(-10, 0), by_hand(-41, -10)] }
}

test "a gap is found if it's days away and fits to the minute, but not if it's a minute short" {
  week: List<Dish> = [by_hand(-longest_plan, -5013), by_hand(-5003, -2000), by_hand(-2000, 0)]
  expect cured(Meal { dishes: week + [by_hand(-10, 0)] })
    == Meal { dishes: week + [by_hand(-5013, -5003)] }
  expect cured(Meal { dishes: week + [by_hand(-11, 0)] }) is none
}

test "two separate clashes take more than one drag" {
  dishes = [by_hand(-10, 0), by_hand(-10, 0), by_hand(-90, -80), by_hand(-90, -80)]
  expect cured(Meal { dishes }) is none
}

test "a step is taken back as far as the longest change of heat needs" {
  steps = [Step { name: "Dry", minutes: 90, place: oven_at(200, 200), can_wait: 0 }]
  meringue = Dish("Meringue", "", steps) else panic("the step fits")
  expect cured(Meal { dishes: [meringue, single(-10, 0, oven_at(500, 500))] })
    == Meal { dishes: [meringue, single(-160, -150, oven_at(500, 500))] }
}
