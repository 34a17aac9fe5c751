import ../recipes
import ./examples { Sketch, big_turkey, ham, oven_at, single, sketched, two_heat_pie }
import ./kitchen { Kitchen }

test "all twelve recipes get through two shelves, with nothing left too long" {
  expect trouble(untangled(Meal { dishes: recipes.all }, 0)) == (0, 0)
}

test "a dish that's in nobody's way stays where the cook put it" {
  var meal = recipes.sample_meal()
  meal.dishes[5].move_step(2, -1200)
  sorted_out = untangled(meal, 0)
  expect trouble(sorted_out) == (0, 0) and sorted_out.dishes[5] == meal.dishes[5]
}

test "a dish with two heats is left in the oven while other clashes are cleared" {
  by_hand = single(-10, 0, needs_hands: true)
  meal = Meal { dishes: [each(two_heat_pie(), ham()), by_hand, by_hand] }
  sorted_out = untangled(meal, 0, effort: 2000)
  expect trouble(sorted_out) == (0, 0) and sorted_out.dishes[0] == meal.dishes[0]
}

test "a pie is baked before a turkey that fills the oven, whatever the seed" {
  meal = Meal { dishes: [big_turkey(), each(recipes.all[5], two_heat_pie())] }
  expect trouble(untangled(meal, u64(each(0..5)))) == (0, 0)
}

test "a layout that the search leaves one drag short is finished off" {
  by_hand = single(-100, -90, needs_hands: true)
  meal = Meal { dishes: [big_turkey(), recipes.all[5], by_hand, by_hand] }
  expect cured(meal) is none and trouble(untangled(meal, 0, effort: 0)) == (0, 0)
}

test "a dish that's too big for the oven doesn't stop the other clashes from being cleared" {
  by_hand = single(-10, 0, needs_hands: true)
  meal = Meal { dishes: [single(-60, 0, oven_at(350, 350, :three_shelves)), by_hand, by_hand] }
  expect trouble(meal) == (2, 0) and trouble(untangled(meal, 0, effort: 500)) == (1, 0)
}

test "every clash is cleared if each dish fits by itself" (dishes: List<List<Sketch>>, seed: u64) {
  meal = Meal { ..sketched(dishes), kitchen: Kitchen { shelves: 3, burners: 2 } }
  expect is_all_clear(meal) or trouble(improved(meal, seed, 200)).0 == 0
}

// The search is given no effort, so that it misses as much as it can.
test "an all-clear plan that's spoiled by a drag is cleared again, if dragging back would do it" (
  dishes: List<List<Sketch>>,
  drags: List<(u8, u8)>,
) {
  var clear = Meal { dishes: [] }
  for dish in sketched(dishes).dishes {
    clear.dishes.push(dish)
    if trouble(clear) != (0, 0) { _ = clear.dishes.pop() }
  }

  bookings = clear.bookings()
  if bookings.is_empty() { return }
  for (pick, before_dinner) in drags {
    dragged = bookings[Int(pick) % bookings.size]
    spoiled = clear.with_step_at(dragged.id, -Int(before_dinner))
    if trouble(spoiled.with_step_at(dragged.id, dragged.start)) == (0, 0) {
      expect trouble(untangled(spoiled, 0, effort: 0)) == (0, 0)
    }
  }
}
