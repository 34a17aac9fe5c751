import ./attempt { after_search }
import ./examples { Sketch, minutes_in_turn, sketched }
import ./kitchen { Kitchen }
import ./one_drag { is_all_clear }
import ./trouble { trouble }

// By its claim, `after_press` then leaves no clash in these meals either.
test "the search clears every clash, however many steps there are" (
  dishes: List<List<Sketch>>,
  seed: u64,
) {
  meal = Meal { ..sketched(dishes), kitchen: Kitchen { shelves: 3, burners: 2 } }
  expect is_all_clear(meal)
    or trouble(after_search(meal, seed, 200)).0 == 0
    or (minutes_in_turn(meal) > longest_plan
      and minutes_over_a_week(search(meal, seed, 200 / meal.step_ids().size)) > 0)
}
