// How much is wrong with a layout, and whether the cook's should give way to one that's proposed.
import ./clashes
import ./joins { keeps_joins }
import ./meal { Meal }
import ./placing { Starts }

// The steps in clashes, and then the minutes by which things wait too long.
pub fn trouble(meal: Meal) -> (Int, Int) {
  claim result.0 == steps_in_clashes(meal) and result.1 == minutes_overdue(meal)

  overdue = meal.step_ids().sum(id => meal.dishes[id.dish].overdue(id.step))
  (clashes.in_meal(meal).sum(clash => clash.steps.size), overdue)
}

// Gives the meal the times that were proposed, if they're better and part no joined steps.
pub fn accepted(meal: Meal, starts: Starts) -> Meal {
  claim result.is_retiming_of(meal) and keeps_joins(result, meal)
  claim identical(result, meal) or is_better(result, meal)

  var proposed = copy meal
  for i in 0..meal.dishes.size { proposed.dishes[i].retime(starts[i]) }
  if keeps_joins(proposed, meal) and trouble(proposed) < trouble(meal) { proposed } else { meal }
}

// It has fewer steps in clashes, or as many and fewer minutes of waiting too long. The number of
// clashes wouldn't do, since crowding that goes on unbroken is one clash however bad it is.
pub spec fn is_better(after: Meal, before: Meal) -> Bool {
  (left, had) = (steps_in_clashes(after), steps_in_clashes(before))
  left < had or (left == had and minutes_overdue(after) < minutes_overdue(before))
}

pub spec fn clash_count(meal: Meal) -> Int { clashes.in_meal(meal).size }

// A step counts once for each clash that it's in.
spec fn steps_in_clashes(meal: Meal) -> Int {
  opaque

  claim result >= 0 and (result == 0) == (clash_count(meal) == 0)

  clashes.in_meal(meal).sum(clash => clash.steps.size)
}

spec fn minutes_overdue(meal: Meal) -> Int {
  opaque

  claim result >= 0
  claim if meal.going_cold() returns cold { (result == 0) == cold.is_empty() }

  meal.step_ids().sum(id => meal.dishes[id.dish].overdue(id.step))
}
