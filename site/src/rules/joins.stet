// Which steps have to stay back to back when a meal is sorted out.
import ./clashes { heats_agree }
import ./meal { Meal, StepId }

// A step that can't wait, and that went straight on to the next, still does.
pub spec fn keeps_joins(after: Meal, before: Meal) -> Bool {
  every id: StepId {
    if before.has(id) and must_stay_joined(before, id) {
      after.has(id) and after.dishes[id.dish].wait_after(id.step) == 0
    }
  }
}

// The one exception is between two steps of a joined run that leave no time to change the heat.
spec fn must_stay_joined(meal: Meal, id: StepId) -> Bool {
  require meal.has(id)

  dish = meal.dishes[id.dish]
  id.step + 1 < dish.steps.size and dish.is_coupled(id.step) and every first in 0..=id.step {
    every last in id.step + 1..dish.steps.size {
      if every i in first..last { dish.is_coupled(i) } {
        heats_agree(
          meal.kitchen,
          meal.booking(StepId { ..id, step: first }),
          meal.booking(StepId { ..id, step: last }),
        )
      }
    }
  }
}
