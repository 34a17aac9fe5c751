// Which steps have to stay back to back when a meal is sorted out.
import ./clashes { heat_clash }
import ./meal { Meal, StepId }

// A step that can't wait, and that went straight on to the next, still does.
pub fn keeps_joins(after: Meal, before: Meal) -> Bool {
  claim never panics

  every dish in 0..before.dishes.size {
    every step in 0..before.dishes[dish].steps.size - 1 {
      not before.dishes[dish].is_coupled(step)
        or (after.has(StepId { dish, step }) and after.dishes[dish].wait_after(step) == 0)
        or is_rushed(before, StepId { dish, step })
    }
  }
}

// The one exception is between two steps of a joined run that leave no time to change the heat.
fn is_rushed(meal: Meal, id: StepId) -> Bool {
  require meal.has(id)

  dish = meal.dishes[id.dish]
  any first in 0..=id.step {
    any last in id.step + 1..dish.steps.size {
      (early, late) = (StepId { ..id, step: first }, StepId { ..id, step: last })
      every i in first..last { dish.is_coupled(i) }
        and heat_clash(meal.kitchen, meal.booking(early), meal.booking(late)) is not none
    }
  }
}
