// Whether moving a single step would leave a plan with no clash, and nothing waiting too long.
import ./clashes
import ./dish { longest_plan }
import ./meal { Meal, StepId }

pub fn is_all_clear(meal: Meal) -> Bool {
  meal.going_cold().is_empty() and clashes.find(meal.bookings(), meal.kitchen).is_empty()
}

// This covers the keys and a typed time too, which can put a step on any minute.
pub spec fn can_be_cured(meal: Meal) -> Bool {
  any id: StepId {
    meal.has(id) and any start in -longest_plan..=0 { is_all_clear(meal.with_step_at(id, start)) }
  }
}
