// One attempt at sorting out some dishes. A press makes one on the whole meal, and ahead.stet makes
// more on parts of it.
import ./meal { Meal }
import ./one_drag { cured, is_all_clear }
import ./search { search }
import ./trouble { accepted }

// The search's layout, unless one drag from the cook's or from that would leave the plan all clear.
pub fn after_search_and_drag(meal: Meal, seed: u64, effort: Int) -> Meal {
  if is_all_clear(meal) { return meal }
  best = after_search(meal, seed, effort)
  if is_all_clear(best) { best } else { cured(meal) else cured(best) else best }
}

// The layout that the random search finds, or the cook's own if that's no worse.
pub fn after_search(meal: Meal, seed: u64, effort: Int) -> Meal {
  accepted(meal, search(meal, seed, effort / meal.step_ids().size))
}
