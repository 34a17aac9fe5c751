// What a press of "Sort it out for me" does, and what it promises.
//
// 1. It searches at random for a better layout (search.stet).
// 2. If that isn't all clear, it tries every single drag (one_drag.stet).
// 3. If something still waits too long, it tries making the dishes that keep early (ahead.stet).
//
// The first and the last only propose times, which are checked before they're used (trouble.stet).
import ./ahead { keepers_first }
import ./attempt { after_search, after_search_and_drag }
import ./joins { keeps_joins }
import ./meal { Meal }
import ./one_drag { can_be_cured, cured, is_all_clear }
import ./trouble { accepted, clash_count, is_better, trouble }

// `effort` is roughly how many steps a search places in all, so a large meal has fewer tries.
pub fn after_press(meal: Meal, seed: u64, effort: Int = 300_000) -> Meal {
  claim result.is_retiming_of(meal)
  claim keeps_joins(result, meal)

  // The cook's layout is only ever changed for a better one.
  claim identical(result, meal) or is_better(result, meal)

  // If the search clears the clashes, they stay cleared. That it does is only tested.
  claim if after_search(meal, seed, effort) returns searched and clash_count(searched) == 0 {
    clash_count(result) == 0
  }

  // If trouble is left, no one drag would cure it, either in the cook's layout or in the new one.
  claim is_all_clear(result) or not (can_be_cured(meal) or can_be_cured(result))

  best = after_search_and_drag(meal, seed, effort)
  if best.going_cold().is_empty() { return best }
  early = accepted(meal, keepers_first(meal, seed, effort) else return best)
  if trouble(early) < trouble(best) { cured(early) else early } else { best }
}
