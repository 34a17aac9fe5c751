// Searches for a layout with no clashes, in which as little as possible waits too long, and which
// stays close to the cook's own. It may miss a better one, but what it finds is checked, and if
// that isn't all clear, every single drag is tried, and then making the dishes that keep early.
import random
import ./ahead { keepers_first }
import ./clashes
import ./diary { Diary }
import ./dish { longest_plan }
import ./joins { keeps_joins }
import ./meal { Meal }
import ./one_drag { can_be_cured, cured, is_all_clear }
import ./placing { Layout, Starts, Strategy, has_own_turn, place_all }

// `effort` is roughly how many steps a search places in all, so a large meal has fewer tries.
pub fn untangled(meal: Meal, seed: u64, effort: Int = 300_000) -> Meal {
  claim result.is_retiming_of(meal)
  claim keeps_joins(result, meal)

  // The cook's layout is only ever changed for a better one.
  claim identical(result, meal) or is_better(result, meal)

  // If the search clears the clashes, they stay cleared. That it does is only tested.
  claim if improved(meal, seed, effort) returns searched and clash_count(searched) == 0 {
    clash_count(result) == 0
  }

  // If trouble is left, no one drag would cure it, either in the cook's layout or in the new one.
  claim is_all_clear(result) or not (can_be_cured(meal) or can_be_cured(result))

  best = rearranged(meal, seed, effort)
  if best.going_cold().is_empty() { return best }
  early = accepted(meal, keepers_first(meal, seed, effort) else return best)
  if trouble(early) < trouble(best) { cured(early) else early } else { best }
}

// One search, which is finished off by a drag if that will leave the plan all clear.
pub fn rearranged(meal: Meal, seed: u64, effort: Int) -> Meal {
  if is_all_clear(meal) { return meal }
  best = improved(meal, seed, effort)
  if is_all_clear(best) { best } else { cured(meal) else cured(best) else best }
}

// It has fewer steps in clashes, or as many and fewer minutes of waiting too long. The number of
// clashes wouldn't do, since crowding that goes on unbroken is one clash however bad it is.
spec fn is_better(after: Meal, before: Meal) -> Bool {
  (left, had) = (steps_in_clashes(after), steps_in_clashes(before))
  left < had or (left == had and minutes_overdue(after) < minutes_overdue(before))
}

spec fn clash_count(meal: Meal) -> Int { clashes.in_meal(meal).size }

// A step counts once for each clash that it's in.
spec fn steps_in_clashes(meal: Meal) -> Int {
  opaque

  claim result >= 0 and (result == 0) == (clash_count(meal) == 0)

  clashes.in_meal(meal).sum(clash => clash.steps.size)
}

spec fn minutes_overdue(meal: Meal) -> Int {
  opaque

  claim result >= 0
  claim if meal.going_cold() returns cold { (result == 0) == cold.is_empty() }

  meal.step_ids().sum(id => meal.dishes[id.dish].overdue(id.step))
}

fn improved(meal: Meal, seed: u64, effort: Int) -> Meal {
  accepted(meal, search(meal, seed, effort / meal.step_ids().size))
}

// Gives the meal the times that were proposed, if they're better and part no joined steps.
fn accepted(meal: Meal, starts: Starts) -> Meal {
  claim result.is_retiming_of(meal) and keeps_joins(result, meal)
  claim identical(result, meal) or is_better(result, meal)

  var proposed = copy meal
  for i in 0..meal.dishes.size { proposed.dishes[i].retime(starts[i]) }
  if keeps_joins(proposed, meal) and trouble(proposed) < trouble(meal) { proposed } else { meal }
}

// The steps in clashes, and then the minutes by which things wait too long.
pub fn trouble(meal: Meal) -> (Int, Int) {
  claim result.0 == steps_in_clashes(meal) and result.1 == minutes_overdue(meal)

  overdue = meal.step_ids().sum(id => meal.dishes[id.dish].overdue(id.step))
  (clashes.in_meal(meal).sum(clash => clash.steps.size), overdue)
}

// A minute of going cold is as bad as moving steps by this many minutes.
const cold_weight = 200
const rounds = 6

// Each round starts by accepting changes for the worse, to get out of a rut, and grows stricter.
fn search(meal: Meal, seed: u64, tries: Int) -> Starts {
  var dice = random.new(seed)
  diary = Diary.of(meal)
  leads = diary.leads(meal.kitchen)
  var best = first_strategy(meal, diary)
  var best_cost = cost(meal, diary, best)

  // Joined steps leave fewer choices to try, and take longer to find room for. With away times, a
  // try also has the dial to work out, and its detours to make.
  steps = meal.step_ids().size
  extra = if diary.is_empty() { 0 } else { steps / 3 + place_all(meal, diary, best).detours / 2 }
  round_length = tries * best.turns.size / (steps + extra) / rounds
  for _ in 0..rounds {
    var current = best, current_cost = best_cost
    for left in reverse 0..round_length {
      next = varied(meal, current, leads, edit dice)
      next_cost = cost(meal, diary, next)
      tolerance = 40 * cold_weight * left * left / round_length.pow(2)
      bearable = Cost { ..current_cost, drift: current_cost.drift + dice.below(tolerance + 1) }
      if next_cost > bearable { continue }
      (current, current_cost) = (next, next_cost)
      if current_cost < best_cost { (best, best_cost) = (current, current_cost) }
    }
  }

  place_all(meal, diary, best).starts
}

// The cook's own layout. Steps give way by going earlier, so if that runs out of week, or of time
// at home, they all start again from dinner.
fn first_strategy(meal: Meal, diary: Diary) -> Strategy {
  leaders = meal.bookings().filter(booking => has_own_turn(meal, booking.id))
  turns = leaders.sorted_by(booking => -booking.end).map(booking => booking.id.dish)
  (own, own_cost) = with_best_lead(meal, diary, turns, meal.dishes.map(dish => dish.starts))
  if own_cost.over_a_week == 0 and own_cost.faults == 0 { return own }
  at_dinner = meal.dishes.map(dish => List.filled(dish.steps.size, 0))
  (afresh, its_cost) = with_best_lead(meal, diary, turns, at_dinner)
  if own_cost.over_a_week > 0 or its_cost < own_cost { afresh } else { own }
}

fn with_best_lead(meal: Meal, diary: Diary, turns: [Size], wishes: Starts) -> (Strategy, Cost) {
  tried = diary.leads(meal.kitchen).map(lead => {
    strategy = Strategy { turns, wishes, leads: List.filled(meal.dishes.size, lead) }
    (strategy, cost(meal, diary, strategy))
  })

  tried.min_by(it => it.1) else panic("there's always a lead to try")
}

// Whether the steps could be laid out in a week, if the cook never went away.
pub fn fits_in_a_week(meal: Meal) -> Bool {
  cost(meal, Diary(), first_strategy(meal, Diary())).over_a_week == 0
}

fn minutes_over_a_week(starts: Starts) -> Int { starts.sum(it => max(0, -longest_plan - it[0])) }

// A layout that's longer than a week can't be used at all, so that counts before anything else.
// Then comes needing the cook while she's away, and last, going cold and straying from her layout.
data Cost { over_a_week: Int, faults: Int, drift: Int }
Cost is Ordered

fn cost(meal: Meal, diary: Diary, strategy: Strategy) -> Cost {
  Layout { starts, bookings, .. } = place_all(meal, diary, strategy)
  var total = 0
  for d, dish in meal.dishes {
    for s, step in dish.steps {
      wait = (starts[d].get(s + 1) else 0) - starts[d][s] - step.minutes
      if step.can_wait is some(limit) { total += cold_weight * max(0, wait - limit) }
      total += (starts[d][s] - dish.starts[s]).abs()
    }
  }

  faults = diary.faults(bookings, meal.kitchen)
  Cost { over_a_week: minutes_over_a_week(starts), faults, drift: total }
}

// Makes one small change, at random.
fn varied(meal: Meal, take strategy: Strategy, leads: [Int], edit dice: random.Rng) -> Strategy {
  turn = dice.below(strategy.turns.size)
  dish = strategy.turns[turn]
  step = dice.below(meal.dishes[dish].steps.size)
  match dice.below(if leads.size > 1 { 9 } else { 8 }) {
    0 => strategy.wishes[dish] = meal.dishes[dish].starts
    1 => strategy.wishes[dish].fill(0)
    2 => strategy.wishes[dish][step] = 0
    3 => strategy.wishes[dish][step] = meal.dishes[dish].starts[step] + 5 * (dice.below(25) - 12)
    4 => strategy.wishes[dish][step] = meal.dishes[dish].starts[step]
    8 => strategy.leads[dish] = leads[dice.below(leads.size)]
    else => {
      _ = strategy.turns.remove(turn)
      strategy.turns.insert(dice.below(strategy.turns.size + 1), dish)
    }
  }

  strategy
}
