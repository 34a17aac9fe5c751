// A random search for a layout with no clashes, in which as little as possible waits too long, and
// which stays close to the cook's own. It only proposes times, and may miss better ones.
import random
import ./diary { Diary }
import ./dish { longest_plan }
import ./meal { Meal }
import ./placing { Layout, Starts, Strategy, has_own_turn, place_all }

// A minute of going cold is as bad as moving steps by this many minutes.
const cold_weight = 200
const rounds = 6

// Each round starts by accepting changes for the worse, to get out of a rut, and grows stricter.
pub fn search(meal: Meal, seed: u64, tries: Int) -> Starts {
  var dice = random.new(seed)
  diary = Diary.of(meal)
  leads = diary.leads(meal.kitchen)
  var best = first_strategy(meal, diary)
  var best_cost = cost(meal, diary, best)

  // Joined steps leave fewer choices to try, and take longer to find room for. With away times, a
  // try also has the dial to work out, and its detours to make.
  steps = meal.step_ids().size
  extra = if diary.is_empty() { 0 } else { steps / 3 + place_all(meal, diary, best).detours / 2 }
  round_length = tries * best.turns.size / (steps + extra) / rounds
  for _ in 0..rounds {
    var current = best, current_cost = best_cost
    for left in reverse 0..round_length {
      next = varied(meal, current, leads, edit dice)
      next_cost = cost(meal, diary, next)
      tolerance = 40 * cold_weight * left * left / round_length.pow(2)
      bearable = Cost { ..current_cost, drift: current_cost.drift + dice.below(tolerance + 1) }
      if next_cost > bearable { continue }
      (current, current_cost) = (next, next_cost)
      if current_cost < best_cost { (best, best_cost) = (current, current_cost) }
    }
  }

  place_all(meal, diary, best).starts
}

// The cook's own layout. Steps give way by going earlier, so if that runs out of week, or of time
// at home, they all start again from dinner.
fn first_strategy(meal: Meal, diary: Diary) -> Strategy {
  leaders = meal.bookings().filter(booking => has_own_turn(meal, booking.id))
  turns = leaders.sorted_by(booking => -booking.end).map(booking => booking.id.dish)
  (own, own_cost) = with_best_lead(meal, diary, turns, meal.dishes.map(dish => dish.starts))
  if own_cost.over_a_week == 0 and own_cost.faults == 0 { return own }
  at_dinner = meal.dishes.map(dish => List.filled(dish.steps.size, 0))
  (afresh, its_cost) = with_best_lead(meal, diary, turns, at_dinner)
  if own_cost.over_a_week > 0 or its_cost < own_cost { afresh } else { own }
}

fn with_best_lead(meal: Meal, diary: Diary, turns: [Size], wishes: Starts) -> (Strategy, Cost) {
  tried = diary.leads(meal.kitchen).map(lead => {
    strategy = Strategy { turns, wishes, leads: List.filled(meal.dishes.size, lead) }
    (strategy, cost(meal, diary, strategy))
  })

  tried.min_by(it => it.1) else panic("there's always a lead to try")
}

// Whether the steps could be laid out in a week, if the cook never went away.
pub fn fits_in_a_week(meal: Meal) -> Bool {
  cost(meal, Diary(), first_strategy(meal, Diary())).over_a_week == 0
}

fn minutes_over_a_week(starts: Starts) -> Int { starts.sum(it => max(0, -longest_plan - it[0])) }

// A layout that's longer than a week can't be used at all, so that counts before anything else.
// Then comes needing the cook while she's away, and last, going cold and straying from her layout.
data Cost { over_a_week: Int, faults: Int, drift: Int }
Cost is Ordered

fn cost(meal: Meal, diary: Diary, strategy: Strategy) -> Cost {
  Layout { starts, bookings, .. } = place_all(meal, diary, strategy)
  var total = 0
  for d, dish in meal.dishes {
    for s, step in dish.steps {
      wait = (starts[d].get(s + 1) else 0) - starts[d][s] - step.minutes
      if step.can_wait is some(limit) { total += cold_weight * max(0, wait - limit) }
      total += (starts[d][s] - dish.starts[s]).abs()
    }
  }

  faults = diary.faults(bookings, meal.kitchen)
  Cost { over_a_week: minutes_over_a_week(starts), faults, drift: total }
}

type Change =
  // These two undo earlier changes, which keeps the layout close to the cook's.
  | put_dish_back
  | put_step_back
  // These two take out waiting, so that less goes cold.
  | close_up_dish
  | close_up_step
  // A step wishes for a time within an hour of the cook's, which may leave a gap for another.
  | nudge_step
  // A dish chooses sooner or later, which decides who gives way in a clash.
  | move_turn
  // A dish allows more or less time at home before its bakes, to work the dial.
  | change_lead

// One is drawn from these, so a change that's listed three times is three times as likely. Another
// order would give another layout for the same seed.
const changes_at_home: List<Change> = [
  :put_dish_back, :close_up_dish, :close_up_step, :nudge_step, :put_step_back,
  :move_turn, :move_turn, :move_turn,
]

const changes_with_leads: List<Change> = changes_at_home + [Change.change_lead]

// Makes one small change, at random. A step that wishes to start at dinner goes as late as it can.
fn varied(meal: Meal, take strategy: Strategy, leads: [Int], edit dice: random.Rng) -> Strategy {
  turn = dice.below(strategy.turns.size)
  dish = strategy.turns[turn]
  cooks_starts = meal.dishes[dish].starts
  step = dice.below(cooks_starts.size)
  changes = if leads.size > 1 { changes_with_leads } else { changes_at_home }
  match changes[dice.below(changes.size)] {
    :put_dish_back => strategy.wishes[dish] = cooks_starts
    :put_step_back => strategy.wishes[dish][step] = cooks_starts[step]
    :close_up_dish => strategy.wishes[dish].fill(0)
    :close_up_step => strategy.wishes[dish][step] = 0
    :nudge_step => strategy.wishes[dish][step] = cooks_starts[step] + 5 * (dice.below(25) - 12)
    :move_turn => {
      _ = strategy.turns.remove(turn)
      strategy.turns.insert(dice.below(strategy.turns.size + 1), dish)
    }
    :change_lead => strategy.leads[dish] = leads[dice.below(leads.size)]
  }

  strategy
}
