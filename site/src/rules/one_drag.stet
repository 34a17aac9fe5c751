// Whether moving a single step would leave a plan with no clash, and nothing waiting too long.
import ./away { Absence }
import ./away_clashes { is_oven_in_the_way, rules_out }
import ./clashes
import ./dial
import ./dish { is_dragged, lands_ahead, longest_plan }
import ./kitchen { Kitchen, Resource }
import ./meal { Booking, Meal, StepId }
import ./usage { load_at, part_needs_less }

part proofs/one_drag

pub fn is_all_clear(meal: Meal) -> Bool {
  meal.going_cold().is_empty() and clashes.in_meal(meal).is_empty()
}

// It would be all clear if the cook never went away.
fn is_clear_at_home(meal: Meal) -> Bool {
  meal.going_cold().is_empty() and clashes.find(meal.bookings(), meal.kitchen).is_empty()
}

// This covers the keys and a typed time too, which can put a step on any minute.
pub spec fn can_be_cured(meal: Meal) -> Bool {
  any id: StepId {
    meal.has(id) and any start in -longest_plan..=0 { not leaves_trouble(meal, id, start) }
  }
}

spec fn leaves_trouble(meal: Meal, id: StepId, start: Int) -> Bool {
  if meal.with_step_at(id, start) returns moved and is_all_clear(moved) returns is_clear {
    not is_clear
  }
}

// Makes the shortest move that leaves the plan all clear, if there is one.
pub fn cured(meal: Meal) -> Meal? {
  claim if result is some(it) {
    is_all_clear(it) and it.is_retiming_of(meal)
  } else {
    not can_be_cured(meal)
  }

  // A drag parts no joined steps at all.
  claim if result is some(it) {
    every d, dish in meal.dishes {
      every i in 0..dish.steps.size - 1 {
        not dish.is_coupled(i) or it.dishes[d].wait_after(i) == 0
      }
    }
  }

  if is_all_clear(meal) { return copy meal }
  cures = meal.step_ids().filter_map(id => (id, try curing_start(meal, id)))
  (id, start) = try cures.min_by(((step, to)) => (to - meal.booking(step).start).abs())
  (copy meal).with_step_at(id, start)
}

// Tries every minute that could help, nearest first.
fn curing_start(meal: Meal, id: StepId) -> Int? {
  require meal.has(id)
  claim if result is some(start) { is_all_clear(meal.with_step_at(id, start)) }
  claim if result is none and is_all_clear(meal) returns false {
    every start in -longest_plan..=0 { leaves_trouble(meal, id, start) }
  }

  if not are_other_dishes_clear(meal, id) or is_another_dish_ruled_out(meal, id) { return none }

  // What spoiled one minute mostly spoils the next, and those few steps are quick to look at.
  var suspects = List<StepId>()
  var moved = copy meal
  absences = meal.absences()
  earliest = earliest_to_try(meal, id)
  starts = nearest_first(meal.booking(id).start, earliest + 1)
  for done, start in starts {
    invariant every tried in starts[..done] { leaves_trouble(meal, id, tried) }
    invariant are_some_of(meal, suspects) and differs_only_in(id.dish, moved, meal)

    // Each try is one drag from the layout that was given.
    moved.dishes[id.dish] = copy meal.dishes[id.dish]
    moved = moved.with_step_at(id, start)
    if not are_clear(moved, suspects) or is_any_in_the_way(absences, moved, id.dish) { continue }
    if is_all_clear(moved) { return start }
    suspects = culprits(moved)
  }

  if is_all_clear((copy meal).with_step_at(id, earliest)) { earliest } else { none }
}

// The earliest try stands for all the minutes before it.
fn earliest_to_try(meal: Meal, id: StepId) -> Int {
  require meal.has(id)
  claim result >= -longest_plan
  claim if is_all_clear(meal) returns false and leaves_trouble(meal, id, result) {
    every start in -longest_plan..result { leaves_trouble(meal, id, start) }
  }

  earliest = max(-longest_plan, out_of_the_way(meal, id))
  furthest = (copy meal).with_step_at(id, earliest)
  if is_all_clear(furthest) { return earliest }
  if is_clear_at_home(furthest) { return earliest_when_away(meal, id, earliest, furthest) }
  prove every start in -longest_plan..earliest {
    if is_all_clear(meal) returns false { leaves_trouble(meal, id, start) }
  } by {
    no_cure_further_back(meal, id, earliest, furthest, start)
  }

  earliest
}

// Only an away time spoils the `near` layout, so there may be room anywhere in the week. But
// there's none if the steps that stayed put need the cook for the oven, once it has time to go off
// before them.
fn earliest_when_away(meal: Meal, id: StepId, near_start: Int, near: Meal) -> Int {
  proved require is_moved(near, meal, id, near_start)
  proved require near_start == -longest_plan or is_out_of_the_way(meal, id, near_start)
  claim result >= -longest_plan
  claim if is_all_clear(meal) returns false {
    every start in -longest_plan..result { leaves_trouble(meal, id, start) }
  }

  cut = near_start
    + meal.dishes[id.dish].steps[id.step..].sum(step => step.minutes)
    + meal.kitchen.longest_change()
  stayed = near.bookings().filter(booking => booking.start >= cut)
  firings = dial.firings(stayed, meal.kitchen)
  absence =
    meal.absences().first_where(it => is_oven_in_the_way(it, firings)) else return -longest_plan
  earliest = max(-longest_plan, near_start - meal.kitchen.preheating)
  prove every start in -longest_plan..earliest {
    if is_all_clear(meal) returns false { leaves_trouble(meal, id, start) }
  } by {
    no_cure_for_the_oven(meal, id, near_start, near, start, cut, stayed, absence)
  }

  earliest
}

// A drag moves just one dish, so it can't help if the others are in trouble among themselves.
fn are_other_dishes_clear(meal: Meal, id: StepId) -> Bool {
  claim result or every start in -longest_plan..=0 { leaves_trouble(meal, id, start) }

  others = meal.step_ids().filter(other => other.dish != id.dish)
  is_clear = are_clear(meal, others)
  prove every start in -longest_plan..=0 { is_clear or leaves_trouble(meal, id, start) } by {
    if meal.with_step_at(id, start) returns moved { others_stay(meal, moved, others) }
  }

  is_clear
}

// Nor can it help if a step of another dish needs the cook while she's away. The dial is a
// different matter, since any dish can change when that's turned.
fn is_another_dish_ruled_out(meal: Meal, id: StepId) -> Bool {
  claim not result or every start in -longest_plan..=0 { leaves_trouble(meal, id, start) }

  others = meal.step_ids().filter(other => other.dish != id.dish)
  meal.absences().any(absence => others.any(other => rules_out(absence, meal.booking(other))))
}

// This is much quicker than finding every clash. It looks only at one dish, and then at the oven.
fn is_any_in_the_way(absences: [Absence], meal: Meal, dish: Size) -> Bool {
  proved require absences == meal.absences() and dish < meal.dishes.size
  claim not result or not is_all_clear(meal)

  if absences.is_empty() { return false }
  for step in 0..meal.dishes[dish].steps.size {
    booking = meal.booking(StepId { dish, step })
    if absences.any(absence => rules_out(absence, booking)) { return true }
  }

  firings = dial.firings(meal.bookings(), meal.kitchen)
  absences.any(absence => is_oven_in_the_way(absence, firings))
}

// The steps that wait too long, or else those that start the first clash.
fn culprits(meal: Meal) -> List<StepId> {
  claim are_some_of(meal, result)

  cold = meal.going_cold()
  if not cold.is_empty() { return cold }
  found = clashes.find(meal.bookings(), meal.kitchen)
  clash = found.first() else return []
  meal.step_ids().filter(id => clash.steps.has(id) and meal.booking(id).start <= clash.from)
}

// From here a step, with all that it takes along, is clear of everything else by the longest change
// of heat. Going back any further only makes for a longer wait.
fn out_of_the_way(meal: Meal, id: StepId) -> Int {
  require meal.has(id)
  claim is_out_of_the_way(meal, id, result)

  first = meal.dishes.map(dish => dish.starts[0]).min() else 0
  first
    - meal.dishes[id.dish].steps[id.step..].sum(step => step.minutes)
    - meal.kitchen.longest_change()
}

spec fn is_out_of_the_way(meal: Meal, id: StepId, start: Int) -> Bool {
  require meal.has(id)

  end = start + meal.dishes[id.dish].steps[id.step..].sum(step => step.minutes)
  every dish in meal.dishes { end + meal.kitchen.longest_change() <= dish.starts[0] }
}

fn nearest_first(from: Int, earliest: Int) -> List<Int> {
  claim every minute in earliest..=0 { result.has(minute) }

  minutes = List.filled_by(1 - earliest, i => earliest + i)
  prove every minute in earliest..=0 { minutes[minute - earliest] == minute }
  minutes.sorted_by(minute => (minute - from).abs())
}

// Whether these steps would be all clear if they had the kitchen to themselves.
fn are_clear(meal: Meal, ids: [StepId]) -> Bool {
  proved require are_some_of(meal, ids)
  claim result or not is_all_clear(meal)

  proof part_is_workable(meal, ids)
  ids.all(id => meal.dishes[id.dish].overdue(id.step) == 0)
    and clashes.find(ids.map(id => meal.booking(id)), meal.kitchen).is_empty()
}

spec fn are_some_of(meal: Meal, ids: [StepId]) -> Bool {
  every id: StepId { ids.count(listed => listed == id) <= Int(meal.has(id)) }
}
