// What must never happen to a cook who's told that her plan has no clashes. These claims are worded
// from the dishes as she entered them, so they don't share a slip in the rules' own helpers.
import ./away { Absence, Away }
import ./away_clashes
import ./clashes
import ./dish { Step, longest_plan }
import ./instructions { Instruction, is_a_turn, sets_the_dial, turn }
import ./meal { Booking, Meal, StepId }
import ./oven_plan { OvenPlan }
import ./plates { is_last_out, rules_out_plates }
import ./usage { load_at, part_needs_less }
import ./warmth { is_in_range, warmth_at }

part proofs/safety

// `Meal.bookings` claims the first half, and `clashes.find` claims the second if it finds nothing.
spec fn is_cleared(meal: Meal, bookings: [Booking]) -> Bool {
  meal.is_all_in(bookings) and clashes.is_workable(bookings, meal.kitchen)
}

spec fn step(meal: Meal, id: StepId) -> Step {
  require meal.has(id)

  meal.dishes[id.dish].steps[id.step]
}

spec fn is_under_way(meal: Meal, id: StepId, minute: Int) -> Bool {
  meal.has(id) and 0 <= minute - meal.dishes[id.dish].starts[id.step] < step(meal, id).minutes
}

pub proof fn never_two_jobs_at_once(
  meal: Meal,
  bookings: [Booking],
  a: StepId,
  b: StepId,
  at: Int,
) {
  require is_cleared(meal, bookings)
  require a != b and is_under_way(meal, a, at) and is_under_way(meal, b, at)
  claim not (step(meal, a).needs_hands and step(meal, b).needs_hands)

  i = bookings.find(meal.booking(a)) else return
  j = bookings.find(meal.booking(b)) else return
  load_counts_both(bookings, min(i, j), max(i, j), at)
}

proof fn load_counts_both(bookings: [Booking], i: Int, j: Int, at: Int) {
  require 0 <= i < j < bookings.size
  claim load_at(bookings, :hands, at)
    >= bookings[i].demand_at(:hands, at) + bookings[j].demand_at(:hands, at)
}

spec fn are_under_way(meal: Meal, ids: [StepId], minute: Int) -> Bool {
  ids.all_distinct(id => id) and every id in ids { is_under_way(meal, id, minute) }
}

// Whichever pans are on the heat at one minute, there's a burner for each.
pub proof fn never_runs_out_of_burners(meal: Meal, bookings: [Booking], pans: [StepId], at: Int) {
  require is_cleared(meal, bookings) and are_under_way(meal, pans, at)
  require every pan in pans { step(meal, pan).place is :burner }
  claim pans.size <= meal.kitchen.burners

  part_needs_less(pans.map(pan => meal.booking(pan)), bookings, :burners, at)
}

// Whichever dishes are in the oven at one minute, they take up no more shelves than it has.
pub proof fn never_overfills_the_oven(meal: Meal, bookings: [Booking], trays: [StepId], at: Int) {
  require is_cleared(meal, bookings) and are_under_way(meal, trays, at)
  claim trays.sum(tray => halves_taken(step(meal, tray))) <= 2 * meal.kitchen.shelves

  part_needs_less(trays.map(tray => meal.booking(tray)), bookings, :shelves, at)
  prove trays.sum(tray => halves_taken(step(meal, tray)))
    == load_at(trays.map(tray => meal.booking(tray)), :shelves, at)
}

spec fn halves_taken(tray: Step) -> Int {
  if tray.place is :oven(_, room) { room.halves } else { 0 }
}

// The opening minutes of a step in which the oven is on its way from the same dish's last step.
spec fn own_change(meal: Meal, id: StepId) -> Int {
  require meal.has(id)

  if id.step == 0 { return 0 }
  dish = meal.dishes[id.dish]
  before = dish.steps[id.step - 1]
  :oven(from, _) = before.place else return 0
  :oven(to, _) = step(meal, id).place else return 0
  up = (to.low - from.high) * meal.kitchen.warming
  down = (from.low - to.high) * meal.kitchen.cooling
  stays_in = dish.starts[id.step - 1] + before.minutes == dish.starts[id.step]
  if stays_in and 0 < max(up, down) <= step(meal, id).minutes { max(up, down) } else { 0 }
}

spec fn needs_its_range(meal: Meal, id: StepId, moment: Int) -> Bool {
  meal.has(id)
    and own_change(meal, id)
      <= moment - meal.dishes[id.dish].starts[id.step]
      <= step(meal, id).minutes
}

// Take any moment of a cooler bake and any moment of a hotter one, right to their ends, but outside
// their own changes of heat. The oven never has to get from one to the other faster than it can.
pub proof fn never_rushes_the_oven(
  meal: Meal,
  bookings: [Booking],
  cool: StepId,
  hot: StepId,
  cool_at: Int,
  hot_at: Int,
) {
  require is_cleared(meal, bookings)
  require needs_its_range(meal, cool, cool_at) and needs_its_range(meal, hot, hot_at)
  claim if step(meal, cool).place is :oven(lower, _)
      and step(meal, hot).place is :oven(higher, _)
      and lower.high < higher.low {
    hot_at - cool_at >= (higher.low - lower.high) * meal.kitchen.warming
      or cool_at - hot_at >= (higher.low - lower.high) * meal.kitchen.cooling
  }
}

// The page finds no clash of heats, and these are the lines that it prints.
spec fn is_printed(meal: Meal, lines: [Instruction]) -> Bool {
  instructions.list(meal) returns _
    and lines == instructions.list(meal)
    and clashes.all_heats_agree(meal.bookings(), meal.kitchen)
}

// A cook who follows the list has the oven within a step's range at every moment that it's needed.
pub proof fn never_bakes_at_the_wrong_heat(meal: Meal, lines: [Instruction], id: StepId, at: Int) {
  require is_printed(meal, lines) and needs_its_range(meal, id, at)
  claim if step(meal, id).place is :oven(range, _) { is_in_range(lines, meal.kitchen, range, at) }

  (bookings, kitchen) = (meal.bookings(), meal.kitchen)
  warmth.bakes_in_range(lines, OvenPlan.of(meal).firings, bookings, kitchen, meal.booking(id), at)
}

// Even during its own change of heat, a dish is never in an oven that's off or still preheating.
pub proof fn never_bakes_in_a_cold_oven(meal: Meal, lines: [Instruction], id: StepId, at: Int) {
  require is_printed(meal, lines) and is_under_way(meal, id, at)
  require step(meal, id).place is :oven(_, _)
  claim warmth_at(lines, meal.kitchen, at) is not none

  if needs_its_range(meal, id, at) {
    never_bakes_at_the_wrong_heat(meal, lines, id, at)
  } else {
    (bookings, kitchen) = (meal.bookings(), meal.kitchen)
    before = meal.booking(StepId { ..id, step: id.step - 1 })
    warmth.stays_on(
      lines,
      OvenPlan.of(meal).firings,
      bookings,
      kitchen,
      before,
      meal.booking(id),
      at,
    )
  }
}

// The list never says to do two different things to the dial in one minute.
pub proof fn never_two_turns_at_once(
  meal: Meal,
  lines: [Instruction],
  a: Instruction,
  b: Instruction,
) {
  require is_printed(meal, lines) and lines.has(a) and lines.has(b)
  require a.action.is_for_the_dial() and b.action.is_for_the_dial()
  claim a == b or a.at != b.at

  oven = OvenPlan.of(meal)
  warmth.switching_off_comes_last(oven.firings, meal.kitchen)
  if is_a_turn(a, oven.firings) and is_a_turn(b, oven.firings) {
    warmth.one_turn_at_a_time(oven.firings, meal.kitchen, a, b)
  }
}

// An oven step ends in this minute, and none ends any later.
spec fn ends_the_baking(meal: Meal, minute: Int) -> Bool {
  any id: StepId { baked_until(meal, id) == minute }
    and every id: StepId { (baked_until(meal, id) else minute) <= minute }
}

spec fn baked_until(meal: Meal, id: StepId) -> Int? {
  if not meal.has(id) or step(meal, id).place is not :oven(_, _) { return none }
  meal.dishes[id.dish].starts[id.step] + step(meal, id).minutes
}

// She's out on both sides of dinner, or for some minute from `at` until then with no oven allowed.
spec fn keeps_her_from_plates(meal: Meal, away: Away, days_before: Size, at: Int) -> Bool {
  (is_out(meal, away, days_before, -1) and is_out(meal, away, days_before, 0))
    or (not away.oven_may_stay_on
      and any minute in at..0 { is_out(meal, away, days_before, minute) })
}

spec fn cannot_see_to_plates(meal: Meal, at: Int) -> Bool {
  any away in meal.away_times {
    any days_before: Size { keeps_her_from_plates(meal, away, days_before, at) }
  }
}

spec fn wants_plates_at(meal: Meal, at: Int) -> Bool {
  meal.kitchen.warms_plates and -120 <= at < 0 and ends_the_baking(meal, at)
}

// Clash or no clash, the plates are warmed just when she has asked for that, the last oven step
// ends in the two hours before dinner, and she can see to them. The oven then goes off at dinner.
pub proof fn never_warms_plates_unasked(meal: Meal, lines: [Instruction], at: Int) {
  require instructions.list(meal) returns _ and lines == instructions.list(meal)

  spec is_listed = lines.has(Instruction { at, action: :warm_plates })
  claim is_listed == (wants_plates_at(meal, at) and not cannot_see_to_plates(meal, at))
  claim if is_listed { lines.has(Instruction { at: 0, action: :switch_off }) }

  last_out_ends_the_baking(meal, meal.bookings(), at)
  if -120 <= at < 0 { plates_go_by_the_clock(meal, at) }
}

// She's told that the plates are skipped just when they are, and never that it's for an away time
// which isn't in their way.
pub proof fn never_skips_plates_unsaid(meal: Meal, oven: OvenPlan, at: Int) {
  require OvenPlan.of(meal) returns _ and oven == OvenPlan.of(meal)
  claim if wants_plates_at(meal, at) {
    (oven.plates is :skipped(_)) == cannot_see_to_plates(meal, at)
  }

  claim if oven.plates is :skipped(absence) {
    meal.absences().has(absence) and any out in -120..0 {
      wants_plates_at(meal, out) and rules_out_plates(absence, out)
    }
  }

  last_out_ends_the_baking(meal, meal.bookings(), at)
  last = oven.firings.last() else return
  last_out_ends_the_baking(meal, meal.bookings(), last.off_at)
  if wants_plates_at(meal, at) { plates_go_by_the_clock(meal, at) }
}

// She never sits down to dinner with the oven on.
pub proof fn never_forgets_the_oven(meal: Meal, lines: [Instruction]) {
  require is_printed(meal, lines)
  claim if lines.last_where(it => it.action.is_for_the_dial()) is some(last) {
    last.action is :switch_off and last.at <= 0
  }

  line = lines.last_where(it => it.action.is_for_the_dial()) else return
  prove every booking in meal.bookings() { booking.end <= 0 }
  prove every firing in OvenPlan.of(meal).firings { firing.off_at <= 0 }
  prove every firing in OvenPlan.of(meal).firings {
    every i in 0..firing.holds.size { line != turn(firing, i) }
  } by {
    warmth.turns_go_by_time(firing, meal.kitchen, i, firing.holds.size)
    prove any it in lines { it.action.is_for_the_dial() and it.at == firing.off_at }
  }
}

// The page finds no clash of any kind, and these are the lines that it prints.
spec fn is_trusted(meal: Meal, lines: [Instruction]) -> Bool {
  instructions.list(meal) returns _
    and lines == instructions.list(meal)
    and clashes.in_meal(meal) returns _
    and clashes.in_meal(meal).is_empty()
}

// She left on this one of an away time's days, and by the clock she's gone for all of this minute.
spec fn is_out(meal: Meal, away: Away, days_before: Size, minute: Int) -> Bool {
  since_midnight = days_before * 24 * 60 + meal.served_at + minute
  back_at = if away.returns_at < away.leaves_at {
    away.returns_at + 24 * 60
  } else {
    away.returns_at
  }

  meal.away_times.has(away)
    and (away.day is none or away.day == days_before)
    and away.leaves_at <= since_midnight < back_at
}

// The list asks nothing of a cook who has already left, and isn't back yet.
pub proof fn never_calls_her_back(
  meal: Meal,
  lines: [Instruction],
  away: Away,
  days_before: Size,
  line: Instruction,
) {
  require is_trusted(meal, lines) and lines.has(line)
  require is_out(meal, away, days_before, line.at - 1) and is_out(meal, away, days_before, line.at)
  claim line.action is :serve | :leave(_)

  if line.action is :serve | :leave(_) { return }
  is_in_the_week(meal, lines, line)
  has_an_absence(meal, away, days_before, line.at)
  absence = meal.absences().first_where(it => is_for(it, meal, away, days_before)) else return
  prove absence.has(line.at)
  if line.action is :begin(id) | :take_out(id) | :take_off(id) {
    prove not away_clashes.rules_out(absence, meal.booking(id))
    prove lines.count(it => it.action == line.action) > 0
  }
}

// Whatever goes on while she's out needs neither her hands nor a burner, nor an oven that she
// hasn't allowed.
pub proof fn never_leaves_a_pan_on(
  meal: Meal,
  lines: [Instruction],
  away: Away,
  days_before: Size,
  id: StepId,
  at: Int,
) {
  require is_trusted(meal, lines)
    and is_out(meal, away, days_before, at)
    and is_under_way(meal, id, at)
  claim not step(meal, id).needs_hands and step(meal, id).place is not :burner
  claim away.oven_may_stay_on or step(meal, id).place is :counter

  has_an_absence(meal, away, days_before, at)
}

// Unless she has allowed it, the last thing that the list had her do to the oven was switch it off.
pub proof fn never_leaves_the_oven_on(
  meal: Meal,
  lines: [Instruction],
  away: Away,
  days_before: Size,
  at: Int,
) {
  require is_trusted(meal, lines)
    and is_out(meal, away, days_before, at)
    and not away.oven_may_stay_on
  claim if lines.last_where(it => it.action.is_for_the_dial() and it.at <= at) is some(last) {
    last.action is :switch_off
  }

  line = lines.last_where(it => it.action.is_for_the_dial() and it.at <= at) else return
  is_in_the_week(meal, lines, line)
  has_an_absence(meal, away, days_before, at)
  prove every firing in OvenPlan.of(meal).firings {
    every i in 0..firing.holds.size { line != turn(firing, i) }
  } by {
    warmth.turns_go_by_time(firing, meal.kitchen, 0, i)
    warmth.turns_go_by_time(firing, meal.kitchen, i, firing.holds.size)
    prove any it in lines { it.action.is_for_the_dial() and it.at == firing.off_at }
  }
}
