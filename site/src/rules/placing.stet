// Lays a meal out backward, one step at a time, with each step fitted around those before it.
import ./clashes { heat_clash }
import ./diary { Diary }
import ./dish { Step, longest_plan }
import ./kitchen { Kitchen, Resource }
import ./meal { Booking, Meal, StepId }
import ./oven { Bake, changeover, get_along }
import ./usage { load_at }

// A start for each step of each dish.
pub type Starts = List<List<Int>>

// `turns` names each dish once for each step or run of joined steps, and says in what order they
// get to choose. On its turn a dish places the last that remains, as late as it can up to its wish.
// A dish that places several on one turn has nothing to do on its last turns.
// `leads` has one of the diary's for each dish.
pub data Strategy { turns: List<Size>, wishes: Starts, leads: List<Int> }

// `detours` is how many times a step had to give way to an absence.
pub data Layout { starts: Starts, bookings: List<Booking>, detours: Int }

pub fn has_own_turn(meal: Meal, id: StepId) -> Bool {
  id.step == 0 or not meal.dishes[id.dish].is_coupled(id.step - 1)
}

pub fn place_all(meal: Meal, diary: Diary, strategy: Strategy) -> Layout {
  var starts = strategy.wishes
  var remaining: List<Int> = meal.dishes.map(dish => dish.steps.size)
  var placed = List<Booking>(), detours = 0
  for dish in strategy.turns {
    while remaining[dish] > 0 {
      last = StepId { dish, step: remaining[dish] - 1 }
      var run = run_up_to(meal, last, starts[dish])
      detours += fit(edit run, placed, meal.kitchen, diary, strategy.leads[dish])

      // Steps that the away times leave no room for are still kept clear of the other steps.
      if run[0].start < -longest_plan and not diary.is_empty() {
        run = run_up_to(meal, last, starts[dish])
        fit(edit run, placed, meal.kitchen, Diary(), 0)
      }

      remaining[dish] -= run.size
      for booking in take run {
        starts[dish][booking.id.step] = booking.start
        placed.push(booking)
      }

      // Joined steps that had to be parted still share a turn.
      if has_own_turn(meal, StepId { dish, step: remaining[dish] }) { break }
    }
  }

  Layout { starts, bookings: placed, detours }
}

// A step at its wished time, after those that are joined to it, and any from which its dish should
// stay in the oven through a change of heat. They're placed as one, so that nothing can part them.
fn run_up_to(meal: Meal, last: StepId, starts: [Int]) -> List<Booking> {
  (kitchen, steps) = (meal.kitchen, meal.dishes[last.dish].steps[..])
  deadline = starts.get(last.step + 1) else 0
  wished_end = starts[last.step] + steps[last.step].minutes
  var run = joined_up_to(meal, last, min(wished_end, deadline))
  while run[0].id.step > 0 {
    step = run[0].id.step - 1
    :oven(from, _) = steps[step].place else break
    :oven(to, _) = steps[step + 1].place else break
    change = changeover(kitchen, from, to)
    wishes_to_wait = starts[step] + steps[step].minutes < run[0].start
    can_wait_it_out = (steps[step].can_wait else change) >= change
    if change == 0 or (wishes_to_wait and can_wait_it_out) { break }

    before = joined_up_to(meal, StepId { ..last, step }, run[0].start)
    if not lead_into(edit run, before, kitchen) { break }
  }

  run
}

// A step up to `end`, after the steps that can't wait and that go straight on to it.
fn joined_up_to(meal: Meal, last: StepId, end: Int) -> List<Booking> {
  var run: List<Booking> = [alone(meal, last, end)]
  for step in reverse 0..last.step {
    if not meal.dishes[last.dish].is_coupled(step) { break }
    before = alone(meal, StepId { ..last, step }, run[0].start)
    if not lead_into(edit run, [before], meal.kitchen) { break }
  }

  run
}

// Puts steps straight before a run, unless that would leave no time for a change of heat.
fn lead_into(edit run: List<Booking>, before: [Booking], kitchen: Kitchen) -> Bool {
  if before.last()?.place is some(:oven(range, _)) { run[0].straight_from = range }
  if before.any(early => run.any(late => heat_clash(kitchen, early, late) is not none)) {
    run[0].straight_from = none
    return false
  }

  for i, booking in before { run.insert(i, booking) }
  true
}

// Books a step up to `end`, without counting on the step before to go straight on to it.
fn alone(meal: Meal, id: StepId, end: Int) -> Booking {
  Step { minutes, needs_hands, place, .. } = meal.step(id)
  Booking { id, start: end - minutes, end, needs_hands, place, straight_from: none }
}

// Slides steps earlier together, until nothing is in the way of any of them. Returns the detours.
pub fn fit(
  edit run: List<Booking>,
  placed: [Booking],
  kitchen: Kitchen,
  diary: Diary,
  lead: Int,
) -> ignorable Int {
  var detours = 0
  loop {
    detour = diary.overrun(run, lead, kitchen)
    if detour is not none { detours += run.size }
    minutes = detour else overrun(run, placed, kitchen) else return detours
    slide(edit run, minutes)
  }
}

pub fn slide(edit run: List<Booking>, minutes: Int) {
  for edit booking in run {
    booking = Booking { ..booking, start: booking.start - minutes, end: booking.end - minutes }
  }
}

fn overrun(run: [Booking], placed: [Booking], kitchen: Kitchen) -> Int? {
  for booking in run {
    if earlier_end(booking, placed, kitchen) is some(end) { return booking.end - end }
  }

  none
}

// If a placed step is in the way, returns when this one would have to end to get past it.
fn earlier_end(booking: Booking, placed: [Booking], kitchen: Kitchen) -> Int? {
  bake = Bake.of(booking, kitchen)
  for other in placed {
    if bake is some(mine)
        and Bake.of(other, kitchen) is some(theirs)
        and not get_along(kitchen, mine, theirs) {
      return theirs.start - changeover(kitchen, mine.range, theirs.range)
    }

    if other.end <= booking.start or booking.end <= other.start { continue }
    meeting = max(booking.start, other.start)
    for resource in Resource.all {
      if booking.demand(resource) == 0 or other.demand(resource) == 0 { continue }
      if load_at(placed, resource, meeting) + booking.demand(resource)
          > kitchen.capacity(resource) {
        return placed.filter(it => it.demand_at(resource, meeting) > 0).map(it => it.start).max()
      }
    }
  }

  none
}
