// The one merged list of what to do, and when.
import ./away { Absence }
import ./dial { Firing }
import ./dish { Place }
import ./heat { Heat }
import ./meal { Meal, StepId }
import ./oven_plan { OvenPlan }

pub type Action =
  | begin(StepId)
  | take_out(StepId)
  | take_off(StepId)
  | preheat(Heat)
  | turn_up(Heat)
  | turn_down(Heat)
  | warm_plates
  | switch_off
  | serve
  | leave(Absence)

pub data Instruction { at: Int, action: Action }

pub fn list(meal: Meal) -> List<Instruction> {
  // Every step is listed exactly once, and at its own time.
  claim every id: StepId { times_listed(result, :begin(id)) == Int(meal.has(id)) }

  // So is each time that a dish comes out of the oven, or off the heat.
  claim has_each_removal(meal, result)
  claim every line in result { is_on_time(meal, line) }
  claim are_in_order(result)

  // safety.stet goes on from this, to show that following the list gives every dish its range.
  claim meal.bookings() returns _ and meal.absences() returns _ and OvenPlan.of(meal) returns _
  claim sets_the_dial(result, OvenPlan.of(meal))

  in_order(meal, all_lines(meal))
}

// They go by time, and within a minute, dishes come out before any step begins.
pub spec fn are_in_order(lines: [Instruction]) -> Bool {
  every j, later in lines {
    every i in 0..j {
      if lines[i].action is :begin(_) and later.action is :take_out(_) | :take_off(_) {
        lines[i].at < later.at
      } else {
        lines[i].at <= later.at
      }
    }
  }
}

spec fn times_listed(lines: [Instruction], action: Action) -> Int {
  lines.count(line => line.action == action)
}

spec fn is_on_time(meal: Meal, line: Instruction) -> Bool {
  match line.action {
    :begin(id) => meal.has(id) and line.at == meal.dishes[id.dish].starts[id.step]
    :take_out(id) | :take_off(id) => meal.has(id)
      and line.at
        == meal.dishes[id.dish].starts[id.step] + meal.dishes[id.dish].steps[id.step].minutes
    :leave(absence) => line.at == absence.from
    else => true
  }
}

spec fn has_each_removal(meal: Meal, lines: [Instruction]) -> Bool {
  every id: StepId {
    times_listed(lines, :take_out(id)) == Int(comes_out(meal, id))
      and times_listed(lines, :take_off(id)) == Int(comes_off(meal, id))
  }
}

spec fn comes_out(meal: Meal, id: StepId) -> Bool {
  journey(meal, id) is some((:oven(_, _), :counter | :burner))
}

spec fn comes_off(meal: Meal, id: StepId) -> Bool {
  journey(meal, id) is some((:burner, :counter | :oven(_, _)))
}

// Where a dish is during a step, and where it is just afterward. It does any waiting on the
// counter.
spec fn journey(meal: Meal, id: StepId) -> (Place, Place)? {
  if not meal.has(id) { return none }
  dish = meal.dishes[id.dish]
  step = dish.steps[id.step]
  goes_on = id.step + 1 < dish.steps.size
    and dish.starts[id.step + 1] == dish.starts[id.step] + step.minutes
  (step.place, if goes_on { dish.steps[id.step + 1].place } else { :counter })
}

fn all_lines(meal: Meal) -> List<Instruction> {
  claim every id: StepId { times_listed(result, :begin(id)) == Int(meal.has(id)) }
  claim has_each_removal(meal, result)
  claim every line in result { is_on_time(meal, line) }
  claim meal.bookings() returns _ and meal.absences() returns _ and OvenPlan.of(meal) returns _
  claim sets_the_dial(result, OvenPlan.of(meal))

  (begun, removed) = (beginnings(meal), removals(meal))
  turns = oven_settings(OvenPlan.of(meal))
  dinner = Instruction { at: 0, action: :serve }
  gone = leavings(meal, (begun + turns).map(line => line.at).min() else 0)
  prove every action: Action {
    times_listed(begun + removed + turns + [dinner] + gone, action) == match action {
      :begin(_) => times_listed(begun, action)
      :take_out(_) | :take_off(_) => times_listed(removed, action)
      :serve => 1
      :leave(_) => times_listed(gone, action)
      else => times_listed(turns, action)
    }
  }

  begun + removed + turns + [dinner] + gone
}

fn in_order(meal: Meal, take lines: List<Instruction>) -> List<Instruction> {
  claim is_permutation(result, old lines) and are_in_order(result)
  claim every action: Action {
    times_listed(result, action) == times_listed(old lines, action)
  }

  lines.sort_by(line => (line.at, rank(meal, line.action)))
  lines
}

// Within one minute, room is made first, and a job that ties up the cook's hands comes after the
// others. She leaves when they've all been done.
fn rank(meal: Meal, action: Action) -> Int {
  claim result >= 0 and (result == 0) == (action is :take_out(_) | :take_off(_))

  match action {
    :take_out(_) | :take_off(_) => 0
    :preheat(_) | :turn_up(_) | :turn_down(_) | :warm_plates | :switch_off => 1
    :begin(id) => if meal.booking(id).needs_hands { 3 } else { 2 }
    :serve | :leave(_) => 4
  }
}

fn beginnings(meal: Meal) -> List<Instruction> {
  claim every id: StepId { times_listed(result, :begin(id)) == Int(meal.has(id)) }

  claim every line in result { line.action is :begin(_) and is_on_time(meal, line) }

  ids = meal.step_ids()
  var lines = List<Instruction>()
  for done, next in ids {
    invariant every id: StepId {
      times_listed(lines, :begin(id)) == ids[..done].count(listed => listed == id)
    }

    lines.push(Instruction { at: meal.booking(next).start, action: :begin(next) })
  }

  lines
}

fn removals(meal: Meal) -> List<Instruction> {
  claim has_each_removal(meal, result)
  claim every line in result {
    line.action is :take_out(_) | :take_off(_) and is_on_time(meal, line)
  }

  ids = meal.step_ids()
  var lines = List<Instruction>()
  for done, next in ids {
    invariant every id: StepId {
      times_listed(lines, :take_out(id))
        == if comes_out(meal, id) { ids[..done].count(listed => listed == id) } else { 0 }
    }

    invariant every id: StepId {
      times_listed(lines, :take_off(id))
        == if comes_off(meal, id) { ids[..done].count(listed => listed == id) } else { 0 }
    }

    if removal(meal, next) is some(line) { lines.push(line) }
  }

  lines
}

// A dish stays where it is if its next step goes straight on in the same place.
fn removal(meal: Meal, id: StepId) -> Instruction? {
  booking = meal.booking(id)
  next = StepId { ..id, step: id.step + 1 }
  goes_on = meal.has(next) and meal.booking(next).start == booking.end
  next_place = if goes_on { meal.booking(next).place } else { :counter }
  action: Action = match booking.place {
    :oven(_, _) if next_place is not :oven(_, _) => :take_out(id)
    :burner if next_place is not :burner => :take_off(id)
    else => return none
  }

  Instruction { at: booking.end, action }
}

// Each time that the cook leaves, from the list's first minute until before dinner.
fn leavings(meal: Meal, first: Int) -> List<Instruction> {
  claim every line in result { line.action is :leave(_) and is_on_time(meal, line) }

  listed = meal.absences().filter(absence => first <= absence.from < 0)
  listed.map(absence => Instruction { at: absence.from, action: :leave(absence) })
}

pub spec fn Action.is_for_the_dial(self) -> Bool {
  self is :preheat(_) | :turn_up(_) | :turn_down(_) | :warm_plates | :switch_off
}

// The lines for the dial are this plan's, with none left out and none added. They're the turns of
// its firings, except that the plates' two lines stand in for the last switching off.
pub spec fn sets_the_dial(lines: [Instruction], oven: OvenPlan) -> Bool {
  every line in lines {
    if line.action.is_for_the_dial() {
      (is_a_turn(line, oven.firings) and not is_put_off(line, oven)) or is_for_plates(line, oven)
    }
  }
    and every firing in oven.firings {
      every i in 0..=firing.holds.size {
        lines.has(turn(firing, i)) or is_put_off(turn(firing, i), oven)
      }
    }
    and if oven.plates.in_at() is some(at) {
      lines.has(Instruction { at, action: :warm_plates })
        and lines.has(Instruction { at: 0, action: :switch_off })
    }
}

pub spec fn is_put_off(line: Instruction, oven: OvenPlan) -> Bool {
  line.action is :switch_off and oven.plates.in_at() == line.at
}

pub spec fn is_for_plates(line: Instruction, oven: OvenPlan) -> Bool {
  oven.plates.in_at() is some(at)
    and (line == Instruction { at, action: :warm_plates }
      or line == Instruction { at: 0, action: :switch_off })
}

pub spec fn is_a_turn(line: Instruction, firings: [Firing]) -> Bool {
  any firing in firings {
    any i in 0..=firing.holds.size { line == turn(firing, i) }
  }
}

// A firing has a turn of the dial that leads to each hold, and one more to switch off.
pub spec fn turn(firing: Firing, index: Int) -> Instruction {
  require 0 <= index <= firing.holds.size

  hold = firing.holds.get(index) else return Instruction { at: firing.off_at, action: :switch_off }
  if index == 0 {
    return Instruction { at: firing.on_at, action: :preheat(hold.heat) }
  }

  before = firing.holds[index - 1]
  action: Action = if hold.heat > before.heat { :turn_up(hold.heat) } else { :turn_down(hold.heat) }
  Instruction { at: before.end, action }
}

fn oven_settings(oven: OvenPlan) -> List<Instruction> {
  claim every line in result { line.action.is_for_the_dial() }
  claim sets_the_dial(result, oven)

  var lines = List<Instruction>()
  for firing in oven.firings { lines.append(dial_turns(firing)) }
  if oven.plates.in_at() is some(at) {
    lines.retain(line => line != Instruction { at, action: :switch_off })
    lines.push(Instruction { at, action: :warm_plates })
    lines.push(Instruction { at: 0, action: :switch_off })
  }

  lines
}

pub fn dial_turns(firing: Firing) -> List<Instruction> {
  claim result.size == firing.holds.size + 1 and every i, line in result { line == turn(firing, i) }

  var lines = List<Instruction>()
  for i, hold in firing.holds {
    if i == 0 {
      lines.push(Instruction { at: firing.on_at, action: :preheat(hold.heat) })
    } else {
      before = firing.holds[i - 1]
      action: Action = if hold.heat > before.heat {
        :turn_up(hold.heat)
      } else {
        :turn_down(hold.heat)
      }

      lines.push(Instruction { at: before.end, action })
    }
  }

  lines.push(Instruction { at: firing.off_at, action: :switch_off })
  lines
}
