// The one merged list of what to do, and when.
import ./dial { Firing }
import ./heat { Heat }
import ./meal { Meal, StepId }

pub type Action =
  | begin(StepId)
  | take_out(StepId)
  | take_off(StepId)
  | preheat(Heat)
  | turn_up(Heat)
  | turn_down(Heat)
  | switch_off
  | serve

pub data Instruction { at: Int, action: Action }

pub fn list(meal: Meal) -> List<Instruction> {
  // Every step is listed exactly once, and at its own time.
  claim every id: StepId {
    result.count(line => line.action == :begin(id)) == Int(meal.has(id))
  }

  claim every line in result { is_on_time(meal, line) }
  claim every i in 1..result.size { result[i - 1].at <= result[i].at }

  var lines = beginnings(meal) + reminders(meal)
  lines.sort_by(line => (line.at, rank(meal, line.action)))
  lines
}

spec fn is_on_time(meal: Meal, line: Instruction) -> Bool {
  :begin(id) = line.action else return true
  meal.has(id) and line.at == meal.dishes[id.dish].starts[id.step]
}

// Within one minute, room is made first, and a job that ties up the cook's hands comes last.
fn rank(meal: Meal, action: Action) -> Int {
  match action {
    :take_out(_) | :take_off(_) => 0
    :preheat(_) | :turn_up(_) | :turn_down(_) | :switch_off => 1
    :begin(id) => if meal.booking(id).needs_hands { 3 } else { 2 }
    :serve => 4
  }
}

fn beginnings(meal: Meal) -> List<Instruction> {
  claim every id: StepId {
    result.count(line => line.action == :begin(id)) == Int(meal.has(id))
  }

  claim every line in result { is_on_time(meal, line) }

  ids = meal.step_ids()
  var lines = List<Instruction>()
  for done, next in ids {
    invariant every id: StepId {
      lines.count(line => line.action == :begin(id)) == ids[..done].count(listed => listed == id)
    }

    lines.push(Instruction { at: meal.booking(next).start, action: :begin(next) })
  }

  lines
}

// The lines that the cook didn't enter, but which follow from her steps.
fn reminders(meal: Meal) -> List<Instruction> {
  claim every line in result { line.action is not :begin(_) }

  var lines = meal.step_ids().filter_map(id => removal(meal, id))
  for firing in dial.firings(meal.bookings(), meal.kitchen) { lines.append(dial_turns(firing)) }
  lines.push(Instruction { at: 0, action: :serve })
  lines
}

// A dish stays where it is if its next step goes straight on in the same place.
fn removal(meal: Meal, id: StepId) -> Instruction? {
  claim if result is some(line) { line.action is not :begin(_) }

  booking = meal.booking(id)
  next = StepId { ..id, step: id.step + 1 }
  goes_on = meal.has(next) and meal.booking(next).start == booking.end
  next_place = if goes_on { meal.booking(next).place } else { :counter }
  action: Action = match booking.place {
    :oven(_, _) if next_place is not :oven(_, _) => :take_out(id)
    :burner if next_place is not :burner => :take_off(id)
    else => return none
  }

  Instruction { at: booking.end, action }
}

fn dial_turns(firing: Firing) -> List<Instruction> {
  claim every line in result { line.action is not :begin(_) }

  var lines = List<Instruction>()
  for i, hold in firing.holds {
    if i == 0 {
      lines.push(Instruction { at: firing.on_at, action: :preheat(hold.heat) })
    } else {
      before = firing.holds[i - 1]
      action: Action = if hold.heat > before.heat {
        :turn_up(hold.heat)
      } else {
        :turn_down(hold.heat)
      }

      lines.push(Instruction { at: before.end, action })
    }
  }

  lines.push(Instruction { at: firing.off_at, action: :switch_off })
  lines
}
