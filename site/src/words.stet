// How times, lengths and steps are put into words.
import locale
import time { TimeOfDay }
import ./rules/away { Absence, Away }
import ./rules/clock { on_the_clock }
import ./rules/dish { Step }
import ./rules/heat { Scale }
import ./rules/meal { Meal, StepId, minutes_in_day }

pub fn time_of_day(meal: Meal, at: Int) -> TimeOfDay {
  on_the_clock((meal.served_at + at).floor_mod(minutes_in_day))
}

pub fn clock(meal: Meal, at: Int) -> Text { locale.time(time_of_day(meal, at)) }

pub fn days_before(meal: Meal, at: Int) -> Int { -(meal.served_at + at).floor_div(minutes_in_day) }

pub fn day(days_before_dinner: Int) -> Text {
  match days_before_dinner {
    0 => "on the day"
    1 => "the day before"
    else => "{days_before_dinner} days before"
  }
}

// The time, followed by the day if that isn't the day of the dinner.
pub fn moment(meal: Meal, at: Int) -> Text {
  days = days_before(meal, at)
  if days == 0 { clock(meal, at) } else { "{clock(meal, at)} {day(days)}" }
}

// As in "11:00 PM to 7:30 AM every day".
pub fn hours(away: Away) -> Text {
  (leaving, back) = (on_the_clock(away.leaves_at), on_the_clock(away.returns_at))
  "{locale.time(leaving)} to {locale.time(back)} {away.day.map(day) else "every day"}"
}

pub fn away_until(meal: Meal, absence: Absence) -> Text {
  "Away: {absence.name}, until {clock(meal, absence.to)}"
}

pub fn length(minutes: Int) -> Text {
  if minutes < 60 { return "{minutes} min" }
  if minutes % 60 == 0 { "{minutes / 60} h" } else { "{minutes / 60} h {minutes % 60} min" }
}

pub fn step_name(meal: Meal, id: StepId) -> Text {
  "{meal.dishes[id.dish].name}: {meal.step(id).name}"
}

// How long a step takes and what it needs, as in "15 min · your hands · a burner".
pub fn needs(step: Step, scale: Scale) -> Text {
  var parts: List<Text> = [length(step.minutes)]
  if step.needs_hands { parts.push("your hands") }
  match step.place {
    :counter => {}
    :burner => parts.push("a burner")
    :oven(range, room) => parts.push("{room.label} at {scale.show_range(range)}")
  }

  parts.join(" · ")
}

pub fn patience(can_wait: Int?) -> Text {
  minutes = can_wait else return "keeps for any time"
  if minutes == 0 { "can't wait" } else { "can wait {length(minutes)}" }
}

// What becomes of a step's result, as in "It waits 5 min for dinner, and can wait 10 min."
pub fn waiting(meal: Meal, id: StepId) -> Text {
  dish = meal.dishes[id.dish]
  next = dish.steps.get(id.step + 1).map(step => "“{step.name}”") else "dinner"
  minutes = dish.wait_after(id.step)
  fate = if minutes == 0 {
    "goes straight on to {next}"
  } else {
    "waits {length(minutes)} for {next}"
  }

  "It {fate}, and {patience(meal.step(id).can_wait)}."
}

expect [0, 59, 60, 150].map(length) == ["0 min", "59 min", "1 h", "2 h 30 min"]

expect [-60, -61, -1500, -1501].map(at => days_before(Meal { served_at: 60, dishes: [] }, at))
  == [0, 1, 1, 2]
