// Why the absences that are checked cover every time that the cook is out while anything is
// cooking, and why the list's line for the plates comes with the last dish.
part of safety

// The oven goes on an hour before the week begins, at the earliest.
const first_minute = -longest_plan - 60

proof fn is_in_the_week(meal: Meal, lines: [Instruction], line: Instruction) {
  require is_trusted(meal, lines) and lines.has(line)
  claim line.action is :serve | :leave(_) or line.at >= first_minute

  prove every booking in meal.bookings() { booking.start >= -longest_plan }
  prove every firing in OvenPlan.of(meal).firings {
    every i in 0..=firing.holds.size { turn(firing, i).at >= first_minute }
  } by {
    warmth.turns_go_by_time(firing, meal.kitchen, 0, i)
  }
}

spec fn is_for(absence: Absence, meal: Meal, away: Away, days_before: Size) -> Bool {
  midnight = -days_before * 24 * 60 - meal.served_at
  overnight = if away.returns_at < away.leaves_at { 24 * 60 } else { 0 }
  absence.from == midnight + away.leaves_at
    and absence.to == midnight + away.returns_at + overnight
    and absence.oven_may_stay_on == away.oven_may_stay_on
}

proof fn has_an_absence(meal: Meal, away: Away, days_before: Size, minute: Int) {
  require meal.absences() returns _
    and is_out(meal, away, days_before, minute)
    and minute >= first_minute
  claim any absence in meal.absences() { is_for(absence, meal, away, days_before) }

  all = away.absences(meal.served_at)
  prove is_for(
    all[if away.day is none { all.size - 1 - days_before } else { 0 }],
    meal,
    away,
    days_before,
  )
}

proof fn last_out_ends_the_baking(meal: Meal, bookings: [Booking], minute: Int) {
  require meal.is_all_in(bookings)
  require every booking in bookings { meal.has(booking.id) and booking == meal.booking(booking.id) }
  claim is_last_out(bookings, minute) == ends_the_baking(meal, minute)
}

proof fn plates_go_by_the_clock(meal: Meal, at: Int) {
  require meal.absences() returns _ and -120 <= at < 0
  claim cannot_see_to_plates(meal, at)
    == any absence in meal.absences() { rules_out_plates(absence, at) }

  prove every away in meal.away_times {
    every days_before: Size {
      if keeps_her_from_plates(meal, away, days_before, at) {
        any absence in meal.absences() { rules_out_plates(absence, at) }
      }
    }
  } by {
    minute = range_list(at, 0).first_where(it => is_out(meal, away, days_before, it))
    if minute is some(out) { has_an_absence(meal, away, days_before, out) }
  }

  prove every away in meal.away_times {
    every i, absence in away.absences(meal.served_at) {
      if rules_out_plates(absence, at) { cannot_see_to_plates(meal, at) }
    }
  } by {
    days_before = away.day else away.absences(meal.served_at).size - 1 - i
    prove if absence.meets(at, 0) { is_out(meal, away, days_before, max(at, absence.from)) }
  }
}
