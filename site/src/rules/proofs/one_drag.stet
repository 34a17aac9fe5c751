// Why the minutes that the search for a drag skips can't hold a cure.
part of one_drag

spec fn has_same_steps(a: Meal, b: Meal) -> Bool {
  a.dishes.size == b.dishes.size and every i, dish in b.dishes { a.dishes[i].steps == dish.steps }
}

spec fn differs_only_in(dish: Size, a: Meal, b: Meal) -> Bool {
  identical(a, Meal { ..b, dishes: a.dishes })
    and a.dishes.size == b.dishes.size
    and every i, other in b.dishes { i == dish or identical(a.dishes[i], other) }
}

proof fn others_stay(meal: Meal, moved: Meal, others: [StepId]) {
  require are_some_of(meal, others)
    and has_same_steps(moved, meal)
    and moved.kitchen == meal.kitchen
  require every other in others { moved.dishes[other.dish] == meal.dishes[other.dish] }
  claim if is_all_clear(moved) returns true and are_clear(meal, others) returns is_clear {
    is_clear
  }

  part_is_workable(moved, others)
  prove others.map(other => moved.booking(other)) == others.map(other => meal.booking(other))
}

// Leaving steps out never makes a clash.
proof fn part_is_workable(meal: Meal, ids: [StepId]) {
  require are_some_of(meal, ids)
  claim if clashes.is_workable(meal.bookings(), meal.kitchen) {
    clashes.is_workable(ids.map(id => meal.booking(id)), meal.kitchen)
  }

  prove every resource: Resource {
    every minute: Int {
      load_at(ids.map(id => meal.booking(id)), resource, minute)
        <= load_at(meal.bookings(), resource, minute)
    }
  } by {
    part_needs_less(ids.map(id => meal.booking(id)), meal.bookings(), resource, minute)
  }
}

proof fn no_cure_further_back(meal: Meal, id: StepId, near_start: Int, near: Meal, start: Int) {
  require meal.has(id)
    and -longest_plan <= start < near_start
    and is_out_of_the_way(meal, id, near_start)
  require is_moved(near, meal, id, near_start)
  claim if is_all_clear(meal) returns false and is_clear_at_home(near) returns false {
    leaves_trouble(meal, id, start)
  }

  if meal.with_step_at(id, start) returns far {
    dish = meal.dishes[id.dish]
    lands_ahead(near.dishes[id.dish], dish, id.step, near_start)
    lands_ahead(far.dishes[id.dish], dish, id.step, start)

    // A move that reaches back over a week is ignored, which leaves the meal in its trouble.
    if start - dish.work_before(id.step) >= -longest_plan {
      cut = near_start
        + dish.steps[id.step..].sum(step => step.minutes)
        + meal.kitchen.longest_change()

      shifted_stays_clear(far, near, cut, near_start - start)
    }
  }
}

proof fn no_cure_for_the_oven(
  meal: Meal,
  id: StepId,
  near_start: Int,
  near: Meal,
  start: Int,
  cut: Int,
  stayed: [Booking],
  absence: Absence,
) {
  require is_moved(near, meal, id, near_start) and is_out_of_the_way(meal, id, near_start)
  require -longest_plan <= start < near_start - meal.kitchen.preheating
  require cut
    == near_start
      + meal.dishes[id.dish].steps[id.step..].sum(step => step.minutes)
      + meal.kitchen.longest_change()
  require near.bookings() returns _ and stayed == near.bookings().filter(it => it.start >= cut)
  require meal.absences().has(absence) and is_in_the_way_of(absence, stayed, meal.kitchen)
  claim if is_all_clear(meal) returns false { leaves_trouble(meal, id, start) }

  if meal.with_step_at(id, start) returns far {
    dish = meal.dishes[id.dish]
    lands_ahead(near.dishes[id.dish], dish, id.step, near_start)
    lands_ahead(far.dishes[id.dish], dish, id.step, start)
    if start - dish.work_before(id.step) >= -longest_plan {
      prove far.absences() == meal.absences()
      shifted_keeps_the_oven(far, near, cut, near_start - start, stayed, absence)
    }
  }
}

spec fn is_in_the_way_of(absence: Absence, bookings: [Booking], kitchen: Kitchen) -> Bool {
  dial.firings(bookings, kitchen) returns _
    and is_oven_in_the_way(absence, dial.firings(bookings, kitchen))
}

proof fn shifted_keeps_the_oven(
  far: Meal,
  near: Meal,
  cut: Int,
  shift: Int,
  stayed: [Booking],
  absence: Absence,
) {
  require has_same_steps(near, far) and shift > far.kitchen.preheating
  require every d, dish in far.dishes {
    every i, step in dish.steps {
      is_shifted(dish.starts[i], near.dishes[d].starts[i], step.minutes, far.kitchen, cut, shift)
    }
  }

  require near.bookings() returns _ and stayed == near.bookings().filter(it => it.start >= cut)
  require far.absences().has(absence) and is_in_the_way_of(absence, stayed, far.kitchen)
  claim if is_all_clear(far) returns is_clear { not is_clear }

  if is_all_clear(far) returns true {
    same_steps_stay(far, near, cut, shift)
    dial.later_firings_stay(far.bookings(), stayed, far.kitchen, cut)
  }
}

proof fn same_steps_stay(far: Meal, near: Meal, cut: Int, shift: Int) {
  require has_same_steps(near, far) and shift > 0
  require every d, dish in far.dishes {
    every i, step in dish.steps {
      is_shifted(dish.starts[i], near.dishes[d].starts[i], step.minutes, far.kitchen, cut, shift)
    }
  }

  require near.bookings() returns _ and far.bookings() returns _
  claim is_permutation(
    near.bookings().filter(it => it.start >= cut),
    far.bookings().filter(it => it.start >= cut),
  )

  ids = near.step_ids()
  prove is_permutation(ids, far.step_ids())
  prove is_permutation(ids.map(id => far.booking(id)), far.bookings())
  prove every id in ids {
    near.booking(id) == far.booking(id)
      or (near.booking(id).start < cut and far.booking(id).start < cut)
  }

  same_late_ones(near.bookings(), ids.map(id => far.booking(id)), cut)
}

proof fn same_late_ones(a: [Booking], b: [Booking], cut: Int) {
  require a.size == b.size
    and every i in 0..a.size { a[i] == b[i] or (a[i].start < cut and b[i].start < cut) }
  claim a.filter(it => it.start >= cut) == b.filter(it => it.start >= cut)

  if not a.is_empty() { same_late_ones(a[..a.size - 1], b[..b.size - 1], cut) }
}

spec fn is_moved(moved: Meal, meal: Meal, id: StepId, start: Int) -> Bool {
  meal.has(id)
    and differs_only_in(id.dish, moved, meal)
    and has_same_steps(moved, meal)
    and is_dragged(moved.dishes[id.dish], meal.dishes[id.dish], id.step, start)
}

// The steps before `cut` all come `shift` minutes later, and still end well before it.
proof fn shifted_stays_clear(far: Meal, near: Meal, cut: Int, shift: Int) {
  require has_same_steps(near, far) and near.kitchen == far.kitchen and shift > 0
  require every d, dish in far.dishes {
    every i, step in dish.steps {
      is_shifted(dish.starts[i], near.dishes[d].starts[i], step.minutes, far.kitchen, cut, shift)
    }
  }

  claim if is_clear_at_home(far) returns true and is_clear_at_home(near) returns is_clear {
    is_clear
  }

  ids = near.step_ids()
  part_is_workable(far, ids)
  prove every id in ids {
    near.booking(id).straight_from == far.booking(id).straight_from
  }

  prove every id in ids {
    near.dishes[id.dish].wait_after(id.step) <= far.dishes[id.dish].wait_after(id.step)
  }

  shifted_is_workable(ids.map(id => far.booking(id)), near.bookings(), far.kitchen, cut, shift)
}

spec fn is_shifted(
  far: Int,
  near: Int,
  minutes: Int,
  kitchen: Kitchen,
  cut: Int,
  shift: Int,
) -> Bool {
  if far >= cut {
    near == far
  } else {
    near == far + shift and near + minutes + kitchen.longest_change() <= cut
  }
}

proof fn shifted_is_workable(
  far: [Booking],
  near: [Booking],
  kitchen: Kitchen,
  cut: Int,
  shift: Int,
) {
  require far.size == near.size and shift > 0 and every it in far { it.start >= -longest_plan }
  require every i in 0..far.size { is_shifted_booking(far[i], near[i], kitchen, cut, shift) }
  claim if clashes.is_workable(far, kitchen) { clashes.is_workable(near, kitchen) }

  prove every resource: Resource {
    every minute: Int {
      load_at(near, resource, minute)
        == if minute >= cut {
          load_at(far, resource, minute)
        } else if minute - shift >= -longest_plan {
          load_at(far, resource, minute - shift)
        } else {
          0
        }
    }
  }

  prove every i in 0..far.size {
    every j in 0..i {
      if clashes.heats_agree(kitchen, far[j], far[i]) {
        clashes.heats_agree(kitchen, near[j], near[i])
      }
    }
  } by {
    shifted_heats_agree(far[j], near[j], far[i], near[i], kitchen, cut, shift)
  }
}

spec fn is_shifted_booking(
  far: Booking,
  near: Booking,
  kitchen: Kitchen,
  cut: Int,
  shift: Int,
) -> Bool {
  near == Booking { ..far, start: near.start, end: near.end }
    and near.end - near.start == far.end - far.start
    and is_shifted(far.start, near.start, far.end - far.start, kitchen, cut, shift)
}

proof fn shifted_heats_agree(
  a: Booking,
  new_a: Booking,
  b: Booking,
  new_b: Booking,
  kitchen: Kitchen,
  cut: Int,
  shift: Int,
) {
  require is_shifted_booking(a, new_a, kitchen, cut, shift)
    and is_shifted_booking(b, new_b, kitchen, cut, shift)
  claim if clashes.heats_agree(kitchen, a, b) { clashes.heats_agree(kitchen, new_a, new_b) }
}
