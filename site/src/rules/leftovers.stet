// Why a press of "Sort it out for me" has left some trouble.
import ./clashes
import ./meal { Meal, StepId }
import ./search { fits_in_a_week }

// `too_big` is the first dish that clashes because the oven can't hold it even alone.
pub data Leftovers {
  too_big: Size? = none,
  is_week_full: Bool = false,
  is_away_time_in_the_way: Bool = false,
  has_long_wait: Bool = false,
}

pub fn Leftovers.of(meal: Meal) -> Leftovers {
  clashing = clashes.find(meal.bookings(), meal.kitchen).flat_map(clash => clash.steps)

  // Steps that fit the oven are left clashing with each other only for want of room. That's down
  // to the away times, unless the week would be too short even without them.
  is_crowded = clashing.any(id => not is_too_big(meal, id))
  is_week_full = is_crowded and (meal.away_times.is_empty() or not fits_in_a_week(meal))
  Leftovers {
    too_big: clashing.first_where(id => is_too_big(meal, id))?.dish,
    is_week_full,
    is_away_time_in_the_way: (is_crowded and not is_week_full) or clashes_with_away_time(meal),
    has_long_wait: not meal.going_cold().is_empty(),
  }
}

fn is_too_big(meal: Meal, id: StepId) -> Bool {
  meal.booking(id).demand(:shelves) > meal.kitchen.capacity(:shelves)
}

fn clashes_with_away_time(meal: Meal) -> Bool {
  clashes.in_meal(meal).any(clash => clash.cause is :away(_))
}
