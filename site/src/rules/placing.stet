// Lays a meal out backward, one step at a time, with each step fitted around those before it.
import ./kitchen { Kitchen, Resource }
import ./meal { Booking, Meal, StepId }
import ./oven { Bake, changeover, get_along }
import ./usage { load_at }

// A start for each step of each dish.
pub type Starts = List<List<Int>>

// `turns` names each dish once for each of its steps, and says in what order they get to choose. On
// its turn a dish places the last of its remaining steps, as late as it can up to that step's wish.
pub data Strategy { turns: List<Size>, wishes: Starts }

pub fn place_all(meal: Meal, strategy: Strategy) -> Starts {
  var starts = strategy.wishes
  var remaining: List<Int> = meal.dishes.map(dish => dish.steps.size)
  var placed = List<Booking>()
  for dish in strategy.turns {
    remaining[dish] -= 1
    step = remaining[dish]
    booking = meal.booking(StepId { dish, step })
    deadline = starts[dish].get(step + 1) else 0
    wished_end = starts[dish][step] + booking.end - booking.start
    fitted = fit(ending_at(booking, min(wished_end, deadline)), placed, meal.kitchen)
    starts[dish][step] = fitted.start
    placed.push(fitted)
  }

  starts
}

fn ending_at(booking: Booking, end: Int) -> Booking {
  Booking { ..booking, start: booking.start + end - booking.end, end }
}

// Slides a step earlier until nothing is in its way.
fn fit(take booking: Booking, placed: [Booking], kitchen: Kitchen) -> Booking {
  while earlier_end(booking, placed, kitchen) is some(end) { booking = ending_at(booking, end) }
  booking
}

// If a placed step is in the way, returns when this one would have to end to get past it.
fn earlier_end(booking: Booking, placed: [Booking], kitchen: Kitchen) -> Int? {
  bake = Bake.of(booking)
  for other in placed {
    if bake is some(mine)
        and Bake.of(other) is some(theirs)
        and not get_along(kitchen, mine, theirs) {
      return other.start - changeover(kitchen, mine.range, theirs.range)
    }

    if other.end <= booking.start or booking.end <= other.start { continue }
    meeting = max(booking.start, other.start)
    for resource in Resource.all {
      if booking.demand(resource) == 0 or other.demand(resource) == 0 { continue }
      if load_at(placed, resource, meeting) + booking.demand(resource)
          > kitchen.capacity(resource) {
        return placed.filter(it => it.demand_at(resource, meeting) > 0).map(it => it.start).max()
      }
    }
  }

  none
}
