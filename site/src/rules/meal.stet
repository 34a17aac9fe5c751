// A whole plan, which is what the page saves, and its steps seen as bookings of the kitchen.
import json { Json }
import ./away { Absence, Away }
import ./dish { Dish, Place, Step, is_dragged }
import ./heat { Range }
import ./kitchen { Kitchen, Resource }

pub const minutes_in_day = 24 * 60

pub type MinuteOfDay = Int where 0 <= it < minutes_in_day

// `dishes` has no default, or any JSON file at all would open as an empty meal.
pub data Meal {
  title: Text = "Dinner",
  served_at: MinuteOfDay = 18 * 60,
  kitchen: Kitchen = Kitchen {},
  dishes: List<Dish>,
  away_times: List<Away> = [],
}

pub Meal is Json

// A step's dish in the meal, and its place in that dish.
pub data StepId { dish: Size, step: Size }

// A step holds what it needs from `start` up to `end`, when another step may take it over.
// `straight_from` is the range that its dish was baking in right up to `start`, if any.
pub data Booking {
  id: StepId,
  start: Int,
  end: Int,
  needs_hands: Bool,
  place: Place,
  straight_from: Range?,
} where start < end

pub fn Booking.is_baked(self) -> Bool { @place is :oven(_, _) }

pub fn Booking.demand(self, resource: Resource) -> Size {
  match resource {
    :hands => if @needs_hands { 1 } else { 0 }
    :burners => if @place is :burner { 1 } else { 0 }
    :shelves => if @place is :oven(_, room) { room.halves } else { 0 }
  }
}

pub fn Booking.demand_at(self, resource: Resource, minute: Int) -> Size {
  if @start <= minute < @end { @demand(resource) } else { 0 }
}

pub fn Meal.has(self, id: StepId) -> Bool {
  id.dish < @dishes.size and id.step < @dishes[id.dish].steps.size
}

pub fn Meal.step(self, id: StepId) -> read Step { @dishes[id.dish].steps[id.step] }

// Only the steps' times differ. The kitchen, the time of dinner and all the names are the same, and
// so is what each step is and needs.
pub spec fn Meal.is_retiming_of(self, other: Meal) -> Bool {
  identical(self, Meal { ..other, dishes: @dishes })
    and @dishes.size == other.dishes.size
    and every i, dish in other.dishes { @dishes[i].is_retiming_of(dish) }
}

// A step that isn't in the meal can't be moved, so that gives the meal as it is.
pub fn Meal.with_step_at(take self, id: StepId, start: Int) -> Meal {
  claim result.is_retiming_of(old self)
  claim every i, dish in old @dishes {
    if i == id.dish and id.step < dish.steps.size {
      is_dragged(result.dishes[i], dish, id.step, start)
    } else {
      identical(result.dishes[i], dish)
    }
  }

  if @has(id) { @dishes[id.dish].move_step(id.step, start) }
  self
}

pub fn Meal.booking(self, id: StepId) -> Booking {
  require @has(id)

  dish = @dishes[id.dish]
  step = dish.steps[id.step]
  (start, end) = (dish.starts[id.step], dish.end(id.step))
  straight_from = dish.straight_from(id.step)
  Booking { id, start, end, needs_hands: step.needs_hands, place: step.place, straight_from }
}

pub fn Meal.step_ids(self) -> List<StepId> {
  claim every id: StepId { result.count(listed => listed == id) == Int(@has(id)) }
  claim every id: StepId { result.has(id) == @has(id) }

  var ids = List<StepId>()
  for dish in 0..@dishes.size {
    for step in 0..@dishes[dish].steps.size {
      invariant every id: StepId {
        ids.count(listed => listed == id) == Int(@has(id) and (id.dish, id.step) < (dish, step))
      }

      ids.push(StepId { dish, step })
    }
  }

  ids
}

pub fn Meal.bookings(self) -> List<Booking> {
  claim @is_all_in(result)

  @step_ids().map(id => @booking(id))
}

pub spec fn Meal.is_all_in(self, bookings: [Booking]) -> Bool {
  every id: StepId {
    if @has(id) { bookings.has(@booking(id)) }
  }
}

// Each time that the cook goes away, for each of her away times.
pub fn Meal.absences(self) -> List<Absence> {
  @away_times.flat_map(away => away.absences(@served_at))
}

// The steps whose results are left for longer than they can wait.
pub fn Meal.going_cold(self) -> List<StepId> {
  claim every id: StepId {
    result.has(id) == (@has(id) and is_left_too_long(@dishes[id.dish], id.step))
  }

  @step_ids().filter(id => @dishes[id.dish].overdue(id.step) > 0)
}

spec fn is_left_too_long(dish: Dish, index: Size) -> Bool {
  require index < dish.steps.size

  step = dish.steps[index]
  wanted_at = if index == dish.steps.size - 1 { 0 } else { dish.starts[index + 1] }
  step.can_wait is some(limit) and dish.starts[index] + step.minutes + limit < wanted_at
}

pub fn Meal.has_distinct_names(self) -> Bool {
  Set.of(@dishes.map(dish => dish.name)).size == @dishes.size
}

// A dish is found by its name, since another tab may have moved it while it was being edited.
pub fn Meal.put_dish(edit self, dish: Dish, replacing: Text? = none) {
  claim every i, other in old @dishes { other.name == replacing or identical(@dishes[i], other) }

  match @dishes.find_where(other => other.name == replacing) {
    some(index) => @dishes[index] = dish
    none => @dishes.push(dish)
  }
}

pub fn Meal.remove_dish(edit self, name: Str) { @dishes.retain(dish => dish.name != name) }

// Where one of the away times in an earlier list has got to. If another tab has changed it, it's
// known by its name, but isn't mixed up with a namesake that was in that list too.
pub fn Meal.find_away(self, away: Away, among: [Away]) -> Size? {
  @away_times.find(away)
    else @away_times.find_where(it => it.name == away.name and not among.has(it))
}

pub fn Meal.put_away(edit self, away: Away, replacing: Size?) {
  match replacing {
    some(index) => @away_times[index] = away
    none => @away_times.push(away)
  }
}
