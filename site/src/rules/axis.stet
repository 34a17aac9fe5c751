// The time before dinner that the timeline shows, and where each minute falls across it.
import ./dish { Dish }
import ./meal { Meal, minutes_in_day }

pub data Axis { minutes: Int } where minutes > 0

// There's room before the first step for the oven to heat up, and to drag that step earlier.
pub fn Axis.around(meal: Meal) -> Axis {
  first = meal.dishes.map(dish => dish.starts[0]).min() else 0
  Axis { minutes: max(120, (max(30, meal.kitchen.preheating) - first).ceil_div(30) * 30) }
}

// These two are percentages of the timeline's width.
pub fn Axis.width(self, minutes: Int) -> F64 { 100.0 * F64(minutes) / F64(@minutes) }
pub fn Axis.left(self, at: Int) -> F64 { @width(at + @minutes) }

// As much of a stretch of time as is on the timeline, if any is.
pub fn Axis.part_shown(self, from: Int, to: Int) -> (Int, Int)? {
  (start, end) = (max(from, -@minutes), min(to, 0))
  if start < end { (start, end) } else { none }
}

// Where a dragged step starts. That's where it was or else on a multiple of five minutes, and
// leaves room on the axis for the steps that it pushes ahead of it.
pub fn Axis.landing(self, dish: Dish, step: Size, wished: Int) -> Int {
  require step < dish.steps.size
  spec has_room = wished - dish.work_before(step) >= -@minutes
  claim if has_room { wished - 2 <= result <= wished + 2 }

  // A step that's put back hasn't moved.
  claim if has_room and wished == dish.starts[step] { result == wished }

  if (wished - dish.starts[step]).abs() <= 2 { return dish.starts[step] }
  earliest = dish.steps[..step].sum(before => before.minutes) - @minutes
  max(earliest, (wished + 2).floor_div(5) * 5)
}

// Round times on the clock, which are at least `apart` minutes from each other and from dinner,
// since that has a label of its own.
pub fn Axis.ticks(self, served_at: Int, apart: Int) -> List<Int> {
  whole_days = apart.ceil_div(minutes_in_day) * minutes_in_day
  spacing = [15, 30, 60, 120, 240, 360, 720].first_where(it => it >= apart) else whole_days
  first = (served_at - @minutes + spacing / 2).ceil_div(spacing) * spacing - served_at
  var found = List<Int>()
  for at in first..min(-spacing * 2 / 3, 1 - apart) by spacing { found.push(at) }
  found
}

expect Axis.around(Meal { dishes: [] }) == Axis { minutes: 120 }
expect Axis { minutes: 200 }.left(-150) == 25.0
expect Axis { minutes: 120 }.ticks(17 * 60 + 10, 24) == [-100, -70, -40]
expect Axis { minutes: 120 }.ticks(17 * 60 + 23, 24) == [-83, -53]
