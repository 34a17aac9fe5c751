// The time before dinner that the timeline shows, and where each minute falls across it.
import ./dish { Dish }
import ./meal { Meal }

pub data Axis { minutes: Int } where minutes > 0

// There's room before the first step for the oven to heat up, and to drag that step earlier.
pub fn Axis.around(meal: Meal) -> Axis {
  first = meal.dishes.map(dish => dish.starts[0]).min() else 0
  Axis { minutes: max(120, (max(30, meal.kitchen.preheating) - first).ceil_div(30) * 30) }
}

// These two are percentages of the timeline's width.
pub fn Axis.width(self, minutes: Int) -> F64 { 100.0 * F64(minutes) / F64(@minutes) }
pub fn Axis.left(self, at: Int) -> F64 { @width(at + @minutes) }

// Where a dragged step starts. That's on a multiple of five minutes, and leaves room on the axis
// for the steps that it pushes ahead of it.
pub fn Axis.landing(self, dish: Dish, step: Size, wished: Int) -> Int {
  earliest = dish.steps[..step].sum(before => before.minutes) - @minutes
  max(earliest, (wished + 2).floor_div(5) * 5)
}

// Round times on the clock, spaced so that at most `most` of them are within `in_view` minutes.
// They stop short of dinner, which has a label of its own.
pub fn Axis.ticks(self, served_at: Int, in_view: Int, most: Int) -> List<Int> {
  spacing = [15, 30, 60, 120, 240, 360, 720, 1440].first_where(it => it * most >= in_view) else 2880
  first = (served_at - @minutes + spacing / 2).ceil_div(spacing) * spacing - served_at
  var found = List<Int>()
  for at in first..-spacing * 2 / 3 by spacing { found.push(at) }
  found
}

expect Axis.around(Meal { dishes: [] }) == Axis { minutes: 120 }
expect Axis { minutes: 200 }.left(-150) == 25.0
expect Axis { minutes: 120 }.ticks(17 * 60 + 10, 120, 5) == [-100, -70, -40]
