// Why `move_step` puts each step where `is_dragged` says.
part of dish

spec fn are_wishes(dish: Dish, moved: Size, start: Int, wished: [Int]) -> Bool {
  moved < dish.steps.size
    and wished.size == dish.steps.size
    and wished[moved] == start
    and every i in 0..moved {
      wished[i] == if dish.is_coupled(i) { 0 } else { dish.starts[i] }
    }
    and every i in moved + 1..wished.size { wished[i] == dish.start_after(i, wished[i - 1]) }
}

spec fn are_pulled_back(dish: Dish, wished: [Int], starts: [Int]) -> Bool {
  wished.size == dish.steps.size
    and starts.size == dish.steps.size
    and every i, step in dish.steps {
      starts[i] == min(wished[i], (starts.get(i + 1) else 0) - step.minutes)
    }
}

proof fn lands(dish: Dish, moved: Size, start: Int, wished: [Int], starts: [Int]) {
  require are_wishes(dish, moved, start, wished) and are_pulled_back(dish, wished, starts)
  claim dish.is_laid_around(starts, moved, start)
  claim are_in_order(dish.steps, starts) == (start - dish.work_before(moved) >= -longest_plan)

  later_steps_land(dish, moved, start, wished, starts, moved)
  prove every i in moved + 1..starts.size { starts[i] == dish.start_after(i, starts[i - 1]) } by {
    rest_fits(dish, i)
    prove dish.work_before(i) == dish.work_before(i - 1) + dish.steps[i - 1].minutes
  }

  earlier_steps_land(dish, moved, start, wished, starts, 0)
}

proof fn later_steps_land(
  dish: Dish,
  moved: Size,
  start: Int,
  wished: [Int],
  starts: [Int],
  from: Int,
) {
  require are_wishes(dish, moved, start, wished) and are_pulled_back(dish, wished, starts)
  require moved <= from <= starts.size
  claim every i in from..starts.size {
    starts[i] == min(wished[i], dish.work_before(i) - dish.work_before(starts.size))
  }

  if from < starts.size {
    later_steps_land(dish, moved, start, wished, starts, from + 1)
  }
}

proof fn earlier_steps_land(
  dish: Dish,
  moved: Size,
  start: Int,
  wished: [Int],
  starts: [Int],
  at: Int,
) {
  require are_wishes(dish, moved, start, wished) and are_pulled_back(dish, wished, starts)
  require 0 <= at <= moved
  claim (starts[at] - dish.work_before(at) >= -longest_plan)
    == (start - dish.work_before(moved) >= -longest_plan)

  work_fits(dish, at)
  later_steps_land(dish, moved, start, wished, starts, moved)
  if at < moved {
    earlier_steps_land(dish, moved, start, wished, starts, at + 1)
  }
}

proof fn work_fits(dish: Dish, at: Int) {
  require 0 <= at <= dish.steps.size
  claim dish.starts[0] + dish.work_before(at) <= (dish.starts.get(at) else 0)

  if at > 0 { work_fits(dish, at - 1) }
}

proof fn rest_fits(dish: Dish, at: Int) {
  require 0 <= at <= dish.steps.size
  claim (dish.starts.get(at) else 0) <= dish.work_before(at) - dish.work_before(dish.steps.size)

  if at < dish.steps.size { rest_fits(dish, at + 1) }
}

pub proof fn lands_ahead(after: Dish, before: Dish, moved: Size, start: Int) {
  require moved < before.steps.size and after.steps == before.steps
  require is_dragged(after, before, moved, start) and start <= before.starts[0]
  claim is_taken_ahead(after, before, moved, start)

  if start - before.work_before(moved) < -longest_plan { return }
  prove every i in 0..before.steps.size {
    after.starts[i] == before.start_ahead(moved, start, i)
  } by {
    step_lands_ahead(before, after.starts, moved, start, i)
  }
}

proof fn step_lands_ahead(dish: Dish, starts: [Int], moved: Size, start: Int, at: Int) {
  require moved < dish.steps.size and starts.size == dish.steps.size and 0 <= at < starts.size
  require dish.is_laid_around(starts, moved, start) and start <= dish.starts[0]
  claim starts[at] == dish.start_ahead(moved, start, at)
  decreases (at - moved).abs()

  work_fits(dish, starts.size)
  if at < moved { step_lands_ahead(dish, starts, moved, start, at + 1) }
  if at > moved { step_lands_ahead(dish, starts, moved, start, at - 1) }
}
