part of dish

proof fn lands_ahead(dish: Dish, moved: Size, start: Int, wished: [Int], starts: [Int], from: Int) {
  require moved < dish.steps.size and 0 <= from <= dish.steps.size and start <= dish.starts[0]
  require wished.size == dish.steps.size and starts.size == dish.steps.size
  require every i in 0..moved { wished[i] >= start }
  require every i in moved..dish.steps.size {
    wished[i] == dish.start_ahead(moved, start, i) and wished[i] <= dish.starts[i]
  }

  require every i, step in dish.steps {
    starts[i] == min(wished[i], (starts.get(i + 1) else 0) - step.minutes)
  }

  claim every i in from..dish.steps.size { starts[i] == dish.start_ahead(moved, start, i) }

  if from < dish.steps.size { lands_ahead(dish, moved, start, wished, starts, from + 1) }
}
