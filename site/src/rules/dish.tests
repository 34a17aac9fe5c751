import json
import ./examples { dish_of }

fn mash() -> Dish {
  steps = [
    Step { name: "Peel", minutes: 15 },
    Step { name: "Boil", minutes: 20, can_wait: 5 },
    Step { name: "Mash", minutes: 10, can_wait: 20 },
  ]

  dish_of("Mash", steps)
}

test "a new dish is laid out backward from dinner" { expect mash().starts == [-45, -30, -10] }

test "a dish needs a step, and has to fit in a week" {
  week = Step { name: "Thaw", minutes: longest_plan }
  expect Dish("Nothing", "", []) is none
  expect Dish("Turkey", "", [week]) is not none
  expect Dish("Turkey", "", [week, Step { name: "Carve", minutes: 1 }]) is none
}

test "moving a step earlier pushes the steps before it, and leaves those after it" {
  var dish = mash()
  dish.move_step(1, -50)
  expect dish.starts == [-65, -50, -10]
}

test "moving a step later pushes the steps after it, and stops at dinner" {
  var dish = mash()
  dish.move_step(2, -40)
  dish.move_step(1, -50)
  expect dish.starts == [-75, -50, -30]
  dish.move_step(1, 90)
  expect dish.starts == [-75, -30, -10]
  dish.close_up()
  expect dish == mash()
}

test "a step that can't wait moves together with the next, whichever of them is moved" {
  steps = [
    Step { name: "Roast", minutes: 60, can_wait: 0 },
    Step { name: "Rest", minutes: 20 },
    Step { name: "Carve", minutes: 10 },
  ]

  var dish = dish_of("Chicken", steps)
  dish.move_step(0, -120)
  expect dish.starts == [-120, -60, -10]
  dish.move_step(1, -45)
  expect dish.starts == [-105, -45, -10]
}

test "a move that reaches back over a week is ignored" {
  var dish = mash()
  dish.move_step(1, -longest_plan)
  expect dish == mash()
}

test "a result is overdue only once it has waited longer than it can" {
  var dish = mash()
  expect dish.retime([-500, -56, -30])
  expect [0, 1, 2].map(i => dish.wait_after(i)) == [429, 6, 20]
  expect [0, 1, 2].map(i => dish.overdue(i)) == [0, 1, 0]
}

test "a saved dish whose steps are out of order isn't read" {
  saved = json.encode(mash())
  expect json.try_decode<Dish>(saved) == mash()
  expect json.try_decode<Dish>(saved.replace("-45", "-44")) is none
}

type StepNumber = Int where 0 <= it <= 2

test "a step lands where it's put, and the others move no more than they must" (
  moves: List<(StepNumber, u8)>,
) {
  work_from = [45, 30, 10]
  var dish = mash()
  for (moved, before_dinner) in moves {
    before = copy dish.starts
    landing = min(-Int(before_dinner), -work_from[moved])
    dish.move_step(moved, -Int(before_dinner))
    for i in 0..3 {
      touching = landing + work_from[moved] - work_from[i]
      if i < moved { expect dish.starts[i] == min(before[i], touching) }
      if i == moved { expect dish.starts[i] == landing }
      if i > moved { expect dish.starts[i] == max(before[i], touching) }
    }
  }
}
