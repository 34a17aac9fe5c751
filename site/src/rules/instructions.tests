import ./dish { Dish, Step }
import ./examples { Sketch, oven_at, single, sketched }

fn listed(dishes: List<Dish>) -> List<(Int, Action)> {
  list(Meal { dishes }).map(line => (line.at, line.action))
}

fn id(dish: Size, step: Size = 0) -> StepId { StepId { dish, step } }

expect listed([]) == [(0, :serve)]

test "the dishes and the oven's dial are merged into one list" {
  dishes = [
    single(-20, 0, needs_hands: true),
    single(-20, -5, oven_at(425, 450)),
    single(-90, -29, oven_at(325, 350)),
    single(-35, -20, :burner),
  ]

  expect listed(dishes) == [
    (-105, :preheat(6)),
    (-90, :begin(id(2))),
    (-35, :begin(id(3))),
    (-29, :take_out(id(2))),
    (-29, :turn_up(9)),
    (-20, :take_off(id(3))),
    (-20, :begin(id(1))),
    (-20, :begin(id(0))),
    (-5, :take_out(id(1))),
    (-5, :switch_off),
    (0, :serve),
  ]
}

test "a dish stays in the oven between two steps, unless there's a wait" {
  bake = Step { name: "Bake", minutes: 10, place: oven_at(350, 350) }
  var dish = Dish("Gratin", "", [bake, bake]) else panic("the steps fit")
  expect listed([dish]).filter(line => line.1 is :take_out(_)).map(line => line.0) == [0]
  dish.move_step(0, -25)
  expect listed([dish]).filter(line => line.1 is :take_out(_)).map(line => line.0) == [-15, 0]
}

type Spot = counter | burner | oven

table spot_of(place: Place) -> Spot {
  :counter    => :counter
  :burner     => :burner
  :oven(_, _) => :oven
}

test "a cook who follows the list has each dish just where the timeline shows it" (
  dishes: List<List<Sketch>>,
) {
  meal = sketched(dishes)
  lines = list(meal)
  var spots = List.filled(meal.dishes.size, Spot.counter)
  for i, line in lines {
    match line.action {
      :begin(id) => {
        wanted = spot_of(meal.step(id).place)
        expect spots[id.dish] == :counter or spots[id.dish] == wanted
        spots[id.dish] = wanted
      }
      :take_out(id) => expect replace(edit spots[id.dish], :counter) == :oven
      :take_off(id) => expect replace(edit spots[id.dish], :counter) == :burner
      else => {}
    }

    for minute in line.at..(lines.get(i + 1)?.at else 1) {
      expect spots == meal.dishes.map(dish => spot_at(dish, minute))
    }
  }
}

fn spot_at(dish: Dish, minute: Int) -> Spot {
  index = dish.starts.find_last_where(start => start <= minute) else return :counter
  step = dish.steps[index]
  if minute < dish.starts[index] + step.minutes { spot_of(step.place) } else { :counter }
}
