// Short ways to write the meals that tests use.
import ./dish { Dish, Minutes, Place, Room, Step }
import ./heat { Range }
import ./meal { Meal }

// Temperatures here are in Fahrenheit.
pub fn oven_at(low: Int, high: Int, room: Room = :one_shelf) -> Place {
  :oven(Range { low: (low - 200) / 25, high: (high - 200) / 25 }, room)
}

// A dish of one step, from `start` up to `end`.
pub fn single(start: Int, end: Int, place: Place = :counter, needs_hands: Bool = false) -> Dish {
  step = Step { name: "Cook", minutes: end - start, place, needs_hands }
  var dish = Dish("Dish", "", [step]) else panic("the step fits")
  dish.move_step(0, start)
  dish
}

type Short = Int where 1 <= it <= 30
type Pause = Int where 0 <= it <= 40

// A step for a generated meal. They're short, so that they often meet.
pub data Sketch { minutes: Short, pause: Pause, can_wait: Pause?, needs_hands: Bool, place: Place }

pub fn sketched(dishes: [List<Sketch>]) -> Meal {
  Meal { dishes: dishes.filter_map(sketches => sketched_dish(sketches)) }
}

fn sketched_dish(sketches: [Sketch]) -> Dish? {
  steps = sketches.map(it => Step {
    name: "Cook",
    minutes: it.minutes,
    needs_hands: it.needs_hands,
    place: it.place,
    can_wait: it.can_wait,
  })

  var dish = try Dish("Dish", "", steps)
  for i, sketch in reverse sketches { dish.move_step(i, dish.starts[i] - sketch.pause) }
  dish
}
