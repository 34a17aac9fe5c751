// Short ways to write steps and dishes, for the recipes and the tests. A mistake in one panics, so
// they aren't for anything that the cook enters.
import ./dish { Dish, Minutes, Place, Room, Step, Wait }
import ./heat { Range }

// A dish that's laid out backward from dinner, with no waits.
pub fn recipe(name: Str, emoji: Str, steps: [Step]) -> Dish {
  Dish(name, emoji, steps) else panic("a recipe has steps, and takes under a week")
}

pub fn timed(take dish: Dish, starts: [Int]) -> Dish {
  if not dish.retime(starts) { panic("the steps are in order") }
  dish
}

pub fn by_hand(
  name: Str,
  minutes: Minutes,
  place: Place = :counter,
  can_wait: Wait? = none,
) -> Step {
  Step { name, minutes, needs_hands: true, place, can_wait }
}

// A step that can be left to itself.
pub fn left(name: Str, minutes: Minutes, place: Place, can_wait: Wait? = none) -> Step {
  Step { name, minutes, place, can_wait }
}

pub fn oven_at(low_fahrenheit: Int, high_fahrenheit: Int, room: Room = :one_shelf) -> Place {
  :oven(Range { low: (low_fahrenheit - 200) / 25, high: (high_fahrenheit - 200) / 25 }, room)
}
