import ./examples { single }
import ./meal { Meal }
import ./shorthand { oven_at }

test "the oven's load follows what goes in and comes out" {
  dishes = [
    single(-90, -50, oven_at(350, 350, :two_shelves)),
    single(-60, -40, oven_at(350, 350, :half_shelf)),
    single(-55, -5, :burner),
    single(-20, 0, oven_at(350, 350)),
  ]

  found = stretches(Meal { dishes }.bookings(), :shelves)
  expect found.map(it => (it.from, it.to, it.load))
    == [(-90, -60, 4), (-60, -50, 5), (-50, -40, 1), (-20, 0, 2)]
  expect found[1].steps.map(id => id.dish) == [0, 1]
}

expect stretches([], :hands).is_empty()
