import ./dish { Dish, Room, Step }
import ./examples { Sketch, chore, dish_of, single, sketched }
import ./meal { Meal }
import ./shorthand { oven_at }

fn found_in(dishes: List<Dish>, kitchen: Kitchen = Kitchen {}) -> List<(Cause, Int, Int)> {
  find(Meal { dishes }.bookings(), kitchen).map(clash => (clash.cause, clash.from, clash.to))
}

test "hands can go straight from one step to the next, but can't do both" {
  expect found_in([chore(-20, -10), chore(-10, 0)]).is_empty()
  expect found_in([chore(-20, -9), chore(-10, 0)]) == [(:crowding(:hands, 2), -10, -9)]
}

test "unbroken crowding is one clash, which names each step once" {
  dishes = [chore(-40, 0), chore(-30, -15), chore(-20, -10), chore(-5, 0)]
  expect found_in(dishes) == [(:crowding(:hands, 3), -30, -10), (:crowding(:hands, 2), -5, 0)]
  expect find(Meal { dishes }.bookings(), Kitchen {})[0].steps.map(id => id.dish) == [0, 1, 2]
}

test "there can be as many pans as burners" {
  pans = [single(-30, 0, :burner), single(-20, 0, :burner), single(-10, -5, :burner)]
  expect found_in(pans, Kitchen { burners: 3 }).is_empty()
  expect found_in(pans, Kitchen { burners: 2 }) == [(:crowding(:burners, 3), -10, -5)]
}

test "two small dishes share a shelf, and a dish can be too big by itself" {
  small = single(-30, 0, oven_at(350, 350, :half_shelf))
  turkey = single(-30, 0, oven_at(350, 350, :two_shelves))
  kitchen = Kitchen { shelves: 1 }
  expect found_in([small, small], kitchen).is_empty()
  expect found_in([small, small, small], kitchen) == [(:crowding(:shelves, 3), -30, 0)]
  expect found_in([turkey], kitchen) == [(:crowding(:shelves, 4), -30, 0)]
}

test "a dish that takes every shelf fits, but leaves no room for the smallest" {
  (room, shelves) = each((Room.one_shelf, 1), (Room.two_shelves, 2), (Room.three_shelves, 3))
  large = single(-30, 0, oven_at(350, 350, room))
  small = single(-10, 0, oven_at(350, 350, :half_shelf))
  expect found_in([large], Kitchen { shelves }).is_empty()
  expect found_in([large, small], Kitchen { shelves })
    == [(:crowding(:shelves, 2 * shelves + 1), -10, 0)]
}

test "dishes share the oven if their ranges so much as touch" {
  roast = single(-60, -10, oven_at(325, 350))
  expect found_in([roast, single(-30, 0, oven_at(350, 400))]).is_empty()
  expect found_in([roast, single(-30, 0, oven_at(375, 400))]) == [(:different_heats, -30, -10)]
}

test "the oven needs time to heat up, and longer to cool down" {
  (low, high) = (oven_at(325, 350), oven_at(425, 450))
  expect found_in([single(-60, -29, low), single(-20, 0, high)]).is_empty()
  expect found_in([single(-60, -28, low), single(-20, 0, high)])
    == [(:short_changeover(9, 8), -20, -19)]
  expect found_in([single(-20, 0, low), single(-60, -35, high)]).is_empty()
  expect found_in([single(-20, 0, low), single(-60, -20, high)])
    == [(:short_changeover(15, 0), -20, -5)]
}

test "an easygoing dish in between doesn't hide a change of heat" {
  dishes = [
    single(-60, -25, oven_at(300, 300)),
    single(-25, -20, oven_at(300, 450)),
    single(-20, 0, oven_at(450, 450)),
  ]

  expect found_in(dishes) == [(:short_changeover(18, 5), -20, -7)]
}

test "a wide range between two of a dish's own heats doesn't hide the time to cross it" {
  middle = each(24, 25)
  steps = [
    Step { name: "Sear", minutes: 10, place: oven_at(425, 425) },
    Step { name: "Roast", minutes: middle, place: oven_at(300, 350) },
    Step { name: "Keep warm", minutes: 30, place: oven_at(200, 200) },
  ]

  expect found_in([dish_of("Beef", steps)]).is_empty() == (middle == 25)
}

test "crowding is reported for just the minutes that are crowded" (dishes: List<List<Sketch>>) {
  bookings = sketched(dishes).bookings()
  found = find(bookings, Kitchen { shelves: 2, burners: 2 })
  for minute in -200..=0 {
    busy = bookings.filter(it => it.start <= minute < it.end)
    causes = found.filter(clash => clash.from <= minute < clash.to).map(clash => clash.cause)
    halves = busy.sum(it => if it.place is :oven(_, room) { room.halves } else { 0 })
    expect causes.any(it => it is :crowding(:hands, _)) == (busy.count(it => it.needs_hands) > 1)
    expect causes.any(it => it is :crowding(:burners, _))
      == (busy.count(it => it.place is :burner) > 2)
    expect causes.any(it => it is :crowding(:shelves, _)) == (halves > 4)
  }
}
