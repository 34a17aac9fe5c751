import ./clashes
import ./dish { Dish }
import ./examples { ham, single }
import ./meal { Meal }
import ./shorthand { oven_at }

fn fired(dishes: List<Dish>) -> List<Firing> { firings(Meal { dishes }.bookings(), Kitchen {}) }

fn in_fahrenheit(firing: Firing) -> List<(Int, Int, Int)> {
  firing.holds.map(hold => (hold.start, hold.end, 200 + 25 * hold.heat))
}

expect fired([single(-10, 0, :burner)]).is_empty()

test "one heat is used throughout if it suits every dish" {
  [firing] = fired([single(-90, -40, oven_at(325, 375)), single(-30, -5, oven_at(375, 450))])
    else panic("one firing")
  expect (firing.on_at, firing.off_at) == (-105, -5)
  expect in_fahrenheit(firing) == [(-90, -5, 375)]
}

test "the dial is turned early enough for the oven to get there" {
  dishes = [
    single(-20, 0, oven_at(300, 375)),
    single(-120, -80, oven_at(325, 350)),
    single(-60, -40, oven_at(425, 450)),
  ]

  expect fired(dishes).map(in_fahrenheit) == [[(-120, -69, 350), (-60, -30, 425), (-20, 0, 375)]]
}

test "the oven is off between a morning's baking and the evening's" {
  dishes = [single(-600, -540, oven_at(350, 350)), single(-30, 0, oven_at(400, 400))]
  expect fired(dishes).map(it => (it.on_at, it.off_at)) == [(-615, -540), (-45, 0)]
}

test "the oven stays on through a long roast, while short bakes come and go" {
  dishes = [(-400, -30), (-390, -380), (-60, -50)].map(
    ((start, end)) => single(start, end, oven_at(325, 325))
  )
  expect fired(dishes).map(it => (it.on_at, it.off_at)) == [(-415, -30)]
}

test "the oven stays on while a dish is in it, however slowly it changes heat" {
  kitchen = Kitchen { warming: 10, cooling: 1 }
  all = firings(Meal { dishes: [ham(glazing: 50)] }.bookings(), kitchen)
  expect all.map(in_fahrenheit) == [[(-110, -50, 325), (-10, 0, 425)]]
}

test "the oven goes off with the last dish, even if a clash means that it's still heating up" {
  dishes = [
    single(-14, -12, oven_at(500, 500)), single(-10, -8, oven_at(450, 450)),
    single(-2, -1, oven_at(200, 200)), single(-1, 0, oven_at(500, 500)),
  ]
  expect fired(dishes).map(it => it.off_at) == [0]
}

type Tens = Int where 1 <= it <= 30
type Length = Int where 1 <= it <= 60

// Plays the settings on a pretend oven, which counts in fifteenths of a mark. It gains five of
// those a minute or loses three, which are the usual kitchen's speeds.
fn warmth_at(all: [Firing], minute: Int) -> Int? {
  firing = try all.first_where(it => it.on_at + 15 <= minute <= it.off_at)
  var warmth = 15 * firing.holds[0].heat
  for now in firing.on_at + 15..minute {
    setting = 15 * (try firing.holds.first_where(hold => now < hold.end)).heat
    warmth += (setting - warmth).clamp(-3, 5)
  }

  warmth
}

test "with no clashes, an oven that follows the dial is always in range" (
  wishes: List<(Tens, Length, Range)>,
) {
  var dishes = List<Dish>()
  for (tens, length, range) in wishes {
    dishes.push(single(-10 * tens - length, -10 * tens, :oven(range, :half_shelf)))
    if not clashes.find(Meal { dishes }.bookings(), Kitchen {}).is_empty() { _ = dishes.pop() }
  }

  all = fired(dishes)
  for bake in Meal { dishes }.bookings().filter_map(it => Bake.of(it, Kitchen {})) {
    for minute in bake.start..=bake.end {
      warmth = warmth_at(all, minute) else panic("the oven is cold at {minute}")
      expect 15 * bake.range.low <= warmth <= 15 * bake.range.high
    }
  }
}
