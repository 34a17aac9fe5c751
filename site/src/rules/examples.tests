// The dishes and meals that tests share, both written out and generated.
import ../recipes
import ./away { Away }
import ./dish { Dish, Minutes, Place, Room, Step, Wait }
import ./heat { hottest }
import ./meal { Meal, minutes_in_day }
import ./shorthand { by_hand, oven_at, recipe, timed }

// A recipe whose picture doesn't matter.
pub fn dish_of(name: Str, steps: [Step]) -> Dish { recipe(name, "🍲", steps) }

// A dish of one step, from `start` up to `end`.
pub fn single(start: Int, end: Int, place: Place = :counter) -> Dish {
  starting_at(start, "Dish", [Step { name: "Cook", minutes: end - start, place }])
}

// The same, but it needs the cook's hands.
pub fn chore(start: Int, end: Int) -> Dish {
  starting_at(start, "Dish", [by_hand("Cook", end - start)])
}

// It starts hot and finishes low. Laid out from dinner, its steps start at -205, -180, -165
// and -120.
pub fn two_heat_pie(hot_can_wait: Wait = 0) -> Dish {
  steps = [
    by_hand("Roll", 25, can_wait: 30),
    Step { name: "Bake hot", minutes: 15, place: oven_at(425, 425), can_wait: hot_can_wait },
    Step { name: "Bake low", minutes: 45, place: oven_at(350, 350), can_wait: 0 },
    Step { name: "Cool", minutes: 120 },
  ]

  recipe("Pie", "🥧", steps)
}

// The usual oven takes 12 minutes to get from its first heat to its second.
pub fn ham(glazing: Minutes = 20) -> Dish {
  steps = [
    Step { name: "Bake", minutes: 60, place: oven_at(325, 325), can_wait: 15 },
    Step { name: "Glaze", minutes: glazing, place: oven_at(425, 425) },
  ]

  recipe("Ham", "🍖", steps)
}

// The ready-made turkey, grown to fill the usual oven.
pub fn big_turkey() -> Dish {
  var steps = copy recipes.all[0].steps
  steps[1].place = oven_at(325, 350, :two_shelves)
  recipe("Turkey", "🦃", steps)
}

// Eight dishes, laid out from dinner. The turkey fills the oven, and only the pie keeps.
pub fn feast(thawing: Minutes? = none) -> Meal {
  var turkey: List<Step> = [
    by_hand("Season", 20, can_wait: 60),
    Step { name: "Roast", minutes: 210, place: oven_at(325, 350, :two_shelves), can_wait: 0 },
    Step { name: "Rest", minutes: 40, can_wait: 30 },
    by_hand("Carve", 15, can_wait: 15),
  ]

  if thawing is some(minutes) {
    turkey.insert(0, Step { name: "Thaw", minutes, can_wait: 1440 })
  }

  dishes = [
    dish_of("Turkey", turkey),
    dish_of("Stuffing", [
      by_hand("Saute", 15, place: :burner, can_wait: 60),
      by_hand("Mix", 10, can_wait: 240),
      Step { name: "Bake", minutes: 40, place: oven_at(350, 375), can_wait: 30 },
    ]),
    dish_of("Mash", [
      by_hand("Peel", 20, can_wait: 240),
      Step { name: "Boil", minutes: 25, place: :burner, can_wait: 5 },
      by_hand("Mash", 10, can_wait: 30),
    ]),
    dish_of("Gravy", [by_hand("Make", 15, place: :burner, can_wait: 120)]),
    dish_of("Sprouts", [
      by_hand("Halve", 15),
      Step { name: "Roast", minutes: 25, place: oven_at(400, 425), can_wait: 10 },
    ]),
    dish_of("Yams", [
      by_hand("Slice", 15, can_wait: 240),
      Step { name: "Bake", minutes: 45, place: oven_at(350, 375, :half_shelf), can_wait: 30 },
    ]),
    dish_of("Rolls", [
      by_hand("Knead", 15, can_wait: 0),
      Step { name: "Rise", minutes: 90, can_wait: 30 },
      Step { name: "Bake", minutes: 15, place: oven_at(375, 400, :half_shelf), can_wait: 30 },
    ]),
    two_heat_pie(),
  ]

  Meal { title: "Thanksgiving", served_at: 15 * 60, dishes }
}

// The sample dinner, with green beans in place of its turkey.
pub fn beans_for_turkey() -> Meal {
  var meal = recipes.sample_meal()
  meal.remove_dish("Turkey")
  meal.put_dish(recipes.all[7])
  meal
}

pub const church = Away {
  name: "Church",
  leaves_at: 9 * 60,
  returns_at: 11 * 60,
  day: 0,
  oven_may_stay_on: true,
}

pub const station = Away {
  name: "Station",
  leaves_at: 12 * 60 + 25,
  returns_at: 12 * 60 + 45,
  day: 0,
}

pub const asleep = Away { name: "Asleep", leaves_at: 23 * 60, returns_at: 7 * 60 + 30, day: none }

// A meal that's served at 1:00 PM.
pub fn lunch(dishes: List<Dish>, away_times: List<Away>) -> Meal {
  Meal { served_at: 13 * 60, dishes, away_times }
}

// The feast at 1:00 PM, for a cook who sleeps at night and is at church until 10:30 AM.
pub fn sunday_feast(oven_may_stay_on: Bool = true) -> Meal {
  lunch(feast().dishes, [asleep, Away { ..church, returns_at: 10 * 60 + 30, oven_may_stay_on }])
}

// A time on the 24-hour clock, in minutes from that meal.
pub fn at(hour: Int, minute: Int, days_before: Int = 0) -> Int {
  (hour - 13) * 60 + minute - days_before * minutes_in_day
}

pub fn starting_at(start: Int, name: Str, steps: [Step]) -> Dish {
  var dish = dish_of(name, steps)
  dish.move_step(0, start)
  dish
}

pub fn baked(start: Int, name: Str, step: Str, minutes: Minutes, fahrenheit: Int) -> Dish {
  starting_at(start, name, [Step { name: step, minutes, place: oven_at(fahrenheit, fahrenheit) }])
}

pub fn pork(start: Int) -> Dish { baked(start, "Pork", "Roast", 210, 350) }

pub fn buns(start: Int) -> Dish { baked(start, "Buns", "Bake", 20, 350) }

// It's out of the oven at 12:20 PM, and carved just in time for lunch.
pub fn beef() -> Dish {
  dish_of("Beef", [
    Step { name: "Roast", minutes: 90, place: oven_at(325, 325), can_wait: 0 },
    Step { name: "Rest", minutes: 30, can_wait: 15 },
    by_hand("Carve", 10, can_wait: 10),
  ])
}

// It fills the usual oven.
pub fn big_pork(start: Int) -> Dish {
  roast = Step { name: "Roast", minutes: 210, place: oven_at(325, 325, :two_shelves) }
  starting_at(start, "Pork", [roast])
}

// It's all made on the day before lunch.
pub fn cake() -> Dish {
  steps = [
    by_hand("Mix", 15),
    Step { name: "Bake", minutes: 40, place: oven_at(350, 350) },
    Step { name: "Cool", minutes: 60 },
  ]

  timed(dish_of("Cake", steps), [
    at(14, 0, days_before: 1),
    at(14, 15, days_before: 1),
    at(14, 55, days_before: 1),
  ])
}

// It's begun on the day before, and baked just in time for lunch.
pub fn tart() -> Dish {
  steps = [
    by_hand("Pastry", 20),
    Step { name: "Chill", minutes: 30 },
    Step { name: "Bake", minutes: 40, place: oven_at(350, 350) },
  ]

  timed(dish_of("Tart", steps), [at(12, 0, days_before: 1), at(12, 20, days_before: 1), at(12, 20)])
}

// It begins at the very start of the week.
pub fn frozen_turkey() -> Dish {
  steps = [
    Step { name: "Thaw", minutes: 5760 },
    Step { name: "Brine", minutes: 720 },
    Step { name: "Roast", minutes: 180, place: oven_at(325, 325) },
  ]

  timed(dish_of("Turkey", steps), [at(13, 0, days_before: 7), at(17, 0, days_before: 1), at(10, 0)])
}

pub fn with_plates(take meal: Meal) -> Meal {
  meal.kitchen.warms_plates = true
  meal
}

pub fn bread(start: Int) -> Dish {
  starting_at(start, "Bread", [
    by_hand("Mix", 15, can_wait: 0),
    Step { name: "Prove", minutes: 600 },
  ])
}

type Short = Int where 1 <= it <= 30
pub type Pause = Int where 0 <= it <= 40

// A step for a generated meal. They're short, so that they often meet.
pub data Sketch { minutes: Short, pause: Pause, can_wait: Pause?, needs_hands: Bool, place: Place }

pub fn sketched(dishes: [List<Sketch>]) -> Meal {
  Meal { dishes: dishes.filter_map(sketches => sketched_dish(sketches)) }
}

fn sketched_dish(sketches: [Sketch]) -> Dish? {
  steps = sketches.map(it => Step {
    name: "Cook",
    minutes: it.minutes,
    needs_hands: it.needs_hands,
    place: it.place,
    can_wait: it.can_wait,
  })

  var dish = try Dish("Dish", "", steps)
  for i, sketch in reverse sketches { dish.move_step(i, dish.starts[i] - sketch.pause) }
  dish
}

type Lead = Int where 0 <= it <= 240
type Span = Int where 1 <= it <= 90

// An away time in the hours before a generated meal, where its steps are.
pub data Outing { before_dinner: Lead, minutes: Span, is_daily: Bool, oven_may_stay_on: Bool }

pub fn with_outings(take meal: Meal, outings: [Outing]) -> Meal {
  for outing in outings {
    leaves = meal.served_at - outing.before_dinner
    meal.away_times.push(Away {
      name: "Out",
      leaves_at: leaves.floor_mod(minutes_in_day),
      returns_at: (leaves + outing.minutes).floor_mod(minutes_in_day),
      day: if outing.is_daily { none } else { -leaves.floor_div(minutes_in_day) },
      oven_may_stay_on: outing.oven_may_stay_on,
    })
  }

  meal
}

// Trying every drag, or going through every minute, is slow for hundreds of steps. Tests that do
// so draw these, which are as large as a real feast.
type FewSteps = List<Sketch> where it.size <= 6
pub type FewDishes = List<FewSteps> where it.size <= 8
pub type FewOutings = List<Outing> where it.size <= 4

// How long the steps take one after another, with the longest change of heat before each bake.
pub fn minutes_in_turn(meal: Meal) -> Int {
  change = hottest * max(meal.kitchen.warming, meal.kitchen.cooling)
  steps = meal.dishes.flat_map(dish => dish.steps)
  steps.sum(step => step.minutes) + change * steps.count(step => step.place is :oven(_, _))
}
