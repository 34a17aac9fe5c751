// Dishes to start from. The times are typical ones, which a cook can change to match her own.
import ./rules/dish { Dish }
import ./rules/meal { Meal }
import ./rules/shorthand { by_hand, left, oven_at, recipe, timed }

pub const all: List<Dish> = [
  turkey,
  potatoes,
  stuffing,
  carrots,
  gravy,
  pie,
  mash,
  green_beans,
  sprouts,
  rolls,
  cranberries,
  yams,
]

// The first screen. It's nearly worked out, and has one of each common problem left to try.
pub fn sample_meal() -> Meal {
  dishes = [
    timed(turkey, [-210, -195, -45, -15]),
    timed(potatoes, [-80, -60, -45]),
    timed(stuffing, [-150, -135, -120]),
    timed(carrots, [-45, -30]),
    timed(gravy, [-75, -15]),
    timed(pie, [-180, -155, -105]),
  ]

  Meal { title: "Holiday dinner", served_at: 17 * 60, dishes }
}

const turkey = recipe("Turkey", "🦃", [
  by_hand("Season", 15, can_wait: 30),
  left("Roast", 150, oven_at(325, 350, :one_shelf), can_wait: 0),
  left("Rest", 30, :counter, can_wait: 30),
  by_hand("Carve", 15, can_wait: 15),
])

const potatoes = recipe("Roast potatoes", "🥔", [
  by_hand("Peel", 20, can_wait: 120),
  left("Parboil", 15, :burner, can_wait: 30),
  left("Roast", 45, oven_at(400, 450, :one_shelf), can_wait: 10),
])

const stuffing = recipe("Stuffing", "🍞", [
  by_hand("Sauté", 15, place: :burner, can_wait: 60),
  by_hand("Mix", 15, can_wait: 120),
  left("Bake", 35, oven_at(350, 400, :half_shelf), can_wait: 30),
])

const carrots = recipe("Honey carrots", "🥕", [
  by_hand("Trim", 15),
  left("Roast", 30, oven_at(375, 425, :half_shelf), can_wait: 15),
])

const gravy = recipe("Gravy", "🥣", [
  left("Simmer stock", 60, :burner, can_wait: 60),
  by_hand("Whisk", 15, place: :burner, can_wait: 20),
])

const pie = recipe("Pumpkin pie", "🥧", [
  by_hand("Roll and fill", 25, can_wait: 30),
  left("Bake", 50, oven_at(350, 375, :one_shelf), can_wait: 0),
  left("Cool", 60, :counter),
])

const mash = recipe("Mashed potatoes", "🧈", [
  by_hand("Peel", 15, can_wait: 120),
  left("Boil", 20, :burner, can_wait: 10),
  by_hand("Mash", 10, can_wait: 45),
])

const green_beans =
  recipe("Green beans", "🥗", [by_hand("Trim", 10), left("Steam", 10, :burner, can_wait: 10)])

const sprouts = recipe("Brussels sprouts", "🥬", [
  by_hand("Halve", 15),
  left("Roast", 25, oven_at(400, 425, :half_shelf), can_wait: 15),
])

const rolls = recipe("Dinner rolls", "🥖", [
  by_hand("Knead", 15, can_wait: 0),
  left("Rise", 60, :counter, can_wait: 30),
  by_hand("Shape", 10, can_wait: 0),
  left("Rise again", 40, :counter, can_wait: 15),
  left("Bake", 20, oven_at(350, 400, :half_shelf), can_wait: 60),
])

const cranberries = recipe("Cranberry sauce", "🍒", [
  left("Simmer", 20, :burner, can_wait: 30),
  left("Chill", 90, :counter),
])

const yams = recipe("Sweet potatoes", "🍠", [
  by_hand("Slice", 15, can_wait: 120),
  left("Bake", 50, oven_at(325, 400, :half_shelf), can_wait: 45),
])
