import ../recipes
import ./away { Away }
import ./clashes
import ./dish { Dish, Step, Wait, longest_plan }
import ./examples {
  FewDishes, FewOutings, Pause, Sketch, asleep, at, baked, big_turkey, chore, church, dish_of,
  feast, ham, lunch, minutes_in_turn, pork, single, sketched, starting_at, sunday_feast,
  two_heat_pie, with_outings, with_plates,
}
import ./kitchen { Kitchen }
import ./meal { StepId }
import ./shorthand { by_hand, oven_at }

test "all twelve recipes get through two shelves, with nothing left too long" {
  expect trouble(after_press(Meal { dishes: recipes.all }, 0)) == (0, 0)
}

test "a dish that's in nobody's way stays where the cook put it" {
  var meal = recipes.sample_meal()
  meal.dishes[5].move_step(2, -1200)
  sorted_out = after_press(meal, 0)
  expect trouble(sorted_out) == (0, 0) and sorted_out.dishes[5] == meal.dishes[5]
}

test "a dish with two heats is left in the oven while other clashes are cleared" {
  job = chore(-10, 0)
  meal = Meal { dishes: [each(two_heat_pie(), ham()), job, job] }
  sorted_out = after_press(meal, 0, effort: 2000)
  expect trouble(sorted_out) == (0, 0) and sorted_out.dishes[0] == meal.dishes[0]
}

test "a pie is baked before a turkey that fills the oven, whatever the seed" {
  meal = Meal { dishes: [big_turkey(), each(recipes.all[5], two_heat_pie())] }
  expect trouble(after_press(meal, u64(each(0..5)))) == (0, 0)
}

// The feast, with a pie that needn't go straight from the oven to cooling.
fn with_patient_pie(take meal: Meal) -> Meal {
  var steps = copy two_heat_pie().steps
  steps[2].can_wait = 15
  meal.put_dish(dish_of("Pie", steps), replacing: "Pie")
  meal
}

// The longest thaw leaves no room in the week to make the pie before it.
test "the turkey doesn't go cold for a pie that keeps, whatever the seed" {
  meal = each(feast(), feast(thawing: 4320), feast(thawing: 9700))
  expect trouble(after_press(each(meal, with_patient_pie(meal)), u64(each(0..3)))) == (0, 0)
}

test "the pie is made no earlier than it has to be, and a sauce that's in nobody's way stays put" {
  var meal = with_patient_pie(feast(thawing: 4320))
  meal.put_dish(recipes.all[10])
  expect meal.dishes[8].retime([-2000, -1970])
  sorted_out = after_press(meal, 0)
  expect trouble(sorted_out) == (0, 0) and sorted_out.dishes[8] == meal.dishes[8]
  var later = copy sorted_out
  expect later.dishes[7].retime(sorted_out.dishes[7].starts.map(start => start + 1))
  expect trouble(later).0 > 0
}

test "the pie is made early even if another dish that keeps has no room in the week to be" {
  var meal = with_patient_pie(feast())
  ferment = Step { name: "Ferment", minutes: longest_plan - 60 }
  jar = by_hand("Jar", 10)
  shred = by_hand("Shred", 50)
  meal.dishes.insert(each(0, 8), dish_of("Sauerkraut", [shred, ferment, jar]))
  expect trouble(after_press(meal, u64(each(0..3)))) == (0, 0)
}

test "a pie whose pastry was made at the very start of the week can still be baked early" {
  var meal = with_patient_pie(feast())
  var pie = dish_of("Pie", [Step { name: "Pastry", minutes: 20 }] + meal.dishes[7].steps)
  pie.move_step(0, -longest_plan)
  meal.put_dish(pie, replacing: "Pie")
  expect trouble(after_press(meal, 0)) == (0, 0)
}

test "a layout that the search leaves one drag short is finished off" {
  job = chore(-100, -90)
  meal = Meal { dishes: [big_turkey(), recipes.all[5], job, job] }
  expect cured(meal) is none and trouble(after_press(meal, 0, effort: 0)) == (0, 0)
}

test "a dish that's too big for the oven doesn't stop the other clashes from being cleared" {
  job = chore(-10, 0)
  meal = Meal { dishes: [single(-60, 0, oven_at(350, 350, :three_shelves)), job, job] }
  expect trouble(meal) == (3, 0) and trouble(after_press(meal, 0, effort: 500)) == (1, 0)
}

test "dishes that share the oven with one that's too big are moved out of its way" {
  tray = single(-90, -30, oven_at(350, 350, :two_shelves))
  meal = Meal { dishes: [single(-60, 0, oven_at(350, 350, :three_shelves)), tray, tray] }
  left = clashes.find(after_press(meal, 0, effort: 500).bookings(), meal.kitchen)
  expect left.flat_map(clash => clash.steps).map(id => id.dish) == [0]
}

test "steps that clash at the very start of the week are moved later" {
  job = chore(-longest_plan, 10 - longest_plan)
  meal = Meal { dishes: [job, job, job] }
  expect trouble(after_press(meal, u64(each(0..3)), effort: each(0, 2000))) == (0, 0)
}

test "a wait for dinner is given up if the work needs the whole week" {
  job = chore(-100 - longest_plan / 3, -100)
  expect trouble(after_press(Meal { dishes: [job, job, job] }, 0, effort: 0)) == (0, 0)
}

test "more work than a week can hold is left as it is" {
  job = chore(-6000, 0)
  meal = Meal { dishes: [job, job] }
  expect after_press(meal, 0, effort: 200) == meal
}

fn is_too_big(step: Step, kitchen: Kitchen) -> Bool {
  step.place is :oven(_, room) and room.halves > 2 * kitchen.shelves
}

fn fits_by_itself(dish: Dish, kitchen: Kitchen) -> Bool {
  not dish.steps.any(step => is_too_big(step, kitchen))
}

test "every clash is cleared if each dish fits by itself" (
  dishes: FewDishes,
  kitchen: Kitchen,
  minutes_ahead: Wait,
  seed: u64,
) {
  var fitting = sketched(dishes).dishes.filter(dish => fits_by_itself(dish, kitchen))
  for edit dish in fitting {
    shift = min(minutes_ahead, dish.starts[0] + longest_plan)
    expect dish.retime(dish.starts.map(start => start - shift))
  }

  sorted_out = after_press(Meal { kitchen, dishes: fitting }, seed, effort: 200)
  expect clashes.find(sorted_out.bookings(), kitchen).is_empty()
}

test "in a small oven, only the steps that are too big for it are left clashing" (
  dishes: FewDishes,
  seed: u64,
) {
  meal = Meal { ..sketched(dishes), kitchen: Kitchen { shelves: each(1, 2) } }
  left = clashes.find(after_press(meal, seed, effort: 200).bookings(), meal.kitchen)
  for id in meal.step_ids() {
    expect left.any(clash => clash.steps.has(id)) == is_too_big(meal.step(id), meal.kitchen)
  }
}

// Most of these steps can't wait, and go straight on to the next.
fn mostly_joined(dishes: FewDishes) -> Meal {
  sketched(dishes.map(steps => steps.map(it => {
    if it.pause % 4 == 3 { it } else { Sketch { ..it, pause: 0, can_wait: 0 } }
  })))
}

fn is_joined(dish: Dish, step: Int) -> Bool {
  dish.steps.get(step)?.can_wait == 0 and dish.starts.get(step + 1) == dish.end(step)
}

// Whether the whole run of joined steps around this one clashes when it's cooked alone.
fn is_in_rushed_run(dish: Dish, step: Int, kitchen: Kitchen) -> Bool {
  var first = step, last = step
  while is_joined(dish, first - 1) { first -= 1 }
  while is_joined(dish, last) { last += 1 }
  run = Meal { dishes: [dish_of("Run", dish.steps[first..last + 1])] }
  not clashes.heat_clashes(run.bookings(), kitchen).is_empty()
}

// The steps that were joined to the next and no longer are, though their own heats didn't clash.
fn wrongly_parted(meal: Meal, sorted_out: Meal) -> List<StepId> {
  meal.step_ids().filter(id => {
    (before, after) = (meal.dishes[id.dish], sorted_out.dishes[id.dish])
    is_joined(before, id.step)
      and not is_joined(after, id.step)
      and not is_in_rushed_run(before, id.step, meal.kitchen)
  })
}

test "the clashes are cleared with no joined steps parted, unless their own heats clash" (
  dishes: FewDishes,
  kitchen: Kitchen,
  seed: u64,
) {
  fitting = mostly_joined(dishes).dishes.filter(dish => fits_by_itself(dish, kitchen))
  meal = Meal { kitchen, dishes: fitting }
  sorted_out = after_press(meal, seed, effort: each(0, 1000))
  expect trouble(sorted_out).0 == 0 or minutes_in_turn(meal) > longest_plan
  expect wrongly_parted(meal, sorted_out).is_empty()
}

fn with_last_wait(dishes: FewDishes, can_wait: Pause?) -> List<Dish> {
  var sketches: List<List<Sketch>> = copy dishes
  for edit steps in sketches {
    if edit steps.last() is some(last) { last.can_wait = can_wait }
  }

  sketched(sketches).dishes
}

fn can_be_cooked_alone(dish: Dish, kitchen: Kitchen) -> Bool {
  var closed_up = copy dish
  closed_up.close_up()
  [dish, closed_up].any(it => is_all_clear(Meal { kitchen, dishes: [it] }))
}

// The search has little effort, so that it can't get there by luck.
test "adding dishes that keep never leaves a meal with more waiting too long" (
  others: FewDishes,
  patience: Pause,
  keepers: FewDishes,
  seed: u64,
) {
  (kitchen, effort) = (Kitchen { shelves: 3, burners: 1 }, each(0, 500))
  rest = Meal { kitchen, dishes: with_last_wait(others, patience) }
  added = with_last_wait(keepers, none).filter(dish => can_be_cooked_alone(dish, kitchen))
  expect trouble(after_press(Meal { kitchen, dishes: added + rest.dishes }, seed, effort: effort))
    <= trouble(after_press(rest, seed, effort: effort))
}

// The search is given no effort, so that it misses as much as it can.
test "an all-clear plan that's spoiled by a drag is cleared again, if dragging back would do it" (
  dishes: List<List<Sketch>>,
  drags: List<(u8, u8)>,
) {
  var clear = Meal { dishes: [] }
  for dish in sketched(dishes).dishes {
    clear.dishes.push(dish)
    if trouble(clear) != (0, 0) { _ = clear.dishes.pop() }
  }

  bookings = clear.bookings()
  if bookings.is_empty() { return }
  for (choice, before_dinner) in drags {
    dragged = bookings[Int(choice) % bookings.size]
    spoiled = clear.with_step_at(dragged.id, -Int(before_dinner))
    if trouble(spoiled.with_step_at(dragged.id, dragged.start)) == (0, 0) {
      expect trouble(after_press(spoiled, 0, effort: 0)) == (0, 0)
    }
  }
}

test "the Sunday feast is cleared with the pie baked the day before, whatever the seed" {
  sorted_out = after_press(sunday_feast(), u64(each(0..5)))
  expect trouble(sorted_out) == (0, 0) and sorted_out.away_times == sunday_feast().away_times
  expect at(7, 30, days_before: 1) <= sorted_out.dishes[7].starts[1] < at(23, 0, days_before: 1)
}

test "a layout that needs one dish to have the oven on for another is kept" {
  job = chore(-10, 0)
  buns = baked(at(11, 0), "Buns", "Bake", 90, 350)
  meal = lunch([pork(at(8, 30)), buns, job, job, job], [church])
  sorted_out = after_press(meal, u64(each(0..3)), effort: 5000)
  expect trouble(sorted_out) == (0, 0) and sorted_out.dishes[..2] == meal.dishes[..2]
}

test "a step that no day has room for doesn't stop the other clashes from being cleared" {
  var meal = sunday_feast()
  meal.put_dish(single(-931, 0, each(:burner, oven_at(325, 425, :half_shelf))))
  meal.kitchen.shelves = 3
  left = clashes.in_meal(after_press(meal, 0, effort: 20_000))
  expect not left.is_empty() and left.all(it => it.cause is :away(_))
  expect left.all(it => it.steps.all(id => id.dish == 8))
}

test "steps that are in an away time at the very start of the week are moved later" {
  job = chore(-longest_plan, 10 - longest_plan)
  out = Away { ..church, leaves_at: 12 * 60, returns_at: 14 * 60, day: 7 }
  expect trouble(after_press(lunch([job, job], [out]), 0, effort: 0)) == (0, 0)
}

// The oven can't be left on for them, or else the cook isn't there to switch it off at dinner.
test "a plan whose plates give way to an away time is all clear, so a press changes nothing" {
  away = each(
    Away { ..church, leaves_at: 12 * 60 + 30, returns_at: 13 * 60, oven_may_stay_on: false },
    Away { ..church, leaves_at: 12 * 60 + 30, returns_at: 14 * 60 },
  )

  roast = Step { name: "Roast", minutes: 60, place: oven_at(350, 350), can_wait: 60 }
  meal = with_plates(lunch([starting_at(at(11, 0), "Lamb", [roast])], [away]))
  expect after_press(meal, 0, effort: each(0, 2000)) == meal and trouble(meal) == (0, 0)
}

// The oven is off from 11:05 AM until 12:15 PM, so only the three jobs clash. The plates would be
// warmed after the last bake, and not after the one before the errand.
test "a press leaves bakes where they are if the oven is off for the errand between them" {
  errand = Away { ..church, leaves_at: 11 * 60 + 5, returns_at: 12 * 60, oven_may_stay_on: false }
  job = chore(-10, 0)
  dishes = [single(-140, -115, oven_at(350, 350)), single(-30, -10, oven_at(350, 350))]
  meal = with_plates(lunch(dishes + [job, job, job], [errand]))
  sorted_out = after_press(meal, 0, effort: each(0, 2000))
  expect trouble(sorted_out) == (0, 0) and sorted_out.dishes[..2] == meal.dishes[..2]
}

test "the plates make no difference to the clashes, or to a press" (
  dishes: FewDishes,
  outings: FewOutings,
  seed: u64,
) {
  meal = with_outings(sketched(dishes), each([], outings))
  expect clashes.in_meal(with_plates(meal)) == clashes.in_meal(meal)
  expect after_press(with_plates(meal), seed, effort: 200)
    == with_plates(after_press(meal, seed, effort: 200))
}

// README.md's sum. Each dish counts its steps, and a preheating and the longest change of heat for
// each bake. Each stretch at home but one loses the longest dish's time.
fn is_sure_of_room(meal: Meal) -> Bool {
  needs = meal.dishes.map(dish => {
    bakes = dish.steps.count(step => step.place is :oven(_, _))
    minutes_in_turn(Meal { ..meal, dishes: [dish] }) + bakes * meal.kitchen.preheating
  })

  longest = needs.max() else return true
  var stretches = List<Int>(), home_from = -longest_plan
  for absence in meal.absences().sorted_by(it => it.from) {
    stretches.push(min(absence.from, 0) - home_from)
    home_from = max(home_from, absence.to)
  }

  stretches.push(-home_from)
  usable = stretches.filter(length => length >= longest)
  not usable.is_empty() and needs.sum() <= longest + usable.sum(length => length - longest)
}

expect is_sure_of_room(sunday_feast())

expect [930, 931].map(it => is_sure_of_room(lunch([single(-it, 0, :burner)], [asleep])))
  == [true, false]

// She's home for the whole bake only on the day, until 12:50 PM. The plates can't be warmed after
// that, but they give way, so the sum allows no time for them.
test "a press finds the room at home that the sum promises, even with the plates ticked" {
  home_at = each(8 * 60, 7 * 60)
  trip = Away { ..asleep, leaves_at: 12 * 60 + 50, returns_at: home_at }
  nights =
    List.filled_by(7, i => Away { ..asleep, leaves_at: home_at, returns_at: 13 * 60, day: i + 1 })
  meal = with_plates(lunch([single(-180, 0, oven_at(350, 350))], [trip] + nights))
  expect is_sure_of_room(meal) and not is_all_clear(meal)
  expect is_all_clear(after_press(meal, 0, effort: 200))
}

// Dishes are added for as long as the sum allows, and a long night brings it close to its limit.
test "every clash is cleared if there's room at home, with no joined steps parted" (
  dishes: FewDishes,
  outings: FewOutings,
  kitchen: Kitchen,
  bedtime: Pause,
  seed: u64,
) {
  night = Away { ..asleep, leaves_at: 8 * 60 + 20 * bedtime }
  var meal = with_outings(Meal { kitchen, dishes: [], away_times: [night][..each(0, 1)] }, outings)
  for dish in each(sketched(dishes), mostly_joined(dishes)).dishes {
    meal.dishes.push(dish)
    if not (fits_by_itself(dish, kitchen) and is_sure_of_room(meal)) { _ = meal.dishes.pop() }
  }

  sorted_out = after_press(meal, seed, effort: 200)
  expect clashes.in_meal(sorted_out).is_empty()
  expect wrongly_parted(meal, sorted_out).is_empty()
}

test "adding dishes that keep adds no waiting for a cook who goes away, either" (
  others: FewDishes,
  patience: Pause,
  keepers: FewDishes,
  outings: FewOutings,
  seed: u64,
) {
  kitchen = Kitchen { shelves: 3, burners: 1, warms_plates: each(false, true) }
  rest = with_outings(Meal { kitchen, dishes: with_last_wait(others, patience) }, outings)
  added = with_last_wait(keepers, none).filter(dish => can_be_cooked_alone(dish, kitchen))
  meal = Meal { ..rest, dishes: added + rest.dishes }
  expect trouble(after_press(meal, seed, effort: 500))
      <= trouble(after_press(rest, seed, effort: 500))
    or not is_sure_of_room(meal)
}
