// A pretend oven, which goes minute by minute. It reads the dishes as the cook entered them, and
// uses none of the rules' helpers.
import ./clashes
import ./dish { Dish }
import ./examples { Sketch, sketched }
import ./heat { Heat, hottest }
import ./instructions
import ./meal { Meal }
import ./oven_plan { OvenPlan }
import ./press { after_press }
import ./readout { Reading, reading }

type Rate = Int where 1 <= it <= 6
type Length = Int where 1 <= it <= 30
type Spread = Int where 0 <= it <= 3

data Speeds { preheating: Rate, warming: Rate, cooling: Rate, warms_plates: Bool }

// Ranges are narrow, and many steps have no pause, so that a dish often changes heat in the oven.
data Baking { minutes: Length, pause: Length?, low: Heat, spread: Spread }
type Bakings = List<Baking> where it.size <= 3

// Adds the dishes one at a time, and leaves out any that `keeps` turns down.
fn oven_meal(dishes: [Bakings], speeds: Speeds, keeps: fn(Meal) -> Bool) -> Meal {
  Speeds { preheating, warming, cooling, warms_plates } = speeds
  kitchen = Kitchen { shelves: 6, preheating, warming, cooling, warms_plates }
  var meal = Meal { dishes: [], kitchen }
  for dish in sketched(dishes.map(steps => steps.map(sketch))).dishes {
    meal.dishes.push(dish)
    if not keeps(meal) { _ = meal.dishes.pop() }
  }

  meal
}

fn sketch(baking: Baking) -> Sketch {
  range = Range { low: baking.low, high: min(hottest, baking.low + baking.spread) }
  Sketch {
    minutes: baking.minutes,
    pause: baking.pause else 0,
    can_wait: none,
    needs_hands: false,
    place: :oven(range, :half_shelf),
  }
}

// In these units the oven gains `cooling` a minute, or loses `warming`, with no fractions.
fn warmth_of(heat: Heat, kitchen: Kitchen) -> Int { heat * kitchen.warming * kitchen.cooling }

// The range that a step needs at a moment, from its very start to its very end.
fn need(dish: Dish, index: Size, kitchen: Kitchen, moment: Int) -> Range? {
  step = dish.steps[index]
  :oven(range, _) = step.place else return none
  so_far = moment - dish.starts[index]
  if not (0 <= so_far <= step.minutes) { return none }
  if index > 0
      and dish.steps[index - 1].place is :oven(before, _)
      and dish.starts[index - 1] + dish.steps[index - 1].minutes == dish.starts[index] {
    up = (range.low - before.high) * kitchen.warming
    down = (before.low - range.high) * kitchen.cooling
    if so_far < max(up, down) <= step.minutes { return none }
  }

  range
}

fn needs(meal: Meal, moment: Int) -> List<Range> {
  meal.step_ids().filter_map(id => need(meal.dishes[id.dish], id.step, meal.kitchen, moment))
}

// Follows the least and the most warmth that any turns of the dial could give, if all is well so
// far.
fn can_be_baked(meal: Meal) -> Bool {
  kitchen = meal.kitchen
  var least = 0, most = warmth_of(hottest, kitchen)
  for moment in (meal.dishes.map(dish => dish.starts[0]).min() else 0)..=0 {
    least -= kitchen.warming
    most += kitchen.cooling
    for range in needs(meal, moment) {
      least = max(least, warmth_of(range.low, kitchen))
      most = min(most, warmth_of(range.high, kitchen))
    }

    if least > most { return false }
  }

  true
}

fn do_heats_clash(meal: Meal) -> Bool {
  clashes.find(meal.bookings(), meal.kitchen).any(clash => clash.cause is not :crowding(_, _))
}

test "heats clash just when no turns of the dial could suit every dish" (
  dishes: List<Bakings>,
  speeds: Speeds,
) {
  _ = oven_meal(dishes, speeds, meal => {
    is_possible = can_be_baked(meal)
    expect do_heats_clash(meal) == not is_possible
    is_possible
  })
}

// The oven once the lines for a moment have been followed. It has no setting while it's off.
data Oven { moment: Int, setting: Heat?, is_preheated: Bool, warmth: Int, is_empty: Bool }

// Does what the list says, and returns the oven at each moment.
fn followed(meal: Meal) -> List<Oven> {
  (kitchen, lines) = (meal.kitchen, instructions.list(meal))
  var seen = List<Oven>(), inside = Set<Size>()
  var warmth = 0, setting: Heat? = none, ready_at: Int? = none
  for moment in lines[0].at - 1..=0 {
    for line in lines.filter(it => it.at == moment) {
      match line.action {
        :begin(id) => if meal.step(id).place is :oven(_, _) { _ = inside.add(id.dish) }
        :take_out(id) => _ = inside.swap_remove(id.dish)
        :preheat(heat) => {
          setting = heat
          warmth = warmth_of(heat, kitchen)
          ready_at = moment + kitchen.preheating
        }
        :turn_up(heat) | :turn_down(heat) => setting = heat
        :warm_plates => setting = 0
        :switch_off => (setting, ready_at) = (none, none)
        :take_off(_) | :serve | :leave(_) => {}
      }
    }

    is_preheated = ready_at is some(at) and at <= moment
    seen.push(Oven { moment, setting, is_preheated, warmth, is_empty: inside.is_empty() })
    warmth += (warmth_of(setting else 0, kitchen) - warmth).clamp(-kitchen.warming, kitchen.cooling)
  }

  seen
}

// The moments at which a dish is in an oven that's off, still preheating or out of its range.
fn spoiled_moments(meal: Meal) -> List<Int> {
  followed(meal).filter_map(oven => {
    is_in_range = needs(meal, oven.moment).all(range => {
      warmth_of(range.low, meal.kitchen) <= oven.warmth <= warmth_of(range.high, meal.kitchen)
    })

    if is_in_range and (oven.is_preheated or oven.is_empty) { none } else { oven.moment }
  })
}

test "if no heats clash, a cook who follows the list spoils nothing" (
  dishes: List<Bakings>,
  speeds: Speeds,
) {
  expect spoiled_moments(oven_meal(dishes, speeds, meal => not do_heats_clash(meal))).is_empty()
}

test "if no heats clash, the rehearsal shows the oven that the list gives" (
  dishes: List<Bakings>,
  speeds: Speeds,
) {
  meal = oven_meal(dishes, speeds, it => not do_heats_clash(it))
  planned = OvenPlan.of(meal)
  for oven in followed(meal) {
    expect reading(planned, oven.moment) == readout(oven, meal.kitchen)
  }
}

fn readout(oven: Oven, kitchen: Kitchen) -> Reading {
  heat = oven.setting else return :off
  if not oven.is_preheated or oven.warmth < warmth_of(heat, kitchen) { return :warming(heat) }
  if oven.warmth > warmth_of(heat, kitchen) { :cooling(heat) } else { :steady(heat) }
}

test "one press leaves any dishes so that they can be baked" (
  dishes: List<Bakings>,
  speeds: Speeds,
  seed: u64,
) {
  expect can_be_baked(after_press(oven_meal(dishes, speeds, _ => true), seed, effort: 200))
}

// These have as many dishes as examples.tests' FewDishes, but every step is in the oven.
type FewBakedDishes = List<Bakings> where it.size <= 8

test "even if heats clash, the list leaves the oven empty and off" (
  dishes: FewBakedDishes,
  speeds: Speeds,
) {
  at_dinner = followed(oven_meal(dishes, speeds, _ => true)).last() else panic("dinner is listed")
  expect at_dinner.is_empty and at_dinner.setting is none
}

test "one press never takes out a dish that can't wait between two heats" (
  dishes: FewBakedDishes,
  speeds: Speeds,
  seed: u64,
) {
  kitchen = oven_meal([], speeds, _ => true).kitchen
  hurried = dishes.map(steps => steps.map(it => Sketch { ..sketch(it), pause: 0, can_wait: 0 }))
  possible = sketched(hurried).dishes.filter(dish => can_be_baked(Meal { kitchen, dishes: [dish] }))
  for dish in after_press(Meal { kitchen, dishes: possible }, seed, effort: 200).dishes {
    for i in 1..dish.steps.size {
      :oven(from, _) = dish.steps[i - 1].place else panic("every step is baked")
      :oven(to, _) = dish.steps[i].place else panic("every step is baked")
      expect from.overlaps(to) or dish.wait_after(i - 1) == 0
    }
  }
}
