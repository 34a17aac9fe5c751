// Proposes a layout in which the dishes that keep are made early, out of the others' way. The
// search changes one step at a time, and so would seldom get there by itself.
import ./attempt { after_search_and_drag }
import ./diary { Diary }
import ./dish { Dish }
import ./kitchen { Kitchen }
import ./meal { Booking, Meal }
import ./placing { Starts, fit, slide }
import ./trouble { trouble }

// Returns none if no dish keeps, or if the week has no room to make any of them early.
pub fn keepers_first(meal: Meal, seed: u64, effort: Int) -> Starts? {
  made_ahead(meal, meal.dishes.map(dish => dish.steps.last()?.can_wait is none), seed, effort)
}

// The other dishes are sorted out by themselves, and then each early one has to fit around them.
fn made_ahead(meal: Meal, is_early: [Bool], seed: u64, effort: Int) -> Starts? {
  if not is_early.has(true) { return none }
  var rest = Meal { ..copy meal, dishes: [] }
  for i, dish in meal.dishes {
    if not is_early[i] { rest.dishes.push(dish) }
  }

  var laid_out = after_search_and_drag(rest, seed, effort)
  diary = Diary.of(meal)
  var has_room: List<Bool> = is_early
  for i, dish in meal.dishes {
    if not is_early[i] { continue }

    // One dish by itself takes little searching.
    moved = out_of_the_way(dish, laid_out.bookings(), meal.kitchen, diary, seed, effort / 100)
    has_room[i] = moved is not none
    laid_out.dishes.insert(i, moved else dish)
  }

  if has_room == is_early { return laid_out.dishes.map(dish => dish.starts) }

  // A dish that had no room is sorted with the rest. That search is shorter, to keep a press quick.
  made_ahead(meal, has_room, seed, effort / 8)
}

// Slides a whole dish earlier, until nothing is in its way. It starts from the cook's layout,
// unless closing it up at dinner would leave less waiting too long, or is the only way to fit in
// the week.
fn out_of_the_way(
  dish: Dish,
  others: [Booking],
  kitchen: Kitchen,
  diary: Diary,
  seed: u64,
  effort: Int,
) -> Dish? {
  var closed_up = copy dish
  closed_up.close_up()
  var choices = List<Meal>()
  for layout in [dish, closed_up] {
    var alone = after_search_and_drag(Meal { kitchen, dishes: [layout] }, seed, effort)
    starts = slid(alone.bookings(), others, kitchen, diary)
    if alone.dishes[0].retime(starts) { choices.push(alone) }
  }

  (try choices.min_by(trouble)).dishes[0]
}

// A bake can also have the oven on, or its dial turned, while the cook is away, even if that's for
// another dish. Then it goes on sliding, a minute at a time.
fn slid(take run: List<Booking>, others: [Booking], kitchen: Kitchen, diary: Diary) -> List<Int> {
  faults_before = diary.faults(others, kitchen)
  loop {
    fit(edit run, others, kitchen, diary, 0)
    if diary.faults((copy run) + others, kitchen) <= faults_before {
      return run.map(it => it.start)
    }

    slide(edit run, 1)
  }
}
