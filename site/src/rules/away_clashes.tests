import ./away { Away }
import ./dish { Dish, Step }
import ./examples {
  FewDishes, FewOutings, asleep, at, baked, beef, bread, buns, church, lunch, pork, sketched,
  starting_at, with_outings, with_plates,
}
import ./instructions
import ./meal { Meal }
import ./shorthand { by_hand, oven_at }

// The steps that each clash names.
fn named(meal: Meal) -> List<Text> {
  clashes.in_meal(meal).map(clash => {
    clash.steps.map(id => "{meal.dishes[id.dish].name}: {meal.step(id).name}").join(", ")
  })
}

fn oven_off(away: Away) -> Away { Away { ..away, oven_may_stay_on: false } }

const chop = by_hand("Chop", 30)

test "hands and burners can be used up to the minute of leaving, and from the minute of return" {
  step = each(chop, Step { name: "Simmer", minutes: 30, place: :burner })
  (start, count) = each((at(8, 30), 0), (at(8, 31), 1), (at(10, 59), 1), (at(11, 0), 0))
  expect named(lunch([starting_at(start, "Dish", [step])], [church])).size == count
}

test "dough rises without the cook, if she's there to start it" {
  (start, count) = each((at(7, 0), 0), (at(9, 0), 0), (at(9, 1), 1))
  dough = starting_at(start, "Dough", [Step { name: "Rise", minutes: 180 }])
  expect named(lunch([dough], [church])).size == count
}

test "an earlier dinner moves a step into an away time" {
  meal = lunch([starting_at(at(11, 0), "Salad", [chop])], [church])
  expect named(meal).is_empty()
  expect named(Meal { ..meal, served_at: 12 * 60 + 30 }) == ["Salad: Chop"]
}

test "a roast can be left in if the oven may stay on, but can't come out" {
  expect named(lunch([pork(each(at(8, 30), at(7, 30)))], [church])).is_empty()
  expect named(lunch([pork(at(7, 29))], [church])) == ["Pork: Roast"]
  expect named(lunch([pork(at(8, 30))], [oven_off(church)])) == ["Pork: Roast"]
}

test "preheating needs the cook, unless the oven is on already" {
  expect named(lunch([buns(at(11, 15))], [church])).is_empty()
  expect named(lunch([buns(at(11, 14))], [church])) == ["Buns: Bake"]
  expect named(lunch([pork(at(8, 30)), buns(at(11, 0))], [church])).is_empty()
}

test "the next bake answers for a turn of the dial, and for an empty oven" {
  shop = Away { ..church, name: "Shop", leaves_at: 10 * 60, returns_at: 10 * 60 + 30 }
  flan = baked(at(9, 30), "Flan", "Bake", 30, 325)
  (late, early) = (at(10, 42), at(10, 30))
  expect named(lunch([flan, baked(late, "Scones", "Bake", 20, 425)], [shop])).is_empty()
  expect named(lunch([flan, baked(early, "Scones", "Bake", 20, 425)], [shop])) == ["Scones: Bake"]
  expect named(lunch([flan, baked(late, "Scones", "Bake", 20, 425)], [oven_off(shop)]))
    == ["Scones: Bake"]
}

test "bakes that begin together both answer for the preheating, and none for a switching off" {
  dishes = [buns(at(12, 0)), buns(at(11, 5)), baked(at(11, 5), "Tart", "Bake", 30, 350)]
  expect named(lunch(dishes, [church])) == ["Buns: Bake, Tart: Bake"]
  expect named(lunch([pork(at(7, 29)), buns(at(12, 40))], [church])) == ["Pork: Roast"]
}

test "a dish that stays in is at fault for the step that begins, and not the one that ends" {
  steps = ["Bake", "Finish"].map(name => Step { name, minutes: 90, place: oven_at(350, 350) })
  var cake = starting_at(at(8, 30), "Cake", steps)
  cake.move_step(1, at(10, 0))
  expect named(lunch([cake], [church])) == ["Cake: Finish"]
}

test "bread that's mixed by bedtime proves overnight, on any night" {
  days_before = each(1, 3, 7)
  expect named(lunch([bread(at(22, 45, days_before))], [asleep])).is_empty()
  expect named(lunch([bread(at(22, 46, days_before))], [asleep])) == ["Bread: Mix, Bread: Prove"]
}

test "each away time clashes by itself, once a day" {
  stock =
    starting_at(at(12, 0, 2), "Stock", [Step { name: "Simmer", minutes: 2880, place: :burner }])
  expect named(lunch([stock], [asleep, church, church])).size == 4
}

test "dinner can be served while the cook is away" {
  late = Away { ..church, leaves_at: 12 * 60, returns_at: 14 * 60 }
  expect named(lunch([starting_at(at(11, 30), "Salad", [chop])], [late])).is_empty()
}

fn out(from: Int, to: Int) -> Away {
  Away { ..church, name: "Out", leaves_at: 13 * 60 + from, returns_at: 13 * 60 + to }
}

test "an errand after the last dish is out is no clash, even with the plates ticked" {
  errand = each(out(at(12, 20), at(12, 21)), out(at(12, 25), at(12, 50)))
  expect named(with_plates(lunch([beef()], [each(errand, oven_off(errand))]))).is_empty()
}

test "being out at dinner is no clash, even with the plates ticked" {
  (from, to) = each((-30, 0), (-30, 1), (-1, 30), (0, 30))
  expect named(with_plates(lunch([buns(each(at(11, 0), at(10, 39)))], [out(from, to)]))).is_empty()
}

test "the last dish clashes if the cook is out as it's done, and not if she's out for the plates" {
  (away, blamed) = each(
    (oven_off(out(at(12, 30), at(12, 40))), 0),
    (out(at(11, 59), at(12, 10)), 1),
    (out(-10, 10), 0),
  )

  expect named(with_plates(lunch([pork(at(8, 30)), buns(at(10, 0))], [away])))
    == List.filled(blamed, Text("Pork: Roast"))
}

// Goes through an absence minute by minute, with the list as it would be with no away times or
// plates. If heats clash, one spell of the oven can begin before the last is over, so those are
// counted.
fn plainly_at_fault(meal: Meal, absence: Absence) -> List<StepId> {
  kitchen = Kitchen { ..meal.kitchen, warms_plates: false }
  lines = instructions.list(Meal { ..meal, kitchen, away_times: [] })
  bakes = meal.bookings().filter(it => it.place is :oven(_, _))
  var blamed = List<StepId>(), spells_on = 0
  for minute in lines[0].at..absence.to {
    var is_for_next_bake = false
    for line in lines.filter(it => it.at == minute) {
      if line.action is :preheat(_) { spells_on += 1 }
      if line.action is :switch_off { spells_on -= 1 }
      if minute <= absence.from { continue }
      match line.action {
        :begin(id) | :take_out(id) | :take_off(id) => blamed.push(id)
        :preheat(_) | :turn_up(_) | :turn_down(_) => is_for_next_bake = true
        else => {}
      }
    }

    if minute < absence.from { continue }
    busy = meal.bookings().filter(it => it.start <= minute < it.end)
    blamed += busy.filter(it => it.needs_hands or it.place is :burner).map(it => it.id)
    if spells_on > 0 and not absence.oven_may_stay_on {
      inside = busy.filter(it => it.place is :oven(_, _))
      blamed += inside.map(it => it.id)
      if inside.is_empty() { is_for_next_bake = true }
    }

    if is_for_next_bake {
      starts = bakes.map(it => it.start)
      next = starts.filter(start => start >= minute).min() else starts.max()
      blamed += bakes.filter(it => it.start == next).map(it => it.id)
    }
  }

  meal.step_ids().filter(id => blamed.has(id))
}

test "the clashes name just the steps that are found by going through each minute" (
  dishes: FewDishes,
  outings: FewOutings,
  kitchen: Kitchen,
) {
  meal = with_outings(Meal { ..sketched(dishes), kitchen }, outings)
  expect find(meal.absences(), meal.bookings(), kitchen).map(clash => clash.steps)
    == meal.absences().map(it => plainly_at_fault(meal, it)).filter(steps => not steps.is_empty())
}
