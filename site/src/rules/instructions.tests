import ./away { Away }
import ./dish { Dish, Step }
import ./examples {
  FewOutings, Outing, Sketch, at, chore, church, dish_of, lunch, pork, single, sketched,
  with_outings, with_plates,
}
import ./kitchen { Kitchen }
import ./shorthand { oven_at }

fn listed(dishes: List<Dish>) -> List<(Int, Action)> {
  list(Meal { dishes }).map(line => (line.at, line.action))
}

fn id(dish: Size, step: Size = 0) -> StepId { StepId { dish, step } }

expect listed([]) == [(0, :serve)]

test "the dishes and the oven's dial are merged into one list" {
  dishes = [
    chore(-20, 0),
    single(-20, -5, oven_at(425, 450)),
    single(-90, -29, oven_at(325, 350)),
    single(-35, -20, :burner),
  ]

  expect listed(dishes) == [
    (-105, :preheat(6)),
    (-90, :begin(id(2))),
    (-35, :begin(id(3))),
    (-29, :take_out(id(2))),
    (-29, :turn_up(9)),
    (-20, :take_off(id(3))),
    (-20, :begin(id(1))),
    (-20, :begin(id(0))),
    (-5, :take_out(id(1))),
    (-5, :switch_off),
    (0, :serve),
  ]
}

test "a dish stays in the oven between two steps, unless there's a wait" {
  bake = Step { name: "Bake", minutes: 10, place: oven_at(350, 350) }
  var dish = dish_of("Gratin", [bake, bake])
  expect listed([dish]).filter(line => line.1 is :take_out(_)).map(line => line.0) == [0]
  dish.move_step(0, -25)
  expect listed([dish]).filter(line => line.1 is :take_out(_)).map(line => line.0) == [-15, 0]
}

test "a leaving is listed from the list's first minute, and not at dinner" {
  (hour, minute, is_listed) = each((8, 14, false), (8, 15, true), (12, 59, true), (13, 0, false))
  out = Away { ..church, leaves_at: hour * 60 + minute, returns_at: 14 * 60 }
  lines = list(lunch([pork(at(8, 30))], [out]))
  expect lines.count(line => line.action is :leave(_)) == Int(is_listed)
  expect lines[0].action is :preheat(_)
}

test "away times add a line for each leaving, last in its minute, and change no other" (
  dishes: List<List<Sketch>>,
  outings: List<Outing>,
) {
  at_home = list(sketched(dishes))
  meal = with_outings(sketched(dishes), outings)
  var wanted = copy at_home
  for absence in meal.absences() {
    if at_home[0].at <= absence.from < 0 {
      line = Instruction { at: absence.from, action: :leave(absence) }
      wanted.insert(wanted.count(it => it.at <= line.at), line)
    }
  }

  expect list(meal) == wanted
}

type Early = Int where 0 <= it <= 150

// She's out for a minute of the warming and the oven may not stay on, or on both sides of dinner.
fn spoils_plates(absence: Absence, last_out: Int) -> Bool {
  is_out = List.filled_by(1 - last_out, i => absence.from <= -i < absence.to)
  (is_out[0] and is_out[1]) or (is_out[1..].has(true) and not absence.oven_may_stay_on)
}

// This goes for plans with clashes too.
test "the plates replace a last switching off in the last two hours, unless they give way" (
  dishes: List<List<Sketch>>,
  outings: FewOutings,
  kitchen: Kitchen,
  minutes_early: Early,
) {
  var meal = Meal { ..sketched(dishes), kitchen: Kitchen { ..kitchen, warms_plates: false } }
  meal = with_outings(meal, each([], outings))
  for edit dish in meal.dishes { dish.retime(dish.starts.map(start => start - minutes_early)) }
  var wanted = list(meal)
  expect wanted.all(line => line.action is not :warm_plates)
  if meal.bookings().filter(it => it.place is :oven(_, _)).map(it => it.end).max() is some(out)
      and -120 <= out < 0
      and not meal.absences().any(absence => spoils_plates(absence, out)) {
    off = wanted.find(Instruction { at: out, action: :switch_off }) else panic("it goes off")
    wanted[off].action = :warm_plates
    before_serving = wanted.size - 1
    wanted.insert(before_serving, Instruction { at: 0, action: :switch_off })
  }

  expect list(with_plates(meal)) == wanted
}

type Spot = counter | burner | oven

table spot_of(place: Place) -> Spot {
  :counter    => :counter
  :burner     => :burner
  :oven(_, _) => :oven
}

test "a cook who follows the list has each dish just where the timeline shows it" (
  dishes: List<List<Sketch>>,
) {
  meal = sketched(dishes)
  lines = list(meal)
  var spots = List.filled(meal.dishes.size, Spot.counter)
  for i, line in lines {
    match line.action {
      :begin(id) => {
        wanted = spot_of(meal.step(id).place)
        expect spots[id.dish] == :counter or spots[id.dish] == wanted
        spots[id.dish] = wanted
      }
      :take_out(id) => expect replace(edit spots[id.dish], :counter) == :oven
      :take_off(id) => expect replace(edit spots[id.dish], :counter) == :burner
      else => {}
    }

    for minute in line.at..(lines.get(i + 1)?.at else 1) {
      expect spots == meal.dishes.map(dish => spot_at(dish, minute))
    }
  }
}

fn spot_at(dish: Dish, minute: Int) -> Spot {
  index = dish.starts.find_last_where(start => start <= minute) else return :counter
  step = dish.steps[index]
  if minute < dish.starts[index] + step.minutes { spot_of(step.place) } else { :counter }
}
