import ./examples { Sketch, single, sketched }

test "a dish that's opened and saved is unchanged, times and all" (sketches: List<Sketch>) {
  for original in sketched([sketches]).dishes { expect Draft.of(original).finish([]) == original }
}

test "a step that's made longer starts earlier, and ends when it did" {
  var draft = Draft.of(single(-50, -40))
  draft.steps[0].minutes = 25
  expect draft.finish([]).starts == [-65]
}

test "an unfinished draft says what's wrong with it" {
  var draft = Draft.blank()
  expect draft.finish([]) fails Mistake.no_name
  draft.name = " Soup "
  expect draft.finish(["Soup"]) fails Mistake.name_taken
  draft.steps[0].name = "Chop"
  _ = draft.add_step()
  expect draft.finish([]) fails Mistake.unfinished_step(2)
  draft.steps[1] = DraftStep { id: 1, name: "Simmer", minutes: none }
  expect draft.finish([]) fails Mistake.unfinished_step(2)
  draft.steps[1] = DraftStep { id: 1, name: "Bake", spot: :oven, low: 8, high: 7 }
  expect draft.finish([]) fails Mistake.backward_range(2)
  draft.steps[1].high = 8
  draft.steps[1].minutes = longest_plan
  expect draft.finish([]) fails Mistake.too_long
  draft.steps.clear()
  expect draft.finish([]) fails Mistake.no_steps
}

type Position = Int where 0 <= it <= 5
type Length = Int where 1 <= it <= 6
type Edit = add(Length) | remove(Position) | resize(Position, Length) | reorder(Position, Position)

// Each step has a length, and perhaps a wait after it.
type Outline = List<(Length, Length?)> where 1 <= it.size <= 5

// It's none if the dish would begin over a week before dinner.
fn outlined(outline: Outline, unit: Int) -> Dish? {
  steps = List.filled_by(outline.size, i => Step { name: "Old {i}", minutes: unit * outline[i].0 })
  var dish = try Dish("Dish", "", steps)
  starts = List.filled_by(steps.size, i => -unit * outline[i..].sum(it => it.0 + (it.1 else 0)))
  if dish.retime(starts) { dish } else { none }
}

fn make_edit(edit draft: Draft, change: Edit, unit: Int) {
  count = draft.steps.size
  match change {
    :add(length) => {
      _ = draft.add_step()
      draft.steps[count].name = "New"
      draft.steps[count].minutes = unit * length
    }
    :remove(at) => if count > 1 { _ = draft.steps.remove(at % count) }
    :resize(at, length) => draft.steps[at % count].minutes = unit * length
    :reorder(from, to) => {
      step = draft.steps.remove(from % count)
      draft.steps.insert(to % count, step)
    }
  }
}

// README.md's rules, one after another. A step is known by its name.
fn plain_starts(before: Dish, steps: [Step]) -> List<Int> {
  var starts = List.filled(steps.size, 0)
  for i, step in reverse steps {
    var end = starts.get(i + 1) else 0
    if before.steps.find_where(it => it.name == step.name) is some(was)
        and not had_no_wait(before, was, steps.get(i + 1)?.name) {
      end = min(end, before.starts[was] + before.steps[was].minutes)
    }

    starts[i] = end - step.minutes
  }

  var free_from = -longest_plan
  for i, step in steps {
    starts[i] = max(starts[i], free_from)
    free_from = starts[i] + step.minutes
  }

  starts
}

// Walks on from a step until there's a wait, looking for the step with this name or else dinner.
fn had_no_wait(dish: Dish, from: Int, goal: Text?) -> Bool {
  var now = dish.starts[from] + dish.steps[from].minutes
  for i in from + 1..dish.steps.size {
    if dish.starts[i] > now { return false }
    if dish.steps[i].name == goal { return true }
    now += dish.steps[i].minutes
  }

  goal is none and now == 0
}

// A week is 24 of the longer unit, so those dishes often reach its start.
test "any edits move a dish's steps just as the rules say" (outline: Outline, edits: List<Edit>) {
  unit = each(1, 7 * 60)
  before = outlined(outline, unit) else return
  var draft = Draft.of(before)
  for change in edits {
    make_edit(edit draft, change, unit)
    if draft.steps.sum(step => step.minutes else 0) > longest_plan {
      expect draft.finish([]) fails Mistake.too_long
    } else {
      after = draft.finish([])
      expect after.starts == plain_starts(before, after.steps)
    }
  }
}
