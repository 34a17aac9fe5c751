import ./dish { longest_plan }
import ./examples { Sketch, single, sketched }

test "a dish that's opened and saved is unchanged, times and all" (sketches: List<Sketch>) {
  for original in sketched([sketches]).dishes { expect Draft.of(original).finish([]) == original }
}

test "a step that's made longer starts earlier, and ends when it did" {
  var draft = Draft.of(single(-50, -40))
  draft.steps[0].minutes = 25
  expect draft.finish([]).starts == [-65]
}

test "an unfinished draft says what's wrong with it" {
  var draft = Draft.blank()
  expect draft.finish([]) fails Mistake.no_name
  draft.name = " Soup "
  expect draft.finish(["Soup"]) fails Mistake.name_taken
  draft.steps[0].name = "Chop"
  _ = draft.add_step()
  expect draft.finish([]) fails Mistake.unfinished_step(2)
  draft.steps[1] = DraftStep { id: 1, name: "Simmer", minutes: none }
  expect draft.finish([]) fails Mistake.unfinished_step(2)
  draft.steps[1].minutes = longest_plan
  expect draft.finish([]) fails Mistake.too_long
  draft.steps.clear()
  expect draft.finish([]) fails Mistake.no_steps
}
