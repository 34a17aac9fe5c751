// The plan that's on the page. It's saved in the browser, and every change to it can be undone.
import storage
import tab as this_tab
import extra/undo { History }
import widgets/toasts
import ./recipes
import ./rules/clashes { in_meal }
import ./rules/meal { Meal, StepId }
import ./rules/oven_plan { OvenPlan }

live store = storage.slot("meal", recipes.sample_meal(), on.outside_change: start_afresh())

var history = History<Meal>.new(max_steps: 200)

// The step that's being dragged, and where it would start. Nothing is saved until it's dropped.
pub var dragged: (StepId, Int)? = none
var last_chosen: StepId? = none

pub live saved: Meal = @store.value
pub live shown = if @dragged is some((id, start)) { @saved.with_step_at(id, start) } else { @saved }
pub live chosen: StepId? = if @last_chosen is some(id) and @shown.has(id) { id } else { none }

pub live bookings = @shown.bookings()
pub live clashes = in_meal(@shown)
pub live going_cold = @shown.going_cold()
pub live is_all_clear = @clashes.is_empty() and @going_cold.is_empty()
pub live oven = OvenPlan.of(@shown)
pub live is_unreadable = @store.is_unreadable
pub live can_undo = @history.can_undo()
pub live can_redo = @history.can_redo()

pub fn is_clashing(id: StepId) -> Bool { @clashes.any(clash => clash.steps.has(id)) }

// A change is aimed at the plan on the screen, so it's refused if that turns out to be an old one.
pub fn change(make_change: fn(edit Meal)) -> ignorable Bool { change_if_still(@saved, make_change) }

pub fn change_if_still(seen: Meal, make_change: fn(edit Meal)) -> ignorable Bool {
  var next = copy seen
  if latest() != next {
    toasts.show(
      "Another tab had changed the plan. Have a look, and then try again.",
      kind: :warning,
    )
    return false
  }

  @history.change(edit next, make_change)
  save(next)
  true
}

pub fn undo_change() {
  var next = latest()
  if @history.undo(edit next) { save(next) }
}

pub fn redo_change() {
  var next = latest()
  if @history.redo(edit next) { save(next) }
}

pub fn choose(id: StepId) { @last_chosen = id }

pub fn move_step(id: StepId, start: Int) -> ignorable Bool {
  change(meal => meal = meal.with_step_at(id, start))
}

pub fn lift(id: StepId) {
  if not @saved.has(id) { return }
  choose(id)
  @dragged = (id, @saved.booking(id).start)
}

pub fn drag_to(start: Int) {
  if @dragged is some((id, _)) { @dragged = (id, start) }
}

pub fn put_down() {
  if @dragged is some((id, start)) { move_step(id, start) }
}

pub fn let_go() {
  @dragged = none
  @last_chosen = none
}

// A tab that was asleep may have missed another tab's work, and mustn't save over it.
fn latest() -> Meal {
  @store.read_again()
  @store.value
}

task catch_up {
  run while this_tab.visible

  @store.read_again()
}

fn save(next: Meal) {
  // A step is known by its position, which means something else once steps have come or gone.
  if next.step_ids() != @saved.step_ids() { let_go() }
  @dragged = none
  @store.set(next)
}

// Undo would erase another tab's work, so the history ends when that arrives.
fn start_afresh() {
  @history.clear()
  let_go()
}
