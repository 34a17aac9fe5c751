// The bar under the timeline, which describes the chosen step and moves it without any dragging.
import icons { Icon }
import time { TimeOfDay }
import ../plan
import ../rules/clock { minute_of_day }
import ../rules/meal { StepId, minutes_in_day }
import ../words
import ./colors { color_of }
import ./keys
import ./moves

pub view StepBar() {
  <div class="step-bar">
    if plan.chosen is some(id) {
      (meal, start) = (plan.shown, plan.shown.booking(id).start)
      <span class="emoji color-{color_of(id.dish)}" aria-hidden="true">
        {meal.dishes[id.dish].emoji}
      </span>
      <div class="step-facts">
        <p>
          <strong>{words.step_name(meal, id)}</strong>
          " · {words.needs(meal.step(id), meal.kitchen.scale)}"
        </p>
        <p class="muted">{words.waiting(meal, id)}</p>
      </div>
      <div class="row">
        <button class="small" on.click={moves.nudge(id, -5)}>
          <Icon name={icons.chevron_left}/>"5 min earlier"
        </button>
        <button class="small" on.click={moves.nudge(id, 5)}>
          "5 min later"<Icon name={icons.chevron_right}/>
        </button>
      </div>
      <StartForm id={id} start={start}/>
    } else {
      <p class="muted hint">
        <Icon name={icons.move_horizontal}/>
        <span>
          "Drag a step to clear a clash, or tap it to set its time. It pushes the rest of its dish along, so they stay in order."
        </span>
      </p>
    }
  </div>
}

// The time is applied only on Move, since a half-typed one would push the dish's other steps about.
view StartForm(id: StepId, start: Int) {
  var starts_at: TimeOfDay? = none
  var days_before = 0

  fn show_start(at: Int) {
    @starts_at = words.time_of_day(plan.shown, at)
    @days_before = words.days_before(plan.shown, at)
  }

  task follow_step {
    restart on id, start, plan.shown.served_at

    show_start(start)
  }

  fn move_step() {
    minute = minute_of_day(@starts_at else return)
    moves.move_step(id, minute - @days_before * minutes_in_day - plan.shown.served_at)
    if plan.chosen == id { show_start(plan.shown.booking(id).start) }
  }

  // Until it has moved the step, a typed time isn't a change. So Ctrl+Z is kept from the page's
  // Undo in keys.stet, which would take back an older one.
  fn undo_typing(event: KeyEvent) {
    if not keys.is_undo(event) or @starts_at == words.time_of_day(plan.shown, start) { return }
    event.prevent_default()
    event.stop_propagation()
    show_start(start)
  }

  <form class="start-form" on.submit={move_step()}>
    <input
      type="time"
      required
      aria-label="Starts at"
      value={edit @starts_at}
      on.keydown={undo_typing(event)}
    />
    <select aria-label="Day" value={edit @days_before}>
      for days in 0..=7 { <option value={days}>{words.day(days)}</option> }
    </select>
    <button class="small">"Move"</button>
  </form>
}
