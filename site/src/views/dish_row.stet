// One dish's lane of the timeline.
import icons { Icon }
import page
import extra/sortable/dragging
import ../plan
import ../rules/axis { Axis }
import ../rules/dish { Dish, Step }
import ../rules/meal { StepId }
import ../words
import ./colors { color_of }
import ./dialogs
import ./moves

pub view DishRow(index: Size, dish: Dish, span: Axis) {
  // How many minutes into its step the pointer took hold.
  var grip = 0

  live drag = dragging.drag<StepId>(
    on.lift: lift(value),
    on.follow: follow(),
    on.drop: plan.put_down(),
    on.cancel: plan.let_go(),
  )

  fn grab(id: StepId, event: PointerEvent) {
    // A finger has to rest on a step to lift it, unless that step is already chosen.
    if @drag.begin(id, event.handle, on_handle: plan.chosen == id) {
      @grip = minute_at(event.client_x, span) - dish.starts[id.step]
    }
  }

  fn lift(id: StepId) {
    plan.lift(id)
    follow()
  }

  fn follow() {
    (id, _) = plan.dragged else return
    if id.dish == index {
      wished = minute_at(@drag.pointer.x, span) - @grip
      plan.drag_to(span.landing(plan.saved.dishes[index], id.step, wished))
    }
  }

  <div
    class="lane dish color-{color_of(index)}"
    on.touchmove={if @drag.is_lifted { event.prevent_default() }}
  >
    <div class="lane-label">
      <button
        class="plain dish-name"
        aria-label="Change {dish.name}"
        on.click={dialogs.open(:dish(dish))}
      >
        <span class="emoji">{dish.emoji}</span><span>{dish.name}</span><Icon name={icons.pencil}/>
      </button>
    </div>
    <div class="track">
      for step in 0..dish.steps.size {
        id = StepId { dish: index, step }
        <Waiting dish={dish} step={step} span={span}/>
        <Block id={id} dish={dish} span={span} on.pointerdown={grab(id, event)}/>
      }
    </div>
  </div>
}

fn minute_at(client_x: F64, span: Axis) -> Int {
  track = page.rect(".times .track") else panic("the timeline is drawn")
  minute = ((client_x - track.x) / track.width - 1.0) * F64(span.minutes)
  minute.round().to_int_clamped(-2 * span.minutes, span.minutes)
}

fn minutes_for_key(event: KeyEvent) -> Int? {
  if event.alt or event.ctrl or event.meta { return none }
  stride = if event.shift { 1 } else { 5 }
  match event.key {
    "ArrowLeft" => -stride
    "ArrowRight" => stride
    "PageUp" => -60
    "PageDown" => 60
    else => none
  }
}

view Block(id: StepId, dish: Dish, span: Axis, ...button) {
  live step = dish.steps[id.step]
  live start = dish.starts[id.step]

  <button
    class="plain step"
    class.unattended={@step.place is :counter and not @step.needs_hands}
    class.clashing={plan.is_clashing(id)}
    id="step-{id.dish}-{id.step}"
    style.left="{span.left(@start)}%"
    style.width="{span.width(@step.minutes)}%"
    aria-label="{dish.name}: {@step.name}, {words.moment(plan.shown, @start)}"
    data-tip="{@step.name} · {words.needs(@step, plan.shown.kitchen.scale)}"
    aria-pressed={plan.chosen == id}
    on.click={plan.choose(id)}
    on.keydown={
      minutes = minutes_for_key(event) else return
      event.prevent_default()
      plan.choose(id)
      moves.nudge(id, minutes)
    }
    ...
  >
    <span class="step-name">{@step.name}</span>
    <Needs step={@step}/>
  </button>
  if plan.chosen == id {
    <span class="start-flag" aria-hidden="true" style.left="{span.left(@start)}%">
      {words.clock(plan.shown, @start)}
    </span>
  }
}

view Needs(step: Step) {
  <span class="step-needs">
    if step.needs_hands { <Icon name={icons.hand}/> }
    match step.place {
      :counter => {}
      :burner => <Icon name={icons.flame}/>
      :oven(range, _) => {
        <Icon name={icons.microwave}/>
        <span>{plan.shown.kitchen.scale.show_range(range)}</span>
      }
    }
  </span>
}

// The line after a step, which turns icy once its result has waited for too long.
view Waiting(dish: Dish, step: Size, span: Axis) {
  overdue = dish.overdue(step)
  fine = dish.wait_after(step) - overdue

  if fine > 0 {
    <div
      class="wait"
      style.left="{span.left(dish.end(step))}%"
      style.width="{span.width(fine)}%"
    ></div>
  }
  if overdue > 0 {
    <div
      class="wait cold"
      style.left="{span.left(dish.end(step) + fine)}%"
      style.width="{span.width(overdue)}%"
    >
      <Icon name={icons.snowflake}/><span>"{words.length(overdue)} too long"</span>
    </div>
  }
}
