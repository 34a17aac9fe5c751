// One dish's lane of the timeline.
import icons { Icon }
import ../plan
import ../rules/axis { Axis }
import ../rules/dish { Dish, Step }
import ../rules/meal { StepId }
import ../words

pub view DishRow(index: Size, dish: Dish, span: Axis) {
  <div class="lane dish color-{index % 8}">
    <div class="lane-label">
      <span class="dish-name">
        <span class="emoji" aria-hidden="true">{dish.emoji}</span><span>{dish.name}</span>
      </span>
    </div>
    <div class="track">
      for step in 0..dish.steps.size {
        <Waiting dish={dish} step={step} span={span}/>
        <Block id={StepId { dish: index, step }} dish={dish} span={span}/>
      }
    </div>
  </div>
}

view Block(id: StepId, dish: Dish, span: Axis) {
  live step = dish.steps[id.step]
  live start = dish.starts[id.step]

  <button
    class="plain step"
    class.unattended={@step.place is :counter and not @step.needs_hands}
    class.clashing={plan.clashes.any(clash => clash.steps.has(id))}
    id="step-{id.dish}-{id.step}"
    style.left="{span.left(@start)}%"
    style.width="{span.width(@step.minutes)}%"
    aria-label="{dish.name}: {@step.name}, {words.moment(plan.shown, @start)}"
    data-tip="{@step.name} · {words.needs(@step, plan.shown.kitchen.scale)}"
  >
    <span class="step-name">{@step.name}</span>
    <Needs step={@step}/>
  </button>
}

view Needs(step: Step) {
  <span class="step-needs">
    if step.needs_hands { <Icon name={icons.hand}/> }
    match step.place {
      :counter => {}
      :burner => <Icon name={icons.flame}/>
      :oven(range, _) => {
        <Icon name={icons.microwave}/>
        {plan.shown.kitchen.scale.show_range(range)}
      }
    }
  </span>
}

// The line after a step, which turns icy once its result has waited for too long.
view Waiting(dish: Dish, step: Size, span: Axis) {
  overdue = dish.overdue(step)
  fine = dish.wait_after(step) - overdue

  if fine > 0 {
    <div
      class="wait"
      style.left="{span.left(dish.end(step))}%"
      style.width="{span.width(fine)}%"
    ></div>
  }
  if overdue > 0 {
    <div
      class="wait cold"
      style.left="{span.left(dish.end(step) + fine)}%"
      style.width="{span.width(overdue)}%"
    >
      <Icon name={icons.snowflake}/><span>"{words.length(overdue)} too long"</span>
    </div>
  }
}
