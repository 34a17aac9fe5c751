// The list of instructions, which is all that gets printed.
import icons { Icon }
import ../plan
import ../rules/away { Absence }
import ../rules/instructions { Action, Instruction }
import ../rules/meal { Meal, StepId }
import ../rules/plates { plates_heat }
import ../words
import ./colors { color_of }

pub view TimedList() {
  live lines = instructions.list(plan.shown)

  meal = plan.shown

  <section class="panel timed-list" aria-label="Timed instructions">
    <header>
      <div>
        <h2>
          if meal.title.is_blank() { "Step by step" } else { "{meal.title}, step by step" }
        </h2>
        <p class="muted summary">{summary(meal, @lines[0].at)}</p>
      </div>
      <button on.click={Window.print()}><Icon name={icons.printer}/>"Print the list"</button>
    </header>
    if not plan.clashes.is_empty() {
      <p class="warning-line">
        "This plan still has {plan.clashes.size.with_noun("clash", "clashes")}, so it can't be cooked as it's written."
      </p>
    }
    if plan.oven.plates is :skipped(absence) {
      <p class="cold-plates">{why_plates_are_cold(meal, absence)}</p>
    }
    <ol>
      for i, line in @lines key i {
        day = words.days_before(meal, line.at)
        previous_day = if i == 0 { 0 } else { words.days_before(meal, @lines[i - 1].at) }
        if day != previous_day { <li class="day"><h3>{words.day(day)}</h3></li> }
        <Line line={line} is_new_time={i == 0 or @lines[i - 1].at != line.at}/>
      }
    </ol>
  </section>
}

view Line(line: Instruction, is_new_time: Bool) {
  meal = plan.shown

  <li
    class="line"
    class.new-time={is_new_time}
    class.begin={line.action is :begin(_)}
    class.serve={line.action is :serve}
    class.leave={line.action is :leave(_)}
  >
    <time>{words.clock(meal, line.at)}</time>
    <Emblem action={line.action}/>
    <div class="what">
      <div class="order">{order(meal, line.action)}</div>
      if line.action is :begin(id) { <StepNotes id={id}/> }
    </div>
  </li>
}

view StepNotes(id: StepId) {
  meal = plan.shown
  overdue = meal.dishes[id.dish].overdue(id.step)

  <div class="needs">{words.needs(meal.step(id), meal.kitchen.scale)}</div>
  if plan.is_clashing(id) { <div class="flag clashing">"Clashes"</div> }
  if overdue > 0 {
    <div class="flag chilly">"Waits {words.length(overdue)} too long"</div>
  }
}

view Emblem(action: Action) {
  <span class="emblem" aria-hidden="true">
    match action {
      :begin(id) => <span class="emoji color-{color_of(id.dish)}">
        {plan.shown.dishes[id.dish].emoji}
      </span>
      :take_out(_) | :take_off(_) => <Icon name={icons.timer}/>
      :preheat(_) | :turn_up(_) | :turn_down(_) | :warm_plates | :switch_off => <Icon
        name={icons.thermometer}
      />
      :serve => <Icon name={icons.utensils}/>
      :leave(_) => <Icon name={icons.door_open}/>
    }
  </span>
}

fn order(meal: Meal, action: Action) -> Text {
  scale = meal.kitchen.scale
  match action {
    :begin(id) => words.step_name(meal, id)
    :take_out(id) => "{meal.dishes[id.dish].name} out of the oven"
    :take_off(id) => "{meal.dishes[id.dish].name} off the heat"
    :preheat(heat) => "Preheat the oven to {scale.show(heat)}"
    :turn_up(heat) => "Turn the oven up to {scale.show(heat)}"
    :turn_down(heat) => "Turn the oven down to {scale.show(heat)}"
    :warm_plates => "Set the oven to {scale.show(plates_heat)} to warm the plates"
    :switch_off => "Switch the oven off"
    :serve => "Dinner is served"
    :leave(absence) => words.away_until(meal, absence)
  }
}

fn why_plates_are_cold(meal: Meal, absence: Absence) -> Text {
  hours = "from {words.moment(meal, absence.from)} until {words.clock(meal, absence.to)}"
  "The plates aren't warmed, because you're away {hours}: {absence.name}."
}

fn summary(meal: Meal, first: Int) -> Text {
  steps = meal.dishes.flat_map(dish => dish.steps)
  if steps.is_empty() { return "Your dishes' steps will be listed here." }
  by_hand = words.length(steps.sum(step => if step.needs_hands { step.minutes } else { 0 }))
  count = steps.size.with_noun("step", "steps")
  "{count} from {words.moment(meal, first)}, with {by_hand} of hands-on work."
}
