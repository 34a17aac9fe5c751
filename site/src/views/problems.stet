// What clashes and what will go cold, in sentences.
import icons { Icon }
import ../plan
import ../rules/away { Absence }
import ../rules/away_clashes { is_turned_while_out, rules_out }
import ../rules/clashes { Clash }
import ../rules/meal { Meal, StepId }
import ../words
import ./colors { color_of }

pub view Verdict() {
  <p class="verdict" role="status">
    if plan.clashes.is_empty() {
      <span class="pill fine"><Icon name={icons.check}/>"No clashes"</span>
    } else {
      <span class="pill clashing">
        <Icon name={icons.triangle_alert}/>{plan.clashes.size.with_noun("clash", "clashes")}
      </span>
    }
    if plan.going_cold.is_empty() {
      <span class="pill fine"><Icon name={icons.check}/>"Nothing goes cold"</span>
    } else {
      <span class="pill chilly">
        <Icon name={icons.snowflake}/>"{plan.going_cold.size} going cold"
      </span>
    }
  </p>
}

pub view Problems() {
  meal = plan.shown

  <section class="panel problems" aria-label="To sort out">
    <h2>"To sort out"</h2>
    if meal.dishes.is_empty() {
      <p class="muted">"Any clashes, and anything that will go cold, will show here."</p>
    } else if plan.is_all_clear {
      <p class="all-clear">
        <Icon name={icons.party_popper}/>"Nothing. It all reaches the table together."
      </p>
    }
    <ul>
      for i, clash in plan.clashes key i {
        <li class="clash">
          <Icon name={icons.triangle_alert}/>
          <strong>{headline(clash)}</strong>
          <p>{explanation(meal, clash)}</p>
          <div class="culprits">
            for id in clash.steps key (id.dish, id.step) { <Culprit id={id}/> }
          </div>
        </li>
      }
      for id in plan.going_cold key (id.dish, id.step) {
        <li class="chill">
          <Icon name={icons.snowflake}/>
          <strong>"{meal.dishes[id.dish].name} will {fate(meal, id)}"</strong>
          <p>{words.waiting(meal, id)}</p>
          <div class="culprits"><Culprit id={id}/></div>
        </li>
      }
    </ul>
  </section>
}

view Culprit(id: StepId) {
  <button
    class="plain culprit color-{color_of(id.dish)}"
    on.click={
      plan.choose(id)
      Window.focus("step-{id.dish}-{id.step}")
    }
  >
    {words.step_name(plan.shown, id)}
  </button>
}

// A dish that hasn't been heated yet can't go cold, but it can still spoil.
fn fate(meal: Meal, id: StepId) -> Str {
  is_raw = meal.dishes[id.dish].steps[..id.step + 1].all(step => step.place is :counter)
  if is_raw { "wait too long" } else { "go cold" }
}

fn headline(clash: Clash) -> Text {
  match clash.cause {
    :crowding(:hands, _) => "Not enough hands"
    :crowding(:burners, _) => "Not enough burners"
    :crowding(:shelves, _) => "The oven is too full"
    :different_heats => "One oven, two temperatures"
    :short_changeover(_, _) => "No time to change the heat"
    :away(absence) => "You're away: {absence.name}"
  }
}

fn explanation(meal: Meal, clash: Clash) -> Text {
  start = words.moment(meal, clash.from)
  minutes = clash.to - clash.from

  // A step that's all spent in changing the heat needs its range only as it ends.
  during = if minutes == 0 { "At {start}" } else { "For {words.length(minutes)} from {start}" }
  ranges = clash.steps.filter_map(id => range_of(meal, id))
  match clash.cause {
    :crowding(:hands, peak) => "{during}, you have {peak} jobs at once."
    :crowding(:burners, peak) =>
      "{during}, you need {peak} burners and have {meal.kitchen.burners}."
    :crowding(:shelves, halves) =>
      "{during}, you need {in_shelves(halves)} shelves and have {meal.kitchen.shelves}."
    :different_heats => "{during}, it has to be at both {ranges.join(" and ")}."
    :short_changeover(needed, allowed) => {
      change = "Going from {ranges.join(" to ")} by {start}"
      "{change} takes {words.length(needed)}, and the oven has {words.length(allowed)}."
    }
    :away(absence) => {
      hours = "From {start} until {words.moment(meal, absence.to)}"
      "{hours}, you aren't there to {missed_job(absence)}."
    }
  }
}

fn missed_job(absence: Absence) -> Str {
  if plan.bookings.any(booking => rules_out(absence, booking)) { return "see to the cooking" }
  needs_the_dial = plan.oven.firings.any(firing => is_turned_while_out(absence, firing))
  if needs_the_dial { "work the oven's dial" } else { "mind the oven, which is on" }
}

fn range_of(meal: Meal, id: StepId) -> Text? {
  :oven(range, _) = meal.step(id).place else return none
  meal.kitchen.scale.show_range(range)
}

fn in_shelves(halves: Int) -> Text {
  if halves % 2 == 0 { "{halves / 2}" } else { "{halves / 2}½" }
}
