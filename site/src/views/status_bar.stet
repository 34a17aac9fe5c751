// The row above the timeline, with how the plan stands and the main things to do next.
import icons { Icon }
import widgets/toasts
import ../plan
import ../rules/clashes
import ../rules/meal { Meal, StepId }
import ../rules/press { after_press }
import ../rules/search { fits_in_a_week }
import ./dialogs
import ./problems { Verdict }

pub view StatusBar() {
  <div class="status-bar">
    <Verdict/>
    <div class="row">
      <button on.click={dialogs.open(:recipes)}><Icon name={icons.plus}/>"Add a dish"</button>
      <button on.click={dialogs.open(:away(none))}>
        <Icon name={icons.door_open}/>"Add an away time"
      </button>
      <button class="primary" disabled={plan.is_all_clear} on.click={sort_out()}>
        <Icon name={icons.wand_sparkles}/>"Sort it out for me"
      </button>
    </div>
  </div>
}

// Each press searches differently, so a second one may find what the first missed.
fn sort_out() {
  before = copy plan.saved
  seed = u64(Random.below(1_000_000))
  if plan.change(meal => meal = after_press(meal, seed)) {
    toasts.show(outcome(before, plan.saved))
  }
}

fn outcome(before: Meal, after: Meal) -> Text {
  as_they_were = before.bookings().map(booking => (booking.id, booking.start))
  moved = after.bookings().count(booking => not as_they_were.has((booking.id, booking.start)))
  var message = if moved == 0 {
    "No better layout was found."
  } else {
    "Moved {moved.with_noun("step", "steps")}."
  }

  clashing = clashes.find(after.bookings(), after.kitchen).flat_map(clash => clash.steps)
  if clashing.first_where(id => is_too_big(after, id)) is some(id) {
    message.add(" {after.dishes[id.dish].name} is too big for your oven.")
  }

  // Steps can be left clashing with each other because there's no room for them between away times.
  is_crowded = clashing.any(id => not is_too_big(after, id))
  is_week_full = is_crowded and (after.away_times.is_empty() or not fits_in_a_week(after))
  if is_week_full {
    message.add(" Something still clashes, and a plan can't be longer than a week.")
  }

  if (is_crowded and not is_week_full) or clashes.in_meal(after).any(it => it.cause is :away(_)) {
    message.add(" An away time is in the way.")
  }

  if not after.going_cold().is_empty() { message.add(" Something still waits too long.") }
  message
}

fn is_too_big(meal: Meal, id: StepId) -> Bool {
  meal.booking(id).demand(:shelves) > meal.kitchen.capacity(:shelves)
}
