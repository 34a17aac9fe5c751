// The row above the timeline, with how the plan stands and the main things to do next.
import icons { Icon }
import widgets/toasts
import ../plan
import ../rules/leftovers { Leftovers }
import ../rules/meal { Meal }
import ../rules/press { after_press }
import ./dialogs
import ./problems { Verdict }

pub view StatusBar() {
  <div class="status-bar">
    <Verdict/>
    <div class="row">
      <button on.click={dialogs.open(:recipes)}><Icon name={icons.plus}/>"Add a dish"</button>
      <button on.click={dialogs.open(:away(none))}>
        <Icon name={icons.door_open}/>"Add an away time"
      </button>
      <button class="primary" disabled={plan.is_all_clear} on.click={sort_out()}>
        <Icon name={icons.wand_sparkles}/>"Sort it out for me"
      </button>
    </div>
  </div>
}

// Each press searches differently, so a second one may find what the first missed.
fn sort_out() {
  before = copy plan.saved
  seed = u64(Random.below(1_000_000))
  if plan.change(meal => meal = after_press(meal, seed)) {
    toasts.show(outcome(before, plan.saved))
  }
}

fn outcome(before: Meal, after: Meal) -> Text {
  as_they_were = before.bookings().map(booking => (booking.id, booking.start))
  moved = after.bookings().count(booking => not as_they_were.has((booking.id, booking.start)))
  var message = if moved == 0 {
    "No better layout was found."
  } else {
    "Moved {moved.with_noun("step", "steps")}."
  }

  left = Leftovers.of(after)
  if left.too_big is some(dish) {
    message.add(" {after.dishes[dish].name} is too big for your oven.")
  }

  if left.is_week_full {
    message.add(" Something still clashes, and a plan can't be longer than a week.")
  }

  if left.is_away_time_in_the_way { message.add(" An away time is in the way.") }
  if left.has_long_wait { message.add(" Something still waits too long.") }
  message
}
