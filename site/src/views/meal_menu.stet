// The menu of things to do with the whole meal. Undo takes back any that replaces it.
import browser
import icons { Icon }
import json
import widgets/menus { Menu, MenuItem }
import widgets/toasts
import ../plan
import ../recipes
import ../rules/meal { Meal }
import ./questions

var files_read = 0

pub view MealMenu() {
  <Menu class="icon" aria-label="More">
    view label() { <Icon name={icons.ellipsis}/> }
    <MenuItem on.click={start_with(Meal { served_at: plan.saved.served_at, dishes: [] })}>
      "Start an empty meal"
    </MenuItem>
    <MenuItem on.click={start_with(recipes.sample_meal())}>"Load the sample dinner"</MenuItem>
    <MenuItem
      on.click={plan.change(meal => {
        for edit dish in meal.dishes { dish.close_up() }
      })}
    >
      "Lay it all out from dinner again"
    </MenuItem>
    <MenuItem on.click={Files.download(File([json.encode(plan.saved)], "dinner-plan.json"))}>
      "Save to a file"
    </MenuItem>
    <MenuItem on.click={Window.click_match("#plan-file", 0)}>"Open a file"</MenuItem>
  </Menu>

  // A new key replaces the field, so that the same file can be chosen again.
  <input
    type="file"
    id="plan-file"
    class="sr-only"
    tabindex="-1"
    aria-label="File to open"
    accept=".json"
    key={@files_read}
    on.change={for file in event.files { open_file(file) }}
  />
}

// A new meal is still cooked in the same kitchen.
action start_with(next: Meal) {
  skip if running

  await replace_meal(Meal { ..next, kitchen: plan.saved.kitchen })
}

action open_file(file: File) {
  queue if running

  text = await Files.read_text(file)
  if text is some(read)
      and json.try_decode<Meal>(read) is some(opened)
      and opened.has_distinct_names() {
    await replace_meal(opened)
  } else {
    toasts.show("That file isn't a dinner plan, so nothing has changed.", kind: :error)
  }

  // This comes last, since a question is withdrawn if the field that led to it has been replaced.
  @files_read += 1
}

// A yes is about the meal that the question named, so it's void if another tab changes that.
fn replace_meal(next: Meal) {
  present = copy plan.saved
  if is_own_work(present) and not await questions.may_replace(present) { return }
  plan.change_if_still(present, meal => meal = next)
}

fn is_own_work(meal: Meal) -> Bool {
  is_empty = meal.dishes.is_empty() and meal.away_times.is_empty()
  not is_empty and meal != Meal { ..recipes.sample_meal(), kitchen: meal.kitchen }
}
