// The menu of things to do with the whole meal. Undo takes back any that replaces it.
import browser
import icons { Icon }
import json
import widgets/menus { Menu, MenuItem }
import widgets/toasts
import ../plan
import ../recipes
import ../rules/meal { Meal }

var files_read = 0

pub view MealMenu() {
  <Menu class="icon" aria-label="More">
    view label() { <Icon name={icons.ellipsis}/> }
    <MenuItem on.click={start_with(Meal { served_at: plan.saved.served_at, dishes: [] })}>
      "Start an empty meal"
    </MenuItem>
    <MenuItem on.click={start_with(recipes.sample_meal())}>"Load the sample dinner"</MenuItem>
    <MenuItem
      on.click={plan.change(meal => {
        for edit dish in meal.dishes { dish.close_up() }
      })}
    >
      "Lay it all out from dinner again"
    </MenuItem>
    <MenuItem on.click={Files.download(File([json.encode(plan.saved)], "dinner-plan.json"))}>
      "Save to a file"
    </MenuItem>
    <MenuItem on.click={Window.click_match("#plan-file", 0)}>"Open a file"</MenuItem>
  </Menu>

  // A new key replaces the field, so that the same file can be chosen again.
  <input
    type="file"
    id="plan-file"
    class="sr-only"
    tabindex="-1"
    aria-label="File to open"
    accept=".json"
    key={@files_read}
    on.change={for file in event.files { open_file(file) }}
  />
}

// A new meal is still cooked in the same kitchen.
fn start_with(next: Meal) {
  plan.change(meal => meal = Meal { ..next, kitchen: meal.kitchen })
}

action open_file(file: File) {
  queue if running

  text = await Files.read_text(file)
  @files_read += 1
  if text is some(read)
      and json.try_decode<Meal>(read) is some(opened)
      and opened.has_distinct_names() {
    plan.change(meal => meal = opened)
  } else {
    toasts.show("That file isn't a dinner plan, so nothing has changed.", kind: :error)
  }
}
