// The form for a dish and its steps.
import icons { Icon }
import extra/sortable { Sortable }
import ../plan
import ../rules/dish { Dish }
import ../rules/draft { Draft, Mistake }
import ./forms { FormDialog }
import ./questions { may_save }
import ./step_fields { StepFields }

const pictures: List<Text> = [
  "🍲", "🦃", "🍗", "🍖", "🥩", "🐟", "🥔", "🍠", "🥕", "🥦", "🥬", "🌽", "🍄", "🥗", "🍚", "🍝",
  "🧀", "🧈", "🍞", "🥖", "🥣", "🍒", "🥧", "🍰", "🍮",
]

// With no `original`, this makes a new dish.
pub view DishEditor(original: Dish?, on.close) {
  live untouched = original.map(dish => Draft.of(dish)) else Draft.blank()
  live old_name: Text? = original?.name

  var entry = @untouched
  var mistake: Mistake? = none

  // Unlike an away time's form, this asks about another tab before it looks for mistakes.
  action save() {
    skip if running

    if not await may_save(original, plan.saved.dishes, @old_name else "") { return }
    replaced = @old_name
    others = plan.saved.dishes.map(dish => dish.name).filter(name => name != replaced)
    finished = @entry.finish(others) catch found {
      @mistake = found
      return
    }

    if plan.change(meal => meal.put_dish(finished, replacing: replaced)) { await on.close() }
  }

  fn remove() {
    name = @old_name else return
    if plan.change(meal => meal.remove_dish(name)) { on.close() }
  }

  <FormDialog
    class="dish-editor"
    title={if original is none { "A dish of your own" } else { "Change this dish" }}
    has_changes={@entry != @untouched}
    cancel_asks_first={true}
    save_label="Save dish"
    remove_label={if original is none { none } else { "Remove dish" }}
    on.edit={@mistake = none}
    on.save={save()}
    on.remove={remove()}
    on.close={on.close()}
  >
    <div class="dish-title">
      <label>
        "Picture"
        <select value={edit @entry.emoji}>
          for picture in pictures { <option value={picture}>{picture}</option> }
        </select>
      </label>
      <label>"Name of the dish" <input autofocus maxlength="60" value={edit @entry.name}/></label>
    </div>
    <StepList entry={edit @entry}/>
    if @mistake is some(found) { <p class="alert danger" role="alert">{advice(found)}</p> }
  </FormDialog>
}

view StepList(edit entry: Draft) {
  <Sortable
    items={@entry.steps}
    id={step => step.id}
    name={step => step.name}
    label="Steps"
    by_handle_only
    on.move={value.apply(edit @entry.steps, step => step.id)}
  >
    view row(step) {
      if @entry.steps.find_where(it => it.id == step.id) is some(index) {
        <StepFields
          step={edit @entry.steps[index]}
          number={index + 1}
          on.remove={@entry.steps.retain(it => it.id != step.id)}
        />
      }
    }
  </Sortable>
  <button
    type="button"
    class="add-step"
    on.click={
      id = @entry.add_step()
      Window.focus("draft-{id}")
    }
  >
    <Icon name={icons.plus}/>"Add a step"
  </button>
}

fn advice(mistake: Mistake) -> Text {
  match mistake {
    :no_name => "Give the dish a name."
    :name_taken => "Another dish has that name."
    :no_steps => "A dish needs at least one step."
    :unfinished_step(number) => "Step {number} needs a name and a number of minutes."
    :backward_range(number) => "Step {number} has a “From” that's hotter than its “Up to”."
    :too_long => "These steps add up to more than a week."
  }
}
