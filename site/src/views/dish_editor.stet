// The form for a dish and its steps.
import icons { Icon }
import extra/sortable { Sortable }
import widgets/dialog
import ../plan
import ../rules/dish { Dish }
import ../rules/draft { Draft, Mistake }
import ./questions
import ./step_fields { StepFields }

const pictures: List<Text> = [
  "🍲", "🦃", "🍗", "🍖", "🥩", "🐟", "🥔", "🍠", "🥕", "🥦", "🥬", "🌽", "🍄", "🥗", "🍚", "🍝",
  "🧀", "🧈", "🍞", "🥖", "🥣", "🍒", "🥧", "🍰", "🍮",
]

// With no `original`, this makes a new dish.
pub view DishEditor(original: Dish?, on.close) {
  live untouched = original.map(dish => Draft.of(dish)) else Draft.blank()
  live old_name: Text? = original?.name

  var entry = @untouched
  var mistake: Mistake? = none

  action save() {
    skip if running

    if original is some(opened)
        and not plan.saved.dishes.has(opened)
        and not await questions.may_save_over(opened.name) {
      return
    }

    replaced = @old_name
    others = plan.saved.dishes.map(dish => dish.name).filter(name => name != replaced)
    finished = @entry.finish(others) catch found {
      @mistake = found
      return
    }

    if plan.change(meal => meal.put_dish(finished, replacing: replaced)) { await on.close() }
  }

  fn remove(name: Str) {
    if plan.change(meal => meal.remove_dish(name)) { on.close() }
  }

  action leave() {
    skip if running

    if @entry == @untouched or await questions.may_throw_away() { await on.close() }
  }

  if @entry != @untouched { <questions.AskBeforeLeaving/> }
  <dialog.AlertDialog class="dish-editor" aria-labelledby="editor-title" on.close={leave()}>
    <form on.submit={save()} on.input={@mistake = none}>
      <h2 id="editor-title">
        if original is none { "A dish of your own" } else { "Change this dish" }
      </h2>
      <div class="dish-title">
        <label>
          "Picture"
          <select value={edit @entry.emoji}>
            for picture in pictures { <option value={picture}>{picture}</option> }
          </select>
        </label>
        <label>"Name of the dish" <input autofocus maxlength="60" value={edit @entry.name}/></label>
      </div>
      <StepList entry={edit @entry}/>
      if @mistake is some(found) { <p class="alert danger" role="alert">{advice(found)}</p> }
      <footer>
        if @old_name is some(name) {
          <button type="button" class="ghost danger remove-dish" on.click={remove(name)}>
            "Remove dish"
          </button>
        }
        <button type="button" on.click={leave()}>"Cancel"</button>
        <button class="primary">"Save dish"</button>
      </footer>
    </form>
  </dialog.AlertDialog>
}

view StepList(edit entry: Draft) {
  <Sortable
    items={@entry.steps}
    id={step => step.id}
    name={step => step.name}
    label="Steps"
    by_handle_only
    on.move={value.apply(edit @entry.steps, step => step.id)}
  >
    view row(step) {
      if @entry.steps.find_where(it => it.id == step.id) is some(index) {
        <StepFields
          step={edit @entry.steps[index]}
          number={index + 1}
          on.remove={@entry.steps.retain(it => it.id != step.id)}
        />
      }
    }
  </Sortable>
  <button
    type="button"
    class="add-step"
    on.click={
      id = @entry.add_step()
      Window.focus("draft-{id}")
    }
  >
    <Icon name={icons.plus}/>"Add a step"
  </button>
}

fn advice(mistake: Mistake) -> Text {
  match mistake {
    :no_name => "Give the dish a name."
    :name_taken => "Another dish has that name."
    :no_steps => "A dish needs at least one step."
    :unfinished_step(number) => "Step {number} needs a name and a number of minutes."
    :backward_range(number) => "Step {number} has a “From” that's hotter than its “Up to”."
    :too_long => "These steps add up to more than a week."
  }
}
