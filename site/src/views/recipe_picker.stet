// The ready-made dishes, and the way in to writing one.
import icons { Icon }
import widgets/dialog
import ../plan
import ../recipes
import ../words

pub view RecipePicker(on.write_own, on.close) {
  <dialog.Dialog class="recipe-picker" aria-labelledby="picker-title" on.close={on.close()}>
    <h2 id="picker-title">"What's on the menu?"</h2>
    <button class="primary" on.click={on.write_own()}>
      <Icon name={icons.pencil}/>"Write your own dish"
    </button>
    <p class="muted">"Or add one of these, and then change it to match your recipe."</p>
    <div class="recipes">
      for recipe in recipes.all key recipe.name {
        is_added = plan.saved.dishes.any(dish => dish.name == recipe.name)
        <button
          class="plain recipe"
          aria-label="Add {recipe.name}"
          disabled={is_added}
          on.click={plan.change(meal => meal.put_dish(recipe))}
        >
          <span aria-hidden="true">{recipe.emoji}</span>
          <strong>{recipe.name}</strong>
          <small>
            if is_added { "On the menu" } else { {words.length(-recipe.starts[0])} }
          </small>
        </button>
      }
    </div>
    <footer><button on.click={on.close()}>"Done"</button></footer>
  </dialog.Dialog>
}
