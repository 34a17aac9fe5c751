// The top of the page, with the meal's name and time.
import icons { Icon }
import ../plan
import ../rules/clock { minute_of_day }
import ../words
import ./dialogs
import ./meal_menu { MealMenu }
import ./questions

pub view Masthead() {
  <header class="masthead">
    <h1><Icon name={icons.utensils}/>"Dinner Ready Together"</h1>
    <div class="occasion">
      <MealTitle/>
      <label class="served-at">
        "on the table at"
        <input
          type="time"
          required
          value={words.time_of_day(plan.shown, 0)}
          on.change={plan.change(meal => meal.served_at = minute_of_day(value))}
        />
      </label>
    </div>
    <div class="tools">
      <button
        class="ghost icon"
        aria-label="Undo"
        data-tip="Undo"
        disabled={not plan.can_undo}
        on.click={plan.undo_change()}
      >
        <Icon name={icons.undo_2}/>
      </button>
      <button
        class="ghost icon"
        aria-label="Redo"
        data-tip="Redo"
        disabled={not plan.can_redo}
        on.click={plan.redo_change()}
      >
        <Icon name={icons.redo_2}/>
      </button>
      <button on.click={dialogs.open(:kitchen)}><Icon name={icons.microwave}/>"Kitchen"</button>
      <MealMenu/>
    </div>
  </header>
}

// The name is saved when the cook leaves its field, so that it's one step to undo.
view MealTitle() {
  live saved_title = plan.saved.title
  var title = @saved_title

  task follow_plan {
    restart on @saved_title

    @title = @saved_title
  }

  fn rename() {
    typed = Text(@title.trim())
    plan.change(meal => meal.title = typed)
    @title = @saved_title
  }

  <input
    class="meal-title"
    aria-label="Name of the meal"
    placeholder="Name this meal"
    maxlength="60"
    value={edit @title}
    on.change={rename()}
  />
  if @title != @saved_title { <questions.AskBeforeLeaving/> }
}
