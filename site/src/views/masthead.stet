// The top of the page, with the meal's name and time.
import icons { Icon }
import ../plan
import ../words
import ./dialogs
import ./meal_menu { MealMenu }

pub view Masthead() {
  <header class="masthead">
    <h1><Icon name={icons.utensils}/>"Dinner Ready Together"</h1>
    <div class="occasion">
      <input
        class="meal-title"
        aria-label="Name of the meal"
        placeholder="Name this meal"
        maxlength="60"
        value={plan.shown.title}
        on.change={plan.change(meal => meal.title = value.trim())}
      />
      <label class="served-at">
        "on the table at"
        <input
          type="time"
          required
          value={words.time_of_day(plan.shown, 0)}
          on.change={plan.change(meal => meal.served_at = words.minute_of_day(value))}
        />
      </label>
    </div>
    <div class="tools">
      <button
        class="ghost icon"
        aria-label="Undo"
        data-tip="Undo"
        disabled={not plan.can_undo}
        on.click={plan.undo_change()}
      >
        <Icon name={icons.undo_2}/>
      </button>
      <button
        class="ghost icon"
        aria-label="Redo"
        data-tip="Redo"
        disabled={not plan.can_redo}
        on.click={plan.redo_change()}
      >
        <Icon name={icons.redo_2}/>
      </button>
      <button on.click={dialogs.open(:kitchen)}><Icon name={icons.microwave}/>"Kitchen"</button>
      <MealMenu/>
    </div>
  </header>
}
