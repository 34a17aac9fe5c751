// Which dialog is open. They're drawn here, so that one outlasts the button or the lane that
// opened it.
import widgets/dialog
import ../rules/away { Away }
import ../rules/dish { Dish }
import ./away_editor { AwayEditor }
import ./dish_editor { DishEditor }
import ./kitchen_editor { KitchenEditor }
import ./recipe_picker { RecipePicker }

pub type Topic = recipes | dish(Dish?) | away(Away?) | kitchen

var topic: Topic? = none

pub fn open(next: Topic) { @topic = next }

pub view Dialogs() {
  match @topic {
    none => {}
    some(:recipes) => <RecipePicker on.write_own={open(:dish(none))} on.close={@topic = none}/>
    some(:dish(original)) => <DishEditor original={original} on.close={@topic = none}/>
    some(:away(original)) => <AwayEditor original={original} on.close={@topic = none}/>
    some(:kitchen) => <KitchenEditor on.close={@topic = none}/>
  }
  <dialog.ConfirmDialog/>
}
