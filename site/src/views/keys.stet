// The keys that work all over the page. Ctrl+Z goes to the first of these that applies:
//
// 1. In a name, the browser takes back the typing.
// 2. In a step's start that's been typed but not entered, step_bar.stet takes back the typing.
// 3. Anywhere else, `run_shortcut` undoes the plan's last change.
import widgets/shortcuts { Command }
import ../plan

type Shortcut = undo | redo | let_go

const undo_keys = "mod+z"

const commands = [
  Command { id: Shortcut.undo, label: "Undo", keys: undo_keys },
  Command { id: Shortcut.redo, label: "Redo", keys: "mod+shift+z" },
  Command { id: Shortcut.let_go, label: "Let go of the step", keys: "escape" },
]

var listener = shortcuts.Listener()

pub fn is_undo(event: KeyEvent) -> Bool { shortcuts.keys_of(event) == undo_keys }

pub fn run_shortcut(event: KeyEvent) {
  // Only a field with text to select has an undo of its own. From a time field, the browser would
  // take back what was last typed in some other one.
  key = KeyEvent { ..event, in_text_field: event.selection is not none }
  pressed = @listener.press(key, commands) else return
  match pressed {
    :undo => plan.undo_change()
    :redo => plan.redo_change()
    :let_go => plan.let_go()
  }
}
