import widgets/shortcuts { Command }
import widgets/toasts
import widgets/tooltips
import ./plan
import ./views/dialogs { Dialogs }
import ./views/masthead { Masthead }
import ./views/problems { Problems }
import ./views/status_bar { StatusBar }
import ./views/step_bar { StepBar }
import ./views/stove { Rehearsal }
import ./views/timed_list { TimedList }
import ./views/timeline { Timeline }

type Shortcut = undo | redo | let_go

const commands = [
  Command { id: Shortcut.undo, label: "Undo", keys: "mod+z" },
  Command { id: Shortcut.redo, label: "Redo", keys: "mod+shift+z" },
  Command { id: Shortcut.let_go, label: "Let go of the step", keys: "escape" },
]

view Page() {
  var listener = shortcuts.Listener()

  fn hear_key(event: KeyEvent) {
    // Only a field with text to select has an undo of its own. From a time field, the browser would
    // take back what was last typed in some other one.
    key = KeyEvent { ..event, in_text_field: event.selection is not none }
    pressed = @listener.press(key, commands) else return
    match pressed {
      :undo => plan.undo_change()
      :redo => plan.redo_change()
      :let_go => plan.let_go()
    }
  }

  <div class="page" on.keydown={hear_key(event)}>
    <Masthead/>
    <main>
      if plan.is_unreadable {
        <p class="alert warning" role="alert">
          "Your saved plan couldn't be read, so this is the sample dinner."
        </p>
      }
      <StatusBar/>
      <Timeline/>
      <StepBar/>
      <div class="below">
        <div class="side-panels"><Problems/><Rehearsal/></div>
        <TimedList/>
      </div>
    </main>
    <Dialogs/>
    <toasts.ToastList/>
    <tooltips.Tooltips/>
  </div>
}
