import widgets/toasts
import widgets/tooltips
import ./plan
import ./views/dialogs { Dialogs }
import ./views/keys
import ./views/masthead { Masthead }
import ./views/problems { Problems }
import ./views/status_bar { StatusBar }
import ./views/step_bar { StepBar }
import ./views/stove { Rehearsal }
import ./views/timed_list { TimedList }
import ./views/timeline { Timeline }

view Page() {
  <div class="page" on.keydown={keys.run_shortcut(event)}>
    <Masthead/>
    <main>
      if plan.is_unreadable {
        <p class="alert warning" role="alert">
          "Your saved plan couldn't be read, so this is the sample dinner."
        </p>
      }
      <StatusBar/>
      <Timeline/>
      <StepBar/>
      <div class="below">
        <div class="side-panels"><Problems/><Rehearsal/></div>
        <TimedList/>
      </div>
    </main>
    <Dialogs/>
    <toasts.ToastList/>
    <tooltips.Tooltips/>
  </div>
}
