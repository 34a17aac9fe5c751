// The row above the timeline, with how the plan stands and the main things to do next.
import icons { Icon }
import ./dialogs
import ./problems { Verdict }

pub view StatusBar() {
  <div class="status-bar">
    <Verdict/>
    <div class="row">
      <button on.click={dialogs.open(:recipes)}><Icon name={icons.plus}/>"Add a dish"</button>
    </div>
  </div>
}
