import widgets/tooltips
import ./views/masthead { Masthead }
import ./views/problems { Problems, Verdict }
import ./views/timeline { Timeline }

view Page() {
  <div class="page">
    <Masthead/>
    <main>
      <div class="status-bar"><Verdict/></div>
      <Timeline/>
      <div class="below">
        <div class="side-panels"><Problems/></div>
      </div>
    </main>
    <tooltips.Tooltips/>
  </div>
}
