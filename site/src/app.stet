import widgets/tooltips
import ./views/masthead { Masthead }
import ./views/timeline { Timeline }

view Page() {
  <div class="page">
    <Masthead/>
    <main>
      <Timeline/>
    </main>
    <tooltips.Tooltips/>
  </div>
}
