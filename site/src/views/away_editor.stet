// The form for a time when the cook is asleep or out.
import widgets/dialog
import ../plan
import ../rules/away { Away }
import ../rules/away_draft { AwayDraft, Mistake }
import ../words
import ./questions

// With no `original`, this makes a new away time.
pub view AwayEditor(original: Away?, on.close) {
  live untouched = original.map(away => AwayDraft.of(away)) else AwayDraft {}

  var all_at_first = plan.saved.away_times
  var entry = @untouched
  var mistake: Mistake? = none

  live position = original.map(away => plan.saved.find_away(away, among: @all_at_first)) else none

  action save() {
    skip if running

    finished = @entry.finish(plan.saved.served_at) catch found {
      @mistake = found
      return
    }

    if original is some(opened)
        and not plan.saved.away_times.has(opened)
        and not await questions.may_save_over(opened.name) {
      return
    }

    replaced = @position
    if plan.change(meal => meal.put_away(finished, replacing: replaced)) { await on.close() }
  }

  fn remove() {
    index = @position else return on.close()
    if plan.change(meal => _ = meal.away_times.remove(index)) { on.close() }
  }

  action leave() {
    skip if running

    if @entry == @untouched or await questions.may_throw_away() { await on.close() }
  }

  if @entry != @untouched { <questions.AskBeforeLeaving/> }
  <dialog.AlertDialog class="away-editor" aria-labelledby="away-title" on.close={leave()}>
    <form on.submit={save()} on.input={@mistake = none}>
      <h2 id="away-title">
        if original is none { "When are you away?" } else { "Change this away time" }
      </h2>
      <label>
        "Name" <input autofocus placeholder="Asleep, church, the shops…" value={edit @entry.name}/>
      </label>
      <div class="away-times">
        <label>"I leave at" <input type="time" value={edit @entry.leaves_at}/></label>
        <label>"I'm back at" <input type="time" value={edit @entry.returns_at}/></label>
      </div>
      <p class="muted">"If you're back earlier than you leave, that's on the next day."</p>
      <label>
        "Day of leaving"
        <select value={edit @entry.day}>
          <option value="">"every day"</option>
          for days in 0..=7 { <option value={days}>{words.day(days)}</option> }
        </select>
      </label>
      <label>
        <input type="checkbox" checked={edit @entry.oven_may_stay_on}/>"The oven may stay on"
      </label>
      if @mistake is some(found) { <p class="alert danger" role="alert">{advice(found)}</p> }
      <footer>
        if original is not none {
          <button type="button" class="ghost danger remove-away" on.click={remove()}>
            "Remove away time"
          </button>
        }
        <button type="button" on.click={leave()}>"Cancel"</button>
        <button class="primary">"Save away time"</button>
      </footer>
    </form>
  </dialog.AlertDialog>
}

fn advice(mistake: Mistake) -> Text {
  match mistake {
    :no_name => "Give this away time a name."
    :no_time => "Say when you leave, and when you're back."
    :same_times => "You can't leave and be back at the same time."
    :too_late => "On the day, you'd leave when dinner has been served. Did you mean “the day before” or “every day”?"
  }
}
