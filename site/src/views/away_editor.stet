// The form for a time when the cook is asleep or out.
import ../plan
import ../rules/away { Away }
import ../rules/away_draft { AwayDraft, Mistake }
import ../words
import ./forms { FormDialog }
import ./questions { may_save }

// With no `original`, this makes a new away time.
pub view AwayEditor(original: Away?, on.close) {
  live untouched = original.map(away => AwayDraft.of(away)) else AwayDraft {}

  var all_at_first = plan.saved.away_times
  var entry = @untouched
  var mistake: Mistake? = none

  live position = original.map(away => plan.saved.find_away(away, among: @all_at_first)) else none

  // Unlike a dish's form, this names any mistake before it asks about another tab.
  action save() {
    skip if running

    finished = @entry.finish(plan.saved.served_at) catch found {
      @mistake = found
      return
    }

    if not await may_save(original, plan.saved.away_times, original?.name else "") { return }
    replaced = @position
    if plan.change(meal => meal.put_away(finished, replacing: replaced)) { await on.close() }
  }

  fn remove() {
    index = @position else return on.close()
    if plan.change(meal => _ = meal.away_times.remove(index)) { on.close() }
  }

  <FormDialog
    class="away-editor"
    title={if original is none { "When are you away?" } else { "Change this away time" }}
    has_changes={@entry != @untouched}
    cancel_asks_first={true}
    save_label="Save away time"
    remove_label={if original is none { none } else { "Remove away time" }}
    on.edit={@mistake = none}
    on.save={save()}
    on.remove={remove()}
    on.close={on.close()}
  >
    <label>
      "Name" <input autofocus placeholder="Asleep, church, the shops…" value={edit @entry.name}/>
    </label>
    <div class="away-times">
      <label>"I leave at" <input type="time" value={edit @entry.leaves_at}/></label>
      <label>"I'm back at" <input type="time" value={edit @entry.returns_at}/></label>
    </div>
    <p class="muted">"If you're back earlier than you leave, that's on the next day."</p>
    <label>
      "Day of leaving"
      <select value={edit @entry.day}>
        <option value="">"every day"</option>
        for days in 0..=7 { <option value={days}>{words.day(days)}</option> }
      </select>
    </label>
    <label>
      <input type="checkbox" checked={edit @entry.oven_may_stay_on}/>"The oven may stay on"
    </label>
    if @mistake is some(found) { <p class="alert danger" role="alert">{advice(found)}</p> }
  </FormDialog>
}

fn advice(mistake: Mistake) -> Text {
  match mistake {
    :no_name => "Give this away time a name."
    :no_time => "Say when you leave, and when you're back."
    :same_times => "You can't leave and be back at the same time."
    :too_late => "On the day, you'd leave when dinner has been served. Did you mean “the day before” or “every day”?"
  }
}
