// The form for the size of the cook's stove, and how quick her oven is.
import widgets/dialog
import ../plan
import ../rules/heat { Scale }
import ./questions

pub view KitchenEditor(on.close) {
  var original = plan.saved.kitchen
  var entry = plan.saved.kitchen

  live one_mark = if @entry.scale is :fahrenheit { "25°F" } else { "about 15°C" }

  action save() {
    skip if running

    if plan.saved.kitchen != @original and not await questions.may_save_over("the kitchen") {
      return
    }

    kitchen = @entry
    if plan.change(meal => meal.kitchen = kitchen) { await on.close() }
  }

  action leave() {
    skip if running

    if @entry == @original or await questions.may_throw_away() { await on.close() }
  }

  if @entry != @original { <questions.AskBeforeLeaving/> }
  <dialog.AlertDialog class="kitchen-editor" aria-labelledby="kitchen-title" on.close={leave()}>
    <form on.submit={save()}>
      <h2 id="kitchen-title">"Your kitchen"</h2>
      <div class="kitchen-fields">
        <label>
          "Oven shelves" <input required inputmode="numeric" value={edit @entry.shelves}/>
        </label>
        <label>"Burners" <input required inputmode="numeric" value={edit @entry.burners}/></label>
        <label>
          "Temperatures in"
          <select value={edit @entry.scale}>
            for scale in Scale.all { <option value={scale.name}>{scale.symbol}</option> }
          </select>
        </label>
        <label>
          "Minutes to preheat"
          <input required inputmode="numeric" value={edit @entry.preheating}/>
        </label>
        <label>
          "Minutes to warm by {@one_mark}"
          <input required inputmode="numeric" value={edit @entry.warming}/>
        </label>
        <label>
          "Minutes to cool by {@one_mark}"
          <input required inputmode="numeric" value={edit @entry.cooling}/>
        </label>
      </div>
      <label>
        <input type="checkbox" checked={edit @entry.warms_plates}/>"Warm the plates in the oven"
      </label>
      <footer>
        <button type="button" on.click={on.close()}>"Cancel"</button>
        <button class="primary">"Save kitchen"</button>
      </footer>
    </form>
  </dialog.AlertDialog>
}
