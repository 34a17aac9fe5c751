// The form for the size of the cook's stove, and how quick her oven is.
import ../plan
import ../rules/heat { Scale }
import ./forms { FormDialog }
import ./questions { may_save }

pub view KitchenEditor(on.close) {
  var original = plan.saved.kitchen
  var entry = plan.saved.kitchen

  live one_mark = if @entry.scale is :fahrenheit { "25°F" } else { "about 15°C" }

  action save() {
    skip if running

    if not await may_save(@original, [plan.saved.kitchen], "the kitchen") { return }
    kitchen = @entry
    if plan.change(meal => meal.kitchen = kitchen) { await on.close() }
  }

  <FormDialog
    class="kitchen-editor"
    title="Your kitchen"
    has_changes={@entry != @original}
    cancel_asks_first={false}
    save_label="Save kitchen"
    on.save={save()}
    on.close={on.close()}
  >
    <div class="kitchen-fields">
      <label>
        "Oven shelves" <input required inputmode="numeric" value={edit @entry.shelves}/>
      </label>
      <label>"Burners" <input required inputmode="numeric" value={edit @entry.burners}/></label>
      <label>
        "Temperatures in"
        <select value={edit @entry.scale}>
          for scale in Scale.all { <option value={scale.name}>{scale.symbol}</option> }
        </select>
      </label>
      <label>
        "Minutes to preheat"
        <input required inputmode="numeric" value={edit @entry.preheating}/>
      </label>
      <label>
        "Minutes to warm by {@one_mark}"
        <input required inputmode="numeric" value={edit @entry.warming}/>
      </label>
      <label>
        "Minutes to cool by {@one_mark}"
        <input required inputmode="numeric" value={edit @entry.cooling}/>
      </label>
    </div>
    <label>
      <input type="checkbox" checked={edit @entry.warms_plates}/>"Warm the plates in the oven"
    </label>
  </FormDialog>
}
