// The fields for one step of a dish.
import icons { Icon }
import ../plan
import ../rules/dish { Room, Wait }
import ../rules/draft { DraftStep, Spot }
import ../rules/heat { Heat, hottest }
import ../words

const waits: List<Wait> = [5, 10, 15, 20, 30, 45, 60, 90, 120, 180, 240, 480, 1440]

pub view StepFields(edit step: DraftStep, number: Int, on.remove) {
  <div class="step-fields" role="group" aria-label="Step {number}">
    <label class="step-title">
      "Step {number}"
      <input
        id="draft-{@step.id}"
        maxlength="80"
        placeholder="Peel, roast, rest…"
        value={edit @step.name}
      />
    </label>
    <label class="step-minutes">
      "Minutes" <input inputmode="numeric" value={edit @step.minutes}/>
    </label>
    <label>
      "Where"
      <select value={edit @step.spot}>
        for spot in Spot.all { <option value={spot.name}>{spot.label}</option> }
      </select>
    </label>
    <label>
      "Then it can wait"
      <select value={edit @step.can_wait}>
        <option value="0">"Not at all"</option>
        for minutes in waits { <option value={minutes}>{words.length(minutes)}</option> }
        <option value="">"Any time"</option>
      </select>
    </label>
    <label class="step-hands">
      <input type="checkbox" checked={edit @step.needs_hands}/>"Needs my hands"
    </label>
    <button
      type="button"
      class="ghost icon"
      aria-label="Remove step {number}"
      on.click={on.remove()}
    >
      <Icon name={icons.x}/>
    </button>
    if @step.spot is :oven {
      <div class="oven-fields">
        <HeatField label="From" heat={edit @step.low}/>
        <HeatField label="Up to" heat={edit @step.high}/>
        <label>
          "It takes up"
          <select value={edit @step.room}>
            for room in Room.all { <option value={room.name}>{room.label}</option> }
          </select>
        </label>
      </div>
    }
  </div>
}

view HeatField(label: Str, edit heat: Heat) {
  <label>
    {label}
    <select value={edit @heat}>
      for mark in 0..=hottest {
        <option value={mark}>{plan.saved.kitchen.scale.show(mark)}</option>
      }
    </select>
  </label>
}
