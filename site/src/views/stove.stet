// A picture of the stove at one minute of the plan.
import icons { Icon }
import ../plan
import ../rehearsal
import ../rules/kitchen { Resource }
import ../rules/meal { Booking }
import ../rules/readout
import ../words
import ./colors { color_of }

pub view Rehearsal() {
  now = words.moment(plan.shown, rehearsal.minute)
  absences = plan.shown.absences().filter(it => it.from <= rehearsal.minute < it.to)

  <section class="panel rehearsal" aria-label="Rehearsal">
    <h2>"Your kitchen at {now}"</h2>
    <div class="scrubber">
      <button on.click={rehearsal.play_or_pause()}>
        if rehearsal.is_playing {
          <Icon name={icons.pause}/>"Pause"
        } else {
          <Icon name={icons.play}/>"Rehearse"
        }
      </button>
      <input
        type="range"
        aria-label="Time to look at"
        aria-valuetext={now}
        min={rehearsal.first_minute}
        max="0"
        value={rehearsal.minute}
        on.input={rehearsal.look_at(value)}
      />
    </div>
    <div class="scene">
      <div class="stove" aria-hidden="true"><Hob/><Oven/></div>
      <dl>
        <Users
          resource={:hands}
          label="Your hands"
          idle={if absences.is_empty() { "Free" } else { "Away" }}
        />
        <Users resource={:burners} label="On the burners" idle="Nothing"/>
        <Users resource={:shelves} label="In the oven" idle="Nothing"/>
      </dl>
    </div>
    for i, absence in absences key i {
      <p class="away-now"><Icon name={icons.door_open}/>{words.away_until(plan.shown, absence)}</p>
    }
  </section>
}

fn using(resource: Resource) -> List<Booking> {
  plan.bookings.filter(booking => booking.demand_at(resource, rehearsal.minute) > 0)
}

view Users(resource: Resource, label: Str, idle: Str) {
  users = using(resource)
  is_crowded = users.sum(user => user.demand(resource)) > plan.shown.kitchen.capacity(resource)

  <dt class.danger={is_crowded}>
    if is_crowded { "{label}: too much" } else { {label} }
  </dt>
  if users.is_empty() { <dd class="muted">{idle}</dd> }
  for user in users key user.id.dish { <dd>{words.step_name(plan.shown, user.id)}</dd> }
}

view Hob() {
  pans = using(:burners)

  <div class="hob">
    for burner in 0..plan.shown.kitchen.burners {
      <div class="burner">
        if pans.get(burner) is some(pan) {
          <div class="pan color-{color_of(pan.id.dish)}">
            {plan.shown.dishes[pan.id.dish].emoji}
          </div>
        }
      </div>
    }
  </div>
}

view Oven() {
  reading = readout.reading(plan.oven, rehearsal.minute)
  kitchen = plan.shown.kitchen

  <div class="fascia">
    <span class="readout">
      match reading {
        :off => "Off"
        :warming(heat) => "↑ {kitchen.scale.show(heat)}"
        :cooling(heat) => "↓ {kitchen.scale.show(heat)}"
        :steady(heat) => "{kitchen.scale.show(heat)}"
      }
    </span>
  </div>
  <div class="oven-window" class.lit={reading is not :off} style.--shelves={kitchen.shelves}>
    // The largest go in first, so that the small ones pair up.
    for tray in using(:shelves).sorted_by(it => -it.demand(:shelves)) key tray.id.dish {
      halves = tray.demand(:shelves)
      <div
        class="tray color-{color_of(tray.id.dish)}"
        style.--wide={min(2, halves)}
        style.--tall={halves.ceil_div(2)}
      >
        {plan.shown.dishes[tray.id.dish].emoji}
      </div>
    }
  </div>
}
