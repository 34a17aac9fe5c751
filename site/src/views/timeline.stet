// The dishes' steps, laid out along the hours before dinner.
import icons { Icon }
import viewport
import ../plan
import ../rehearsal
import ../rules/axis { Axis }
import ../words
import ./away_row { AwayRow }
import ./dish_row { DishRow }
import ./kitchen_lanes { KitchenLanes }

const closest_view = 45

// How many minutes fit across the window, once the cook has zoomed. A longer plan scrolls.
var zoom: Int? = none

// These two follow the style sheets. The hours get what the margins and the dishes' names leave.
live is_narrow = viewport.width < 700

live pixels_in_view = if @is_narrow {
  max(1, viewport.width - 144)
} else {
  min(viewport.width, 1600) - 268
}

// This goes by the saved plan, so that the scale holds still during a drag.
live span = Axis.around(plan.saved)
live in_view = min(@zoom else (if @is_narrow { 90 } else { 330 }), @span.minutes)

// A time needs more room if it has its day under it.
fn minutes_between_ticks() -> Int {
  label_pixels = if words.days_before(plan.shown, -@span.minutes) > 0 { 80 } else { 64 }
  most_ticks = if @is_narrow { 3 } else { 11 }
  max(@in_view.ceil_div(most_ticks), (@in_view * label_pixels).ceil_div(@pixels_in_view))
}

pub view Timeline() {
  live ticks = @span.ticks(plan.shown.served_at, minutes_between_ticks())

  <section class="timeline" aria-label="Timeline">
    <div
      class="chart"
      class.settled={plan.dragged is none}
      style.--stretch={F64(@span.minutes) / F64(@in_view)}
    >
      <div class="lane times">
        <div class="lane-label"><ZoomButtons/></div>
        <div class="track">
          for at in @ticks {
            days = words.days_before(plan.shown, at)
            <span class="tick" style.left="{@span.left(at)}%">
              {words.clock(plan.shown, at)}
              if days > 0 { <small>{words.day(days)}</small> }
            </span>
          }
          <span class="dinner-flag">"Dinner"</span>
        </div>
      </div>
      <div class="backdrop">
        for i, absence in plan.shown.absences() key i {
          (from, to) = @span.part_shown(absence.from, absence.to) else continue
          <div
            class="away-band"
            style.left="{@span.left(from)}%"
            style.width="{@span.width(to - from)}%"
          ></div>
        }
        for at in @ticks { <div class="gridline" style.left="{@span.left(at)}%"></div> }
        for i, clash in plan.clashes key i {
          <div
            class="clash-band"
            style.left="{@span.left(clash.from)}%"
            style.width="{@span.width(clash.to - clash.from)}%"
          ></div>
        }
        if rehearsal.picked is not none {
          <div class="playhead" style.left="{@span.left(rehearsal.minute)}%"></div>
        }
        <div class="dinner-line"></div>
      </div>
      for index, away in plan.shown.away_times key index { <AwayRow away={away} span={@span}/> }
      for index, dish in plan.shown.dishes key index {
        <DishRow index={index} dish={dish} span={@span}/>
      }
      if plan.shown.dishes.is_empty() {
        <div class="lane no-dishes">
          <div class="lane-label"></div>
          <p>"Nothing is cooking yet. Add a dish, and it's laid out backward from dinner."</p>
        </div>
      }
      <KitchenLanes span={@span}/>
    </div>
  </section>
}

view ZoomButtons() {
  <button
    class="ghost icon small"
    aria-label="Zoom out"
    disabled={@in_view == @span.minutes}
    on.click={@zoom = @in_view * 2}
  >
    <Icon name={icons.zoom_out}/>
  </button>
  <button
    class="ghost icon small"
    aria-label="Zoom in"
    disabled={@in_view <= closest_view}
    on.click={@zoom = max(closest_view, @in_view.ceil_div(2))}
  >
    <Icon name={icons.zoom_in}/>
  </button>
}
