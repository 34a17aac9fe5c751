// Moves by key, by button or to a typed time. Unlike a drag, these can take a step out of sight, so
// the timeline scrolls after it.
import browser
import page
import ../plan
import ../rules/axis { Axis }
import ../rules/meal { StepId }

// A start counts as in view if the narrowest step would show there. One that's scrolled to gets
// room for the flag with its time. Both are in pixels.
const narrowest_step = 4.0
const flag_room = 72.0

pub fn move_step(id: StepId, start: Int) {
  if plan.move_step(id, start) { scroll_to_show(plan.saved.booking(id).start) }
}

pub fn nudge(id: StepId, minutes: Int) { move_step(id, plan.saved.booking(id).start + minutes) }

// This measures the track and not the step, which is still gliding to its place.
action scroll_to_show(minute: Int) {
  restart if running

  await next_draw()
  (frame, names, track) = (drawn(".timeline"), drawn(".times .lane-label"), drawn(".times .track"))
  x = track.x + track.width * Axis.around(plan.saved).left(minute) / 100.0
  (left, right) = (names.x + names.width, frame.x + frame.width)
  if left <= x <= right - narrowest_step { return }
  goal = if x < left { left + flag_room } else { right - flag_room }
  document.element("section.timeline").scroll_by(x - goal, 0)
}

fn drawn(selector: Str) -> page.Rect { page.rect(selector) else panic("the timeline is drawn") }
