import test_tabs { BrowserTab, css, open_tab, wait }
import ../helpers { start_times, verdict }

with test_tabs

const track = ".dish.color-2 .track"
const stuffing_at_first: List<Text> = ["2:30 PM", "2:45 PM", "3:00 PM"]

fn x_of(tab: BrowserTab, minute: Int) -> F64 {
  tab.bounding_box(css(track)).width * F64(minute + 240) / 240.0
}

// Takes hold of the stuffing's bake ten minutes in, and pulls that point to `minute`.
fn drag_bake(tab: BrowserTab, minute: Int) {
  tab.point_at(css(track), x_of(tab, -110), 25.0)
  tab.pointer_down()
  tab.point_at(css(track), x_of(tab, minute), 25.0)
}

test "a drag shows its effect as it goes, snaps to five minutes and is one step to undo" {
  tab = open_tab("/")
  drag_bake(tab, -80)
  expect verdict(tab) == ["2 clashes", "1 going cold"]
  tab.point_at(css(track), x_of(tab, -31), 25.0)
  tab.pointer_up()
  expect start_times(tab, 2) == ["2:30 PM", "2:45 PM", "4:20 PM"]
  expect verdict(tab) == ["2 clashes", "Nothing goes cold"]
  tab.click("Undo")
  expect start_times(tab, 2) == stuffing_at_first and tab.is_disabled("Undo")
  tab.click("Redo")
  tab.reload()
  expect start_times(tab, 2)[2] == "4:20 PM"
}

test "steps that a drag pushed come back with it, and none is pushed out of sight" {
  tab = open_tab("/")
  drag_bake(tab, -260)
  expect start_times(tab, 2) == ["1:00 PM", "1:15 PM", "1:30 PM"]
  tab.point_at(css(track), x_of(tab, -110), 25.0)
  tab.pointer_up()
  expect start_times(tab, 2) == stuffing_at_first and tab.is_disabled("Undo")
}

test "Escape gives up a drag" {
  tab = open_tab("/")
  drag_bake(tab, -60)
  expect start_times(tab, 2)[2] == "3:50 PM"
  tab.press("escape")
  tab.pointer_up()
  expect start_times(tab, 2) == stuffing_at_first
}

test "a finger drags a step that it has rested on, unless the touch is interrupted" {
  is_interrupted = each(false, true)
  tab = open_tab("/")
  tab.finger_down(css(track), x_of(tab, -110), 25.0)
  wait(1s)
  tab.finger_move(css(track), x_of(tab, -50), 25.0)
  if is_interrupted { tab.cancel_touch() } else { tab.finger_up() }
  expect start_times(tab, 2)[2] == if is_interrupted { "3:00 PM" } else { "4:00 PM" }
}

test "a step that a finger only rests on stays where it is" {
  tab = open_tab("/")
  tab.press_in(css("#step-2-2"), "shift+right")
  tab.press("escape")
  tab.finger_down(css(track), x_of(tab, -110), 25.0)
  wait(1s)
  tab.finger_up()
  expect start_times(tab, 2)[2] == "3:01 PM"
}

test "a step that another tab removes during a drag isn't brought back" {
  is_heard = each(true, false)
  tab = open_tab("/")
  drag_bake(tab, -60)
  tab.store(:local, "meal", `{"dishes":[]}`, is_heard: is_heard)
  tab.pointer_up()
  expect tab.count(css(".step")) == 0
}

test "the keys alone can clear the sample's problems" {
  tab = open_tab("/")
  tab.press_in(css("#step-2-2"), "pagedown")
  tab.press_in(css("#step-0-1"), "left")
  expect verdict(tab) == ["2 clashes", "Nothing goes cold"]
  tab.press("shift+left")
  for _ in 0..3 { tab.press_in(css("#step-4-1"), "left") }
  tab.press_in(css("#step-3-0"), "pageup")
  expect verdict(tab) == ["No clashes", "Nothing goes cold"] and tab.is_visible(css(".all-clear"))
  expect start_times(tab, 3)[0] == "3:15 PM"
  tab.press("ctrl+z")
  expect start_times(tab, 3)[0] == "4:15 PM"
  tab.press("ctrl+z")
  expect verdict(tab)[0] == "1 clash"
}
