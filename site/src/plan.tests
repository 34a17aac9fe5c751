import json
import test_tabs { BrowserTab, css, open_tab, wait }
import ./helpers { open_with, start_times, verdict }
import ./rules/examples { church }

with test_tabs

const track = ".dish.color-2 .track"
const stuffing_at_first: List<Text> = ["2:30 PM", "2:45 PM", "3:00 PM"]

fn x_of(tab: BrowserTab, minute: Int) -> F64 {
  tab.bounding_box(css(track)).width * F64(minute + 240) / 240.0
}

// Takes hold of the stuffing's bake ten minutes in, and pulls that point to `minute`.
fn drag_bake(tab: BrowserTab, minute: Int) {
  tab.point_at(css(track), x_of(tab, -110), 25.0)
  tab.pointer_down()
  tab.point_at(css(track), x_of(tab, minute), 25.0)
}

test "a drag shows its effect as it goes, snaps to five minutes and is one step to undo" {
  tab = open_tab("/")
  drag_bake(tab, -80)
  expect verdict(tab) == ["2 clashes", "1 going cold"]
  tab.point_at(css(track), x_of(tab, -31), 25.0)
  tab.pointer_up()
  expect start_times(tab, 2) == ["2:30 PM", "2:45 PM", "4:20 PM"]
  expect verdict(tab) == ["2 clashes", "Nothing goes cold"]
  tab.click("Undo")
  expect start_times(tab, 2) == stuffing_at_first and tab.is_disabled("Undo")
  tab.click("Redo")
  tab.reload()
  expect start_times(tab, 2)[2] == "4:20 PM"
}

test "steps that a drag pushed come back with it, and none is pushed out of sight" {
  tab = open_tab("/")
  drag_bake(tab, -260)
  expect start_times(tab, 2) == ["1:00 PM", "1:15 PM", "1:30 PM"]
  tab.point_at(css(track), x_of(tab, -110), 25.0)
  tab.pointer_up()
  expect start_times(tab, 2) == stuffing_at_first and tab.is_disabled("Undo")
}

test "Escape gives up a drag" {
  tab = open_tab("/")
  drag_bake(tab, -60)
  expect start_times(tab, 2)[2] == "3:50 PM"
  tab.press("escape")
  tab.pointer_up()
  expect start_times(tab, 2) == stuffing_at_first
}

test "a finger drags a step that it has rested on, unless the touch is interrupted" {
  is_interrupted = each(false, true)
  tab = open_tab("/")
  tab.finger_down(css(track), x_of(tab, -110), 25.0)
  wait(1s)
  tab.finger_move(css(track), x_of(tab, -50), 25.0)
  if is_interrupted { tab.cancel_touch() } else { tab.finger_up() }
  expect start_times(tab, 2)[2] == if is_interrupted { "3:00 PM" } else { "4:00 PM" }
}

test "a step that a finger only rests on stays where it is" {
  tab = open_tab("/")
  tab.press_in(css("#step-2-2"), "shift+right")
  tab.press("escape")
  tab.finger_down(css(track), x_of(tab, -110), 25.0)
  wait(1s)
  tab.finger_up()
  expect start_times(tab, 2)[2] == "3:01 PM"
}

test "the keys alone can clear the sample's problems" {
  tab = open_tab("/")
  tab.press_in(css("#step-2-2"), "pagedown")
  tab.press_in(css("#step-0-1"), "left")
  expect verdict(tab) == ["2 clashes", "Nothing goes cold"]
  tab.press("shift+left")
  for _ in 0..3 { tab.press_in(css("#step-4-1"), "left") }
  tab.press_in(css("#step-3-0"), "pageup")
  expect verdict(tab) == ["No clashes", "Nothing goes cold"] and tab.is_visible(css(".all-clear"))
  expect start_times(tab, 3)[0] == "3:15 PM"
  tab.press("ctrl+z")
  expect start_times(tab, 3)[0] == "4:15 PM"
  tab.press("ctrl+z")
  expect verdict(tab)[0] == "1 clash"
}

test "a step that's chosen from a problem can be nudged, or given a time" {
  tab = open_tab("/")
  tab.click(css(".chill .culprit"))
  expect tab.is_focused(css("#step-2-2"))
  expect tab.texts(css(".step-facts p"))[0] == "Stuffing: Bake · 35 min · half a shelf at 350–400°F"
  tab.click("5 min earlier")
  expect start_times(tab, 2) == ["2:25 PM", "2:40 PM", "2:55 PM"]
  tab.click("5 min later")
  expect tab.value("Starts at") == "15:00"

  // This is after dinner, so the step goes as late as it can, and the field says so both times.
  for _ in 0..2 {
    tab.type("Starts at", "20:00")
    tab.click("Move")
    expect start_times(tab, 2)[2] == "4:25 PM" and tab.value("Starts at") == "16:25"
  }

  tab.type("Day", "the day before")
  tab.click("Move")
  expect start_times(tab, 2)[1..] == ["4:10 PM the day before", "4:25 PM the day before"]
}

test "two tabs keep each other's changes, and Undo can't erase the other's" {
  (first, second) = (open_tab("/"), open_tab("/"))
  first.press_in(css("#step-2-2"), "right")
  second.press_in(css("#step-2-0"), "left")
  expect start_times(first, 2) == ["2:25 PM", "2:45 PM", "3:05 PM"]
  expect first.is_disabled("Undo") and not second.is_disabled("Undo")
}

test "a step that another tab removes during a drag isn't brought back" {
  is_heard = each(true, false)
  tab = open_tab("/")
  drag_bake(tab, -60)
  tab.store(:local, "meal", `{"dishes":[]}`, is_heard: is_heard)
  tab.pointer_up()
  expect tab.count(css(".step")) == 0
}

// Another tab saves this plan while this one is frozen, and so doesn't hear of it.
fn save_unheard(tab: BrowserTab, meal: Meal) {
  tab.store(:local, "meal", json.encode(meal), is_heard: false)
}

fn beans_for_turkey() -> Meal {
  var meal = recipes.sample_meal()
  meal.remove_dish("Turkey")
  meal.put_dish(recipes.all[7])
  meal
}

test "a tab that was asleep doesn't move the carrots when the stuffing is nudged" {
  tab = open_tab("/")
  save_unheard(tab, beans_for_turkey())
  tab.press_in("Stuffing: Sauté, 2:30 PM", "left")
  expect tab.name_of(css("#step-2-0")) == "Honey carrots: Trim, 4:15 PM"
}

test "a tab that was asleep doesn't add a dish a second time" {
  tab = open_tab("/")
  save_unheard(tab, beans_for_turkey())
  tab.click("Add a dish")
  tab.click("Add Green beans")
  tab.click("Done")
  expect tab.count("Change Green beans") == 1
}

test "a tab that wakes shows the plan as it is now" {
  tab = open_tab("/")
  tab.hide()
  save_unheard(tab, beans_for_turkey())
  tab.show()
  expect tab.is_visible("Change Green beans") and not tab.is_visible("Change Turkey")
}

test "no control changes a plan that the cook hasn't seen" {
  presses = each(
    "5 min earlier",
    "Move",
    "Sort it out for me",
    "Add a dish/Add Dinner rolls",
    "Change Gravy/Remove dish",
    "More/Start an empty meal",
    "More/Load the sample dinner",
    "More/Lay it all out from dinner again",
  )

  unseen = each(beans_for_turkey(), Meal { dishes: [recipes.all[4]] })
  tab = open_tab("/")
  tab.click(css(".chill .culprit"))
  save_unheard(tab, unseen)
  for control in presses.split('/') { tab.click(control) }
  expect tab.stored(:local, "meal") == json.encode(unseen)
  expect tab.count(css(".step")) == unseen.step_ids().size
  expect tab.count(css(".toast")) == 1 and tab.has_text(css(".toast"), "Another tab")
}

// `saved_as` is what the page shows once the form has been saved with a 3 in its field.
table Form | opener: Str    | field: Str         | button: Str      | saved_as: Str {
  gravy    | "Change Gravy" | "Name of the dish" | "Save dish"      | "Change 3"
  kitchen  | "Kitchen"      | "Burners"          | "Save kitchen"   | "3 burners"
  away     | change_church  | "Name"             | "Save away time" | "Change 3, 9:00 AM to 11:00 AM on the day"
}

const change_church = "Change Church, 9:00 AM to 11:00 AM on the day"

fn with_church(meal: Meal) -> Meal { Meal { ..meal, away_times: [church] } }

test "a form that's refused for an old plan stays open, and can be saved again" {
  form = each(Form.all)
  tab = open_with(with_church(recipes.sample_meal()))
  tab.click(form.opener)
  tab.type(form.field, "3")
  save_unheard(tab, with_church(beans_for_turkey()))
  for _ in 0..2 { tab.click(form.button) }
  expect tab.is_visible(form.saved_as) and tab.is_visible("Change Green beans")
}

table Meddling   | form: Form? {
  moves_gravy    | :gravy
  renames_gravy  | :gravy
  removes_gravy  | :gravy
  adds_a_shelf   | :kitchen
  extends_church | :away
  removes_church | :away
  moves_turkey   | none
}

fn meddle(tab: BrowserTab, meddling: Meddling) {
  match meddling {
    :moves_gravy => tab.press_in(css("#step-4-0"), "left")
    :moves_turkey => tab.press_in(css("#step-0-0"), "left")
    :renames_gravy => {
      tab.click("Change Gravy")
      tab.type("Name of the dish", "Sauce")
      tab.click("Save dish")
    }
    :removes_gravy => {
      tab.click("Change Gravy")
      tab.click("Remove dish")
    }
    :extends_church => {
      tab.click(change_church)
      tab.type("I'm back at", "11:30")
      tab.click("Save away time")
    }
    :removes_church => {
      tab.click(change_church)
      tab.click("Remove away time")
    }
    :adds_a_shelf => {
      tab.click("Kitchen")
      tab.type("Oven shelves", "3")
      tab.click("Save kitchen")
    }
  }
}

test "a form asks before it's saved just when another tab has changed the same thing" {
  (form, meddling) = (each(Form.all), each(Meddling.all))
  (first, second) = (open_with(with_church(recipes.sample_meal())), open_tab("/"))
  first.click(form.opener)
  first.type(form.field, "3")
  meddle(second, meddling)
  theirs = second.stored(:local, "meal")
  first.click(form.button)
  if meddling.form == form {
    first.click("Keep editing")
    expect first.stored(:local, "meal") == theirs and first.value(form.field) == "3"
    first.click(form.button)
    first.click("Save mine")
  }

  expect second.is_visible(form.saved_as) and not first.is_visible(form.button)
}

test "a form asks before it's left just when something has been typed in it" {
  (form, is_typed_in) = (each(Form.all), each(true, false))
  tab = open_with(with_church(recipes.sample_meal()))
  tab.click(form.opener)
  if is_typed_in { tab.type(form.field, "3") }
  tab.reload()
  expect tab.browser_messages().size == Int(is_typed_in)

  tab.click(form.opener)
  if is_typed_in { tab.type(form.field, "3") }
  tab.press("escape")
  if is_typed_in {
    tab.click("Keep editing")
    tab.click(form.button)
  }

  expect not tab.is_visible(form.button) and tab.is_visible(form.saved_as) == is_typed_in
  tab.reload()
  expect tab.browser_messages().size == Int(is_typed_in)
}

test "a new name for the meal is either kept through a reload, or asked about" {
  is_entered = each(true, false)
  tab = open_tab("/")
  tab.type("Name of the meal", " Boxing Day ")
  if is_entered { tab.press("enter") }
  tab.reload()
  expect (tab.value("Name of the meal") == "Boxing Day") == is_entered
  expect tab.browser_messages().is_empty() == is_entered
}

test "a new name is one step to undo and redo, and outlasts another tab's move as it's typed" {
  (first, second) = (open_tab("/"), open_tab("/"))
  first.type("Name of the meal", "Boxing Day")
  meddle(second, :moves_turkey)
  first.press("enter")
  first.press_in(css("#step-0-0"), "ctrl+z")
  expect first.value("Name of the meal") == "Holiday dinner"
  first.press("ctrl+shift+z")
  for tab in [first, second] { expect tab.value("Name of the meal") == "Boxing Day" }
}
