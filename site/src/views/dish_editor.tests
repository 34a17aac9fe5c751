import json
import test_tabs { BrowserTab, css, in_row, open_tab, role }
import ../helpers { open_with, orders, start_times, stored, verdict }
import ../rules/dish { Dish }
import ../rules/examples { at, beef, big_pork, buns, cake, frozen_turkey, lunch, tart }
import ../rules/meal { Meal }

with test_tabs

test "a cook writes a dish, and it's laid out backward from dinner" {
  tab = open_with(Meal { dishes: [] })
  expect tab.is_visible(css(".no-dishes"))
  tab.click("Add a dish")
  tab.click("Write your own dish")
  tab.type("Name of the dish", "Gratin")
  tab.type(role(:field, "Step 1"), "Make the sauce")
  tab.type("Where", "On a burner")
  tab.click("Needs my hands")
  tab.click("Add a step")
  expect tab.is_focused(role(:field, "Step 2"))
  tab.type(role(:field, "Step 2"), "Bake")
  tab.type(in_row("Step 2", "Minutes"), "42")
  tab.type(in_row("Step 2", "Where"), "In the oven")
  tab.type(in_row("Step 2", "Then it can wait"), "Any time")
  tab.type("From", "375°F")
  tab.type("Up to", "425°F")
  tab.type("It takes up", "half a shelf")
  tab.click("Save dish")
  expect start_times(tab, 0) == ["5:08 PM", "5:18 PM"]
  expect tab.texts(css(".needs"))
    == ["10 min · your hands · a burner", "42 min · half a shelf at 375–425°F"]
  tab.click(css("#step-0-1"))
  expect tab.is_visible("It goes straight on to dinner, and keeps for any time.")
}

test "a half-filled dish isn't saved, and isn't lost to a stray Escape" {
  tab = open_tab("/")
  tab.click("Add a dish")
  tab.click("Write your own dish")
  tab.type("Name of the dish", "Gravy")
  tab.click("Save dish")
  expect tab.texts(role(:alert)) == ["Another dish has that name."]
  tab.type("Name of the dish", "Soup")
  tab.click("Save dish")
  expect tab.texts(role(:alert)) == ["Step 1 needs a name and a number of minutes."]
  tab.press("escape")
  tab.click("Keep editing")
  expect tab.value("Name of the dish") == "Soup"
  tab.click("Cancel")
  tab.click("Throw away")
  expect tab.count(css(".dish-editor")) == 0 and tab.count(css(".dish")) == 6
}

test "a renamed dish keeps its place and its times" {
  tab = open_tab("/")
  tab.click("Change Stuffing")
  tab.type("Name of the dish", "Dressing")
  tab.click("Save dish")
  expect tab.count(css(".dish")) == 6
  expect tab.name_of(css("#step-2-2")) == "Dressing: Bake, 3:00 PM"
}

fn move_last_step_up(tab: BrowserTab) {
  tab.press_in(css(".dish-editor li:last-child > button"), "space")
  tab.press("up")
  tab.press("space")
}

test "steps can be removed and put in another order" {
  tab = open_tab("/")
  tab.click("Change Turkey")
  tab.click("Remove step 1")
  move_last_step_up(tab)
  tab.click("Save dish")
  expect tab.texts(css(".color-0 .step-name")) == ["Roast", "Carve", "Rest"]
  expect start_times(tab, 0) == ["1:45 PM", "4:15 PM", "4:30 PM"]
}

// Opens a lunch of these dishes, and saves a change to the last of them.
fn changed(dishes: List<Dish>, make_change: fn(BrowserTab)) -> BrowserTab {
  tab = open_with(lunch(dishes, []))
  tab.click("Change {dishes[dishes.size - 1].name}")
  make_change(tab)
  tab.click("Save dish")
  tab
}

fn set_minutes(tab: BrowserTab, step: Int, minutes: Int) {
  tab.type(in_row("Step {step}", "Minutes"), "{minutes}")
}

test "a cake that's made the day before stays there when it loses a step" {
  (step, times) = each((3, ["2:00 PM", "2:15 PM"]), (2, ["2:40 PM", "2:55 PM"]))
  tab = changed([big_pork(at(9, 30)), cake()], form => form.click("Remove step {step}"))
  expect start_times(tab, 1) == times.map(time => "{time} the day before")
  expect start_times(tab, 0) == ["9:30 AM"] and verdict(tab) == ["No clashes", "Nothing goes cold"]
}

test "a new last step goes just before dinner, and moves nothing that isn't in its way" {
  tab = changed([big_pork(at(9, 30)), cake()], form => {
    form.click("Add a step")
    form.type(role(:field, "Step 4"), "Ice")
  })

  expect start_times(tab, 1)
    == ["2:00 PM the day before", "2:15 PM the day before", "2:55 PM the day before", "12:50 PM"]
  expect start_times(tab, 0) == ["9:30 AM"]
}

test "the wait that came after a step outlasts it" {
  tab = changed([tart()], form => form.click("Remove step 2"))
  expect start_times(tab, 0) == ["12:00 PM the day before", "12:20 PM"]
}

test "a longer step pushes only what's in its way, and the week's start holds the first" {
  (step, minutes, brine, roast) = each(
    (3, 190, "5:00 PM", "9:50 AM"),
    (3, 500, "4:40 PM", "4:40 AM"),
    (1, 5770, "5:00 PM", "10:00 AM"),
  )

  tab = changed([frozen_turkey()], form => set_minutes(form, step, minutes))
  expect start_times(tab, 0) == ["1:00 PM 7 days before", "{brine} the day before", roast]
}

test "a first step that outgrows the week's start pushes the next, until the week is full" {
  (minutes, brine) = each((9000, "7:00 PM"), (9180, "10:00 PM"))
  tab = changed([frozen_turkey()], form => set_minutes(form, 1, minutes))
  expect start_times(tab, 0) == ["1:00 PM 7 days before", "{brine} the day before", "10:00 AM"]
}

test "steps that add up to more than a week are refused, and nothing changes" {
  tab = changed([frozen_turkey()], form => set_minutes(form, 1, 9181))
  expect tab.texts(role(:alert)) == ["These steps add up to more than a week."]
  expect stored(tab) == lunch([frozen_turkey()], [])
}

test "a step that's put ahead of an earlier one is pushed to just before it" {
  tab = changed([tart()], form => move_last_step_up(form))
  expect tab.texts(css(".step-name")) == ["Pastry", "Bake", "Chill"]
  expect start_times(tab, 0)
    == ["11:20 AM", "11:40 AM", "12:20 PM"].map(time => "{time} the day before")
}

test "a dish with no waits is still ready just at dinner" {
  expect start_times(changed([beef()], form => set_minutes(form, 3, 5)), 0)
    == ["10:55 AM", "12:25 PM", "12:55 PM"]
  expect start_times(changed([beef()], form => form.click("Remove step 2")), 0)
    == ["11:20 AM", "12:50 PM"]
}

// The buns' form, after a try at saving it from 450°F up to 375°F.
fn backward_buns() -> BrowserTab {
  changed([buns(at(11, 10))], form => {
    form.type("Up to", "375°F")
    form.type("From", "450°F")
  })
}

test "a backward range is refused and kept in the form, and equal temperatures are saved" {
  tab = backward_buns()
  expect tab.texts(role(:alert)) == ["Step 1 has a “From” that's hotter than its “Up to”."]
  expect tab.stored(:local, "meal") == json.encode(lunch([buns(at(11, 10))], []))
  tab.type("Up to", "450°F")
  tab.click("Save dish")
  expect orders(tab)[0] == "10:55 AM Preheat the oven to 450°F"
}

test "a backward range doesn't matter once its step is out of the oven" {
  tab = backward_buns()
  tab.type("Where", each("On the counter", "On a burner"))
  tab.click("Save dish")
  expect tab.count(css(".dish-editor")) == 0 and orders(tab)[0] == "11:10 AM Buns: Bake"
}

test "removing a dish lets go of its step, and can be undone" {
  tab = open_tab("/")
  tab.click(css("#step-0-1"))
  expect tab.is_visible(css(".step-facts"))
  tab.click("Change Turkey")
  tab.click("Remove dish")
  expect tab.count(css(".dish")) == 5 and not tab.is_visible(css(".step-facts"))
  tab.click("Undo")
  expect tab.name_of(css("#step-0-1")) == "Turkey: Roast, 1:45 PM"
}

test "a dish can't be saved with all of its steps removed" {
  tab = open_tab("/")
  tab.click("Change Gravy")
  tab.click("Remove step 2")
  tab.click("Remove step 1")
  tab.click("Save dish")
  expect tab.texts(role(:alert)) == ["A dish needs at least one step."]
}

test "a dish is saved in its own place, though another tab removed the one above it" {
  (first, second) = (open_tab("/"), open_tab("/"))
  first.click("Change Gravy")
  first.type("Name of the dish", "Sauce")
  second.click("Change Turkey")
  second.click("Remove dish")
  first.click("Save dish")
  expect first.count(css(".dish")) == 5
    and first.name_of(css("#step-3-1")) == "Sauce: Whisk, 4:45 PM"
}

test "a form that was left open doesn't quietly erase another tab's change to its dish" {
  (first, second) = (open_tab("/"), open_tab("/"))
  first.click("Change Gravy")
  second.click("Change Gravy")
  second.type(role(:field, "Step 1"), "Boil the bones")
  second.click("Save dish")
  first.click("Save dish")
  expect second.name_of(css("#step-4-0")) == "Gravy: Boil the bones, 3:45 PM"
}

test "the browser asks before a half-written dish is lost to a reload" {
  tab = open_tab("/")
  tab.click("Add a dish")
  tab.click("Write your own dish")
  tab.type("Name of the dish", "Gran's trifle")
  tab.reload()
  expect tab.browser_messages() == ["Leave site?"]
}
