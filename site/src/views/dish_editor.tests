import test_tabs { css, in_row, open_tab, role }
import ../helpers { open_with, start_times }
import ../rules/meal { Meal }

with test_tabs

test "a cook writes a dish, and it's laid out backward from dinner" {
  tab = open_with(Meal { dishes: [] })
  expect tab.is_visible(css(".no-dishes"))
  tab.click("Add a dish")
  tab.click("Write your own dish")
  tab.type("Name of the dish", "Gratin")
  tab.type(role(:field, "Step 1"), "Make the sauce")
  tab.type("Where", "On a burner")
  tab.click("Needs my hands")
  tab.click("Add a step")
  expect tab.is_focused(role(:field, "Step 2"))
  tab.type(role(:field, "Step 2"), "Bake")
  tab.type(in_row("Step 2", "Minutes"), "42")
  tab.type(in_row("Step 2", "Where"), "In the oven")
  tab.type(in_row("Step 2", "Then it can wait"), "Any time")

  // A range that's entered backward is turned round.
  tab.type("From", "425°F")
  tab.type("It takes up", "half a shelf")
  tab.click("Save dish")
  expect start_times(tab, 0) == ["5:08 PM", "5:18 PM"]
  expect tab.texts(css(".needs"))
    == ["10 min · your hands · a burner", "42 min · half a shelf at 375–425°F"]
  tab.click(css("#step-0-1"))
  expect tab.is_visible("It goes straight on to dinner, and keeps for any time.")
}

test "a half-filled dish isn't saved, and isn't lost to a stray Escape" {
  tab = open_tab("/")
  tab.click("Add a dish")
  tab.click("Write your own dish")
  tab.type("Name of the dish", "Gravy")
  tab.click("Save dish")
  expect tab.texts(role(:alert)) == ["Another dish has that name."]
  tab.type("Name of the dish", "Soup")
  tab.click("Save dish")
  expect tab.texts(role(:alert)) == ["Step 1 needs a name and a number of minutes."]
  tab.press("escape")
  tab.click("Keep editing")
  expect tab.value("Name of the dish") == "Soup"
  tab.click("Cancel")
  tab.click("Throw away")
  expect tab.count(css(".dish-editor")) == 0 and tab.count(css(".dish")) == 6
}

test "a renamed dish keeps its place and its times" {
  tab = open_tab("/")
  tab.click("Change Stuffing")
  tab.type("Name of the dish", "Dressing")
  tab.click("Save dish")
  expect tab.count(css(".dish")) == 6
  expect tab.name_of(css("#step-2-2")) == "Dressing: Bake, 3:00 PM"
}

test "steps can be removed and put in another order" {
  tab = open_tab("/")
  tab.click("Change Turkey")
  tab.click("Remove step 1")
  tab.press_in(css(".dish-editor li:last-child > button"), "space")
  tab.press("up")
  tab.press("space")
  tab.click("Save dish")
  expect tab.texts(css(".color-0 .step-name")) == ["Roast", "Carve", "Rest"]
  expect start_times(tab, 0) == ["1:45 PM", "4:15 PM", "4:30 PM"]
}

test "removing a dish lets go of its step, and can be undone" {
  tab = open_tab("/")
  tab.click(css("#step-0-1"))
  expect tab.is_visible(css(".step-facts"))
  tab.click("Change Turkey")
  tab.click("Remove dish")
  expect tab.count(css(".dish")) == 5 and not tab.is_visible(css(".step-facts"))
  tab.click("Undo")
  expect tab.name_of(css("#step-0-1")) == "Turkey: Roast, 1:45 PM"
}

test "a ready-made dish is added once, even by a double click" {
  tab = open_tab("/")
  tab.click("Add a dish")
  tab.double_click("Add Green beans")
  tab.click("Done")
  expect tab.count(css(".dish")) == 7 and start_times(tab, 6) == ["4:40 PM", "4:50 PM"]
}

test "a dish can't be saved with all of its steps removed" {
  tab = open_tab("/")
  tab.click("Change Gravy")
  tab.click("Remove step 2")
  tab.click("Remove step 1")
  tab.click("Save dish")
  expect tab.texts(role(:alert)) == ["A dish needs at least one step."]
}

test "a dish is saved in its own place, though another tab removed the one above it" {
  (first, second) = (open_tab("/"), open_tab("/"))
  first.click("Change Gravy")
  first.type("Name of the dish", "Sauce")
  second.click("Change Turkey")
  second.click("Remove dish")
  first.click("Save dish")
  expect first.count(css(".dish")) == 5
    and first.name_of(css("#step-3-1")) == "Sauce: Whisk, 4:45 PM"
}

test "a form that was left open doesn't quietly erase another tab's change to its dish" {
  (first, second) = (open_tab("/"), open_tab("/"))
  first.click("Change Gravy")
  second.click("Change Gravy")
  second.type(role(:field, "Step 1"), "Boil the bones")
  second.click("Save dish")
  first.click("Save dish")
  expect second.name_of(css("#step-4-0")) == "Gravy: Boil the bones, 3:45 PM"
}

test "the browser asks before a half-written dish is lost to a reload" {
  tab = open_tab("/")
  tab.click("Add a dish")
  tab.click("Write your own dish")
  tab.type("Name of the dish", "Gran's trifle")
  tab.reload()
  expect tab.browser_messages() == ["Leave site?"]
}
