import test_tabs { css, in_row, open_blank_tab, open_tab, role }
import ./helpers { orders, pick, verdict }

with test_tabs

test "the first visit shows a sample dinner" {
  tab = open_tab("/")
  expect tab.value("Name of the meal") == "Holiday dinner"
  expect tab.count(css(".dish")) == 6 and tab.count(css(".step")) == 17
}

test "README.md's example runs as it's shown" {
  tab = open_tab("/")
  pick(tab, "Start an empty meal")
  tab.type("on the table at", "18:00")
  for target in ["Add a dish", "Add Green beans", "Done", "Add a dish", "Write your own dish"] {
    tab.click(target)
  }

  tab.type("Name of the dish", "Salmon")
  tab.type(role(:field, "Step 1"), "Season")
  tab.click("Needs my hands")
  tab.click("Add a step")
  tab.type(role(:field, "Step 2"), "Bake")
  tab.type(in_row("Step 2", "Minutes"), "15")
  tab.type(in_row("Step 2", "Where"), "In the oven")
  tab.click("Save dish")
  expect tab.texts(css(".clash strong")) == ["Not enough hands"]

  tab.click("Green beans: Trim, 5:40 PM")
  for _ in 0..3 { tab.press("left") }
  expect verdict(tab) == ["No clashes", "Nothing goes cold"]

  tab.click("Print the list")
  tab.set_printing(true)
  expect orders(tab) == [
    "5:25 PM Green beans: Trim",
    "5:30 PM Preheat the oven to 350°F",
    "5:35 PM Salmon: Season",
    "5:45 PM Salmon: Bake",
    "5:50 PM Green beans: Steam",
    "6:00 PM Green beans off the heat",
    "6:00 PM Salmon out of the oven",
    "6:00 PM Switch the oven off",
    "6:00 PM Dinner is served",
  ]
}

test "the page and its editor fit a phone" {
  tab = open_blank_tab()
  tab.add_touch_screen()
  tab.resize(360, 740)
  tab.visit("/")
  tab.tap(css("#step-3-1"))
  expect tab.is_visible("Move") and not tab.overflows_horizontally(css("html"))
  tab.tap("Change Turkey")
  expect not tab.overflows_horizontally(css(".dish-editor"))
}

test "the cook is told if her saved plan can't be read" {
  tab = open_blank_tab()
  tab.store(:local, "meal", "not a plan")
  tab.visit("/")
  expect tab.has_text(role(:alert), "Your saved plan couldn't be read")
}

test "nothing that's done at random breaks the page" {
  set_time_limit(120s)
  open_tab("/").run_random_steps(80)
}
