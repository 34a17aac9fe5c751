import test_tabs { css, open_blank_tab, open_tab, role }

with test_tabs

test "the first visit shows a sample dinner" {
  tab = open_tab("/")
  expect tab.value("Name of the meal") == "Holiday dinner"
  expect tab.count(css(".dish")) == 6 and tab.count(css(".step")) == 17
}

test "the page and its editor fit a phone" {
  tab = open_blank_tab()
  tab.add_touch_screen()
  tab.resize(360, 740)
  tab.visit("/")
  tab.tap(css("#step-3-1"))
  expect tab.is_visible("Move") and not tab.overflows_horizontally(css("html"))
  tab.tap("Change Turkey")
  expect not tab.overflows_horizontally(css(".dish-editor"))
}

test "the cook is told if her saved plan can't be read" {
  tab = open_blank_tab()
  tab.store(:local, "meal", "not a plan")
  tab.visit("/")
  expect tab.has_text(role(:alert), "Your saved plan couldn't be read")
}

test "nothing that's done at random breaks the page" {
  set_time_limit(120s)
  open_tab("/").run_random_steps(80)
}
