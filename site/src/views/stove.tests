import test_tabs { css, open_tab, wait }
import ../helpers { drawn_times }

with test_tabs

test "the stove shows what's cooking at the chosen minute" {
  tab = open_tab("/")
  tab.type("Time to look at", "-50")
  expect tab.is_visible("Your kitchen at 4:10 PM")
  expect tab.texts(css(".rehearsal dd"))
    == ["Free", "Roast potatoes: Parboil", "Gravy: Simmer stock", "Turkey: Roast"]
  expect tab.texts(css(".pan, .readout, .tray")) == ["🥔", "🥣", "↑ 400°F", "🦃"]
  expect drawn_times(tab, ".playhead")[0].0 == -50
  tab.type("Time to look at", "-110")
  expect tab.texts(css(".rehearsal dt"))
    == ["Your hands", "On the burners", "In the oven: too much"]
}

test "a rehearsal runs from the start, can be paused, and stops at dinner" {
  tab = open_tab("/")
  tab.click("Rehearse")
  expect tab.texts(css(".readout")) == ["Off"]
  wait(5s)
  tab.click("Pause")
  paused_at = tab.value("Time to look at")
  wait(5s)
  expect tab.value("Time to look at") == paused_at and tab.texts(css(".readout")) == ["350°F"]
  tab.click("Rehearse")
  wait(16s)
  expect tab.is_visible("Your kitchen at 5:00 PM") and tab.is_visible("Rehearse")
}
