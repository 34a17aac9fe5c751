import test_tabs { css, open_tab }

with test_tabs

test "the clashes follow the kitchen" {
  tab = open_tab("/")
  tab.click("Kitchen")
  tab.type("Oven shelves", "3")
  tab.type("Burners", "1")
  tab.type("Minutes to preheat", "40")
  tab.type("Minutes to warm by 25°F", "4")
  tab.type("Temperatures in", "°C")
  tab.click("Save kitchen")
  expect tab.texts(css(".clash p")) == [
    "For 15 min from 4:00 PM, you need 2 burners and have 1.",
    "Going from 160–180°C to 200–230°C by 4:15 PM takes 8 min, and the oven has 0 min.",
    "For 15 min from 4:45 PM, you have 2 jobs at once.",
  ]
  expect tab.texts(css(".line time, .order"))[..2] == ["1:05 PM", "Preheat the oven to 180°C"]
}

test "an impossible kitchen isn't saved, and Cancel leaves the old one" {
  tab = open_tab("/")
  tab.click("Kitchen")
  tab.type("Burners", "2")
  tab.type("Oven shelves", each("0", "", "two"))
  tab.click("Save kitchen")
  expect tab.is_visible("Your kitchen")
  tab.click("Cancel")
  expect tab.is_visible("4 burners") and tab.is_disabled("Undo")
}
