import json
import test_tabs { BrowserTab, css, open_tab }
import ../helpers { open_as_file, open_with, orders }
import ../rules/examples { beef, lunch, single, with_plates }
import ../rules/meal { Meal }
import ../rules/shorthand { oven_at }

with test_tabs

test "the clashes follow the kitchen" {
  tab = open_tab("/")
  tab.click("Kitchen")
  tab.type("Oven shelves", "3")
  tab.type("Burners", "1")
  tab.type("Minutes to preheat", "40")
  tab.type("Minutes to warm by 25°F", "4")
  tab.type("Temperatures in", "°C")
  tab.click("Save kitchen")
  expect tab.texts(css(".clash p")) == [
    "For 15 min from 4:00 PM, you need 2 burners and have 1.",
    "Going from 160–180°C to 200–230°C by 4:15 PM takes 8 min, and the oven has 0 min.",
    "For 15 min from 4:45 PM, you have 2 jobs at once.",
  ]
  expect tab.texts(css(".line time, .order"))[..2] == ["1:05 PM", "Preheat the oven to 180°C"]
}

test "the list turns the dial by the kitchen's own speeds, and in its scale" {
  dishes = [
    single(-150, -120, oven_at(350, 350)),
    single(-90, -60, oven_at(425, 425)),
    single(-20, 0, oven_at(325, 325)),
  ]

  tab = open_with(Meal { dishes })
  tab.click("Kitchen")
  tab.type("Minutes to preheat", "10")
  tab.type("Minutes to warm by 25°F", "2")
  tab.type("Minutes to cool by 25°F", "7")
  tab.type("Temperatures in", "°C")
  tab.click("Save kitchen")
  expect orders(tab).filter(line => line.contains("°")) == [
    "3:20 PM Preheat the oven to 180°C",
    "4:24 PM Turn the oven up to 220°C",
    "5:12 PM Turn the oven down to 160°C",
  ]
}

test "an impossible kitchen isn't saved, and Cancel leaves the old one" {
  tab = open_tab("/")
  tab.click("Kitchen")
  tab.type("Burners", "2")
  tab.type("Oven shelves", each("0", "", "two"))
  tab.click("Save kitchen")
  expect tab.is_visible("Your kitchen")
  tab.click("Cancel")
  expect tab.is_visible("4 burners") and tab.is_disabled("Undo")
}

test "a click beside the form doesn't throw away what was typed" {
  tab = open_tab("/")
  tab.click("Kitchen")
  tab.type("Oven shelves", "1")
  tab.point_at(css(".kitchen-editor"), -20.0, -20.0)
  tab.pointer_down()
  tab.pointer_up()
  expect tab.value("Oven shelves") == "1"
}

const plates_tick = "Warm the plates in the oven"

fn is_ticked(tab: BrowserTab) -> Bool {
  tab.click("Kitchen")
  is_checked = tab.is_checked(plates_tick)
  tab.click("Cancel")
  is_checked
}

test "ticking the plates moves no step, can be undone, and is kept with the kitchen" {
  meal = lunch([beef()], [])
  tab = open_with(meal)
  expect not is_ticked(tab)
  tab.click("Kitchen")
  tab.click(plates_tick)
  tab.click("Save kitchen")
  expect tab.stored(:local, "meal") == json.encode(with_plates(meal))
  tab.click("Undo")
  expect not is_ticked(tab) and tab.stored(:local, "meal") == json.encode(meal)
  tab.click("Redo")
  tab.reload()
  expect is_ticked(tab)

  for target in ["More", "Save to a file", "More", "Start an empty meal", "Replace it"] {
    tab.click(target)
  }

  expect is_ticked(tab) and tab.count(css(".dish")) == 0
  phone = open_tab("/", browser: "phone")
  open_as_file(phone, tab.downloads()[0].body)
  expect is_ticked(phone)
}

test "a plan or a file from before there were plates to warm opens unticked" {
  older = `{"title":"Old","served_at":780,"kitchen":{"shelves":2,"burners":6,"preheating":15,"warming":3,"cooling":5,"scale":"fahrenheit"},"dishes":[],"away_times":[]}`
  tab = open_with(with_plates(lunch([], [])))
  if each(true, false) {
    open_as_file(tab, older)
  } else {
    tab.store(:local, "meal", older)
    tab.reload()
  }

  expect tab.is_visible("6 burners") and not is_ticked(tab)
}
