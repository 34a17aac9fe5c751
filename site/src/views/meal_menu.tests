import test_tabs { BrowserTab, css, open_tab }
import ../helpers { open_with, start_times }
import ../rules/kitchen { Kitchen }

with test_tabs

fn pick(tab: BrowserTab, item: Str) {
  tab.click("More")
  tab.click(item)
}

test "a new meal keeps the kitchen, and can be undone" {
  tab = open_with(Meal { dishes: recipes.all[..2], kitchen: Kitchen { burners: 6 } })
  pick(tab, "Start an empty meal")
  expect tab.count(css(".dish")) == 0 and tab.texts(css(".order")) == ["Dinner is served"]
  pick(tab, "Load the sample dinner")
  expect tab.count(css(".dish")) == 6 and tab.is_visible("6 burners")
  for _ in 0..2 { tab.click("Undo") }
  expect tab.count(css(".dish")) == 2
}

test "laying out again takes out every wait" {
  tab = open_tab("/")
  pick(tab, "Lay it all out from dinner again")
  expect start_times(tab, 2) == ["3:55 PM", "4:10 PM", "4:25 PM"] and tab.count(css(".wait")) == 0
}

test "a plan goes to another device by a file" {
  laptop = open_tab("/")
  laptop.press_in(css("#step-2-2"), "right")
  pick(laptop, "Save to a file")
  phone = open_tab("/", browser: "phone")
  phone.add_file("plan.json", "application/json", laptop.downloads()[0].body)
  phone.type("File to open", "plan.json")
  expect start_times(phone, 2) == ["2:30 PM", "2:45 PM", "3:05 PM"]
}

test "a file that isn't a plan, or breaks a plan's rules, changes nothing" {
  out_of_order = json.encode(recipes.sample_meal()).replace("-210", "-200")
  two_turkeys = json.encode(recipes.sample_meal()).replace("Gravy", "Turkey")
  tab = open_tab("/")
  tab.add_file(
    "other.json",
    "application/json",
    each(Text("soup"), `{"name":"other"}`, out_of_order, two_turkeys).bytes,
  )
  tab.type("File to open", "other.json")
  expect tab.has_text(css(".toast"), "That file isn't a dinner plan") and tab.is_disabled("Undo")
}
