import test_tabs { BrowserTab, css, open_tab }
import ../helpers { open_with, start_times }
import ../rules/examples { feast }
import ../rules/kitchen { Kitchen }

with test_tabs

fn pick(tab: BrowserTab, item: Str) {
  tab.click("More")
  tab.click(item)
}

test "a new meal keeps the kitchen, and can be undone" {
  tab = open_with(Meal { dishes: recipes.all[..2], kitchen: Kitchen { burners: 6 } })
  pick(tab, "Start an empty meal")
  expect tab.count(css(".dish")) == 0 and tab.texts(css(".order")) == ["Dinner is served"]
  pick(tab, "Load the sample dinner")
  expect tab.count(css(".dish")) == 6 and tab.is_visible("6 burners")
  for _ in 0..2 { tab.click("Undo") }
  expect tab.count(css(".dish")) == 2
}

test "laying out again takes out every wait" {
  tab = open_tab("/")
  pick(tab, "Lay it all out from dinner again")
  expect start_times(tab, 2) == ["3:55 PM", "4:10 PM", "4:25 PM"] and tab.count(css(".wait")) == 0
}

test "a plan goes to another device by a file" {
  laptop = open_tab("/")
  laptop.press_in(css("#step-2-2"), "right")
  pick(laptop, "Save to a file")
  phone = open_tab("/", browser: "phone")
  phone.add_file("plan.json", "application/json", laptop.downloads()[0].body)
  phone.type("File to open", "plan.json")
  expect start_times(phone, 2) == ["2:30 PM", "2:45 PM", "3:05 PM"]
}

test "a file that isn't a plan, or breaks a plan's rules, changes nothing" {
  out_of_order = json.encode(recipes.sample_meal()).replace("-210", "-200")
  two_turkeys = json.encode(recipes.sample_meal()).replace("Gravy", "Turkey")
  tab = open_tab("/")
  tab.add_file(
    "other.json",
    "application/json",
    each(Text("soup"), `{"name":"other"}`, out_of_order, two_turkeys).bytes,
  )
  tab.type("File to open", "other.json")
  expect tab.has_text(css(".toast"), "That file isn't a dinner plan") and tab.is_disabled("Undo")
}

table Replacer | dishes_after: Int {
  empty        | 0
  sample       | 6
  file         | 2
}

fn replace_by(tab: BrowserTab, replacer: Replacer) {
  match replacer {
    :empty => pick(tab, "Start an empty meal")
    :sample => pick(tab, "Load the sample dinner")
    :file => {
      lunch = Meal { title: "Lunch", dishes: recipes.all[6..8] }
      tab.add_file("lunch.json", "application/json", json.encode(lunch).bytes)
      tab.type("File to open", "lunch.json")
    }
  }
}

fn question(tab: BrowserTab) -> List<Text> { tab.texts(css("dialog h2, dialog p")) }

test "the feast is kept unless the cook agrees to lose it, and then one Undo brings it back" {
  replacer = each(Replacer.all)
  tab = open_with(feast())
  replace_by(tab, replacer)
  expect question(tab)
    == ["Replace “Thanksgiving”?", "Its 8 dishes would go. Save to a file keeps a copy."]
  each(tab.click("Keep it"), tab.press("escape"))
  expect question(tab).is_empty() and tab.is_disabled("Undo")
  tab.reload()
  expect tab.stored(:local, "meal") == json.encode(feast())

  replace_by(tab, replacer)
  tab.click("Replace it")
  expect tab.count(css(".dish")) == replacer.dishes_after
  tab.click("Undo")
  expect tab.stored(:local, "meal") == json.encode(feast())
}

test "the sample is asked about once it's touched, and a yes doesn't cover another tab's dish" {
  first = open_tab("/")
  for replacer in [Replacer.empty, :sample] {
    replace_by(first, replacer)
    expect first.count(css(".dish")) == replacer.dishes_after
  }

  first.press_in(css("#step-2-2"), "right")
  replace_by(first, :empty)
  expect question(first).first() == "Replace “Holiday dinner”?"
  second = open_tab("/")
  second.click("Add a dish")
  second.click("Add Green beans")
  first.click("Replace it")
  expect first.count(css(".dish")) == 7 and first.is_visible("Change Green beans")
  expect first.has_text(css(".toast"), "Another tab had changed the plan.")
}
