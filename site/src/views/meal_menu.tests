import test_tabs { BrowserTab, css, open_tab, role }
import ../helpers { away_names, open_as_file, open_with, pick, start_times, stored }
import ../rules/examples { at, church, feast, lunch, pork }
import ../rules/kitchen { Kitchen }

with test_tabs

test "a new meal keeps the kitchen, and can be undone" {
  tab = open_with(Meal { dishes: recipes.all[..2], kitchen: Kitchen { burners: 6 } })
  pick(tab, "Start an empty meal")
  tab.click("Replace it")
  expect tab.count(css(".dish")) == 0 and tab.texts(css(".order")) == ["Dinner is served"]
  pick(tab, "Load the sample dinner")
  expect tab.count(css(".dish")) == 6 and tab.is_visible("6 burners")
  for _ in 0..2 { tab.click("Undo") }
  expect tab.count(css(".dish")) == 2
}

test "laying out again takes out every wait" {
  tab = open_tab("/")
  pick(tab, "Lay it all out from dinner again")
  expect start_times(tab, 2) == ["3:55 PM", "4:10 PM", "4:25 PM"] and tab.count(css(".wait")) == 0
}

test "a plan goes to another device by a file" {
  laptop = open_tab("/")
  laptop.press_in(css("#step-2-2"), "right")
  pick(laptop, "Save to a file")
  phone = open_tab("/", browser: "phone")
  open_as_file(phone, laptop.downloads()[0].body)
  expect start_times(phone, 2) == ["2:30 PM", "2:45 PM", "3:05 PM"]
}

test "a file that isn't a plan, or breaks a plan's rules, changes nothing" {
  out_of_order = json.encode(recipes.sample_meal()).replace("-210", "-200")
  two_turkeys = json.encode(recipes.sample_meal()).replace("Gravy", "Turkey")
  tab = open_with(each(recipes.sample_meal(), feast()))
  open_as_file(tab, each(Text("soup"), `{"name":"other"}`, out_of_order, two_turkeys))
  expect tab.has_text(css(".toast"), "That file isn't a dinner plan") and tab.is_disabled("Undo")
  expect question(tab).is_empty()
}

test "a file from before there were away times opens with none" {
  tab = open_with(lunch([pork(at(8, 30))], [church]))
  older = `{"title":"Old","served_at":780,"dishes":[{"name":"Salad","emoji":"","steps":[{"name":"Chop","minutes":30}],"starts":[-200]}]}`
  open_as_file(tab, older)
  tab.click("Replace it")
  expect start_times(tab, 0) == ["9:40 AM"] and away_names(tab).is_empty()
}

table Replacer | dishes_after: Int {
  empty        | 0
  sample       | 6
  file         | 2
}

fn replace_by(tab: BrowserTab, replacer: Replacer) {
  match replacer {
    :empty => pick(tab, "Start an empty meal")
    :sample => pick(tab, "Load the sample dinner")
    :file => open_as_file(tab, json.encode(Meal { title: "Lunch", dishes: recipes.all[6..8] }))
  }
}

fn question(tab: BrowserTab) -> List<Text> { tab.texts(css("dialog h2, dialog p")) }

test "the feast is kept unless the cook agrees to lose it, and then one Undo brings it back" {
  replacer = each(Replacer.all)
  tab = open_with(feast())
  replace_by(tab, replacer)
  expect question(tab)
    == ["Replace “Thanksgiving”?", "Its 8 dishes would go. Save to a file keeps a copy."]
  each(tab.click("Keep it"), tab.press("escape"))
  expect question(tab).is_empty() and tab.is_disabled("Undo")
  tab.reload()
  expect tab.stored(:local, "meal") == json.encode(feast())

  replace_by(tab, replacer)
  tab.click("Replace it")
  expect tab.count(css(".dish")) == replacer.dishes_after
  tab.click("Undo")
  expect tab.stored(:local, "meal") == json.encode(feast())
}

test "a meal with no name and one dish is asked about too" {
  tab = open_with(Meal { title: "", dishes: recipes.all[..1] })
  replace_by(tab, :sample)
  expect question(tab)
    == ["Replace this meal?", "Its 1 dish would go. Save to a file keeps a copy."]
}

test "the question counts the away times, which go with the meal" {
  tab = open_with(Meal { ..recipes.sample_meal(), away_times: [church] })
  replace_by(tab, each(:empty, :sample))
  expect question(tab)[1..]
    == ["Its 6 dishes and 1 away time would go. Save to a file keeps a copy."]
  tab.click("Replace it")
  expect away_names(tab).is_empty()
}

test "a meal that has only an away time is asked about before it's replaced" {
  tab = open_with(Meal { served_at: 17 * 60, dishes: [], away_times: [church] })
  replace_by(tab, :sample)
  expect question(tab)[1..] == ["Its 1 away time would go. Save to a file keeps a copy."]
  tab.click("Keep it")
  expect away_names(tab) == ["Church"] and stored(tab).dishes.is_empty()
}

test "the question fits a phone, however long the meal's name" {
  tab = open_with(Meal { ..feast(), title: "W".repeat(60) })
  tab.resize(360, 740)
  replace_by(tab, :empty)
  expect not tab.overflows_horizontally(css("dialog"))
}

test "the sample is asked about once it's touched, and a yes doesn't cover another tab's dish" {
  first = open_tab("/")
  for replacer in [Replacer.empty, :sample] {
    replace_by(first, replacer)
    expect first.count(css(".dish")) == replacer.dishes_after
  }

  first.press_in(css("#step-2-2"), "right")
  replace_by(first, :empty)
  expect question(first).first() == "Replace “Holiday dinner”?"
  second = open_tab("/")
  second.click("Add a dish")
  second.click("Add Green beans")
  first.click("Replace it")
  expect first.count(css(".dish")) == 7 and first.is_visible("Change Green beans")
  expect first.has_text(css(".toast"), "Another tab had changed the plan.")
}

// What may have been done to the sample, and whether that makes it a meal of the cook's own.
table Touch    | makes_it_own: Bool {
  nothing      | false
  new_kitchen  | false
  emptied      | false
  renamed      | true
  new_time     | true
  step_moved   | true
  dish_added   | true
  dish_removed | true
  away_added   | true
  only_away    | true
}

fn touched(take meal: Meal, touch: Touch) -> Meal {
  match touch {
    :nothing => {}
    :new_kitchen => meal.kitchen = Kitchen { shelves: 3, scale: :celsius }
    :emptied => meal.dishes.clear()
    :renamed => meal.title = "Boxing Day"
    :new_time => meal.served_at = 12 * 60
    :step_moved => meal.dishes[0].move_step(0, meal.dishes[0].starts[0] - 1)
    :dish_added => meal.put_dish(recipes.all[7])
    :dish_removed => meal.remove_dish("Gravy")
    :away_added => meal.away_times.push(church)
    :only_away => meal = Meal { ..meal, dishes: [], away_times: [church] }
  }

  meal
}

test "nothing in the menu loses a meal of the cook's own without an answer" {
  set_time_limit(120s)
  meal = touched(recipes.sample_meal(), each(Touch.all.filter(it => it.makes_it_own)))
  tab = open_with(meal)
  tab.click("More")
  items = tab.texts(role(:menuitem))
  tab.press("escape")
  expect items.has("Start an empty meal")
  for item in items {
    pick(tab, item)
    tab.reload()
    kept = stored(tab)
    expect (item, kept.title, kept.served_at, kept.away_times, kept.dishes.map(dish => dish.name))
      == (item, meal.title, meal.served_at, meal.away_times, meal.dishes.map(dish => dish.name))
  }
}

test "each way of replacing the meal asks just when it's the cook's own" {
  (touch, replacer) = (each(Touch.all), each(Replacer.all))
  tab = open_with(touched(recipes.sample_meal(), touch))
  replace_by(tab, replacer)
  expect tab.is_visible("Replace it") == touch.makes_it_own
  if touch.makes_it_own { tab.click("Replace it") }
  expect tab.count(css(".dish")) == replacer.dishes_after
}

test "a yes replaces nothing if another tab has changed the plan in any way, heard or not" {
  (touch, replacer) = (each(Touch.all[1..]), each(Replacer.all))
  tab = open_with(feast())
  replace_by(tab, replacer)
  theirs = json.encode(touched(feast(), touch))
  tab.store(:local, "meal", theirs, is_heard: each(true, false))
  tab.click("Replace it")
  expect tab.stored(:local, "meal") == theirs and tab.has_text(css(".toast"), "Another tab")
}
