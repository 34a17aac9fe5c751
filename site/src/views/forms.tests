import json
import test_tabs { BrowserTab, css, open_tab }
import ../helpers { open_with, save_unheard, stored }
import ../recipes
import ../rules/examples { beans_for_turkey, beef, church, lunch, station }
import ../rules/meal { Meal }

with test_tabs

// `saved_as` is what the page shows once the form has been saved with a 3 in its field.
table Form | subject: Str  | opener: Str    | field: Str         | button: Str      | saved_as: Str {
  dish     | "Gravy"       | "Change Gravy" | "Name of the dish" | "Save dish"      | "Change 3"
  kitchen  | "the kitchen" | "Kitchen"      | "Burners"          | "Save kitchen"   | "3 burners"
  away     | "Church"      | change_church  | "Name"             | "Save away time" | "Change 3, 9:00 AM to 11:00 AM on the day"
}

const change_church = "Change Church, 9:00 AM to 11:00 AM on the day"

fn with_church(meal: Meal) -> Meal { Meal { ..meal, away_times: [church] } }

test "a form that's refused for an old plan stays open, and can be saved again" {
  form = each(Form.all)
  tab = open_with(with_church(recipes.sample_meal()))
  tab.click(form.opener)
  tab.type(form.field, "3")
  save_unheard(tab, with_church(beans_for_turkey()))
  for _ in 0..2 { tab.click(form.button) }
  expect tab.is_visible(form.saved_as) and tab.is_visible("Change Green beans")
}

table Meddling   | form: Form? {
  moves_gravy    | :dish
  renames_gravy  | :dish
  removes_gravy  | :dish
  adds_a_shelf   | :kitchen
  extends_church | :away
  removes_church | :away
  moves_turkey   | none
}

fn meddle(tab: BrowserTab, meddling: Meddling) {
  match meddling {
    :moves_gravy => tab.press_in(css("#step-4-0"), "left")
    :moves_turkey => tab.press_in(css("#step-0-0"), "left")
    :renames_gravy => {
      tab.click("Change Gravy")
      tab.type("Name of the dish", "Sauce")
      tab.click("Save dish")
    }
    :removes_gravy => {
      tab.click("Change Gravy")
      tab.click("Remove dish")
    }
    :extends_church => {
      tab.click(change_church)
      tab.type("I'm back at", "11:30")
      tab.click("Save away time")
    }
    :removes_church => {
      tab.click(change_church)
      tab.click("Remove away time")
    }
    :adds_a_shelf => {
      tab.click("Kitchen")
      tab.type("Oven shelves", "3")
      tab.click("Save kitchen")
    }
  }
}

test "a form asks before it's saved just when another tab has changed the same thing" {
  (form, meddling) = (each(Form.all), each(Meddling.all))
  (first, second) = (open_with(with_church(recipes.sample_meal())), open_tab("/"))
  first.click(form.opener)
  first.type(form.field, "3")
  meddle(second, meddling)
  theirs = second.stored(:local, "meal")
  first.click(form.button)
  if meddling.form == form {
    expect first.is_visible("Another tab has changed {form.subject} since you opened this form.")
    first.click("Keep editing")
    expect first.stored(:local, "meal") == theirs and first.value(form.field) == "3"
    first.click(form.button)
    first.click("Save mine")
  }

  expect second.is_visible(form.saved_as) and not first.is_visible(form.button)
}

// A form that has had its name blanked, and is saved after another tab has removed what it's for.
fn saved_blank_and_removed(opener: Str, form: Form) -> BrowserTab {
  tab = open_with(lunch([beef()], [station]))
  tab.click(opener)
  tab.type(form.field, "")
  tab.store(:local, "meal", json.encode(lunch([], [])))
  tab.click(form.button)
  tab
}

test "a dish's form asks about another tab before it names a mistake" {
  tab = saved_blank_and_removed("Change Beef", :dish)
  expect tab.is_visible("Save yours anyway?") and tab.count(css("dialog .alert")) == 0
  tab.click("Save mine")
  expect tab.texts(css("dialog .alert")) == ["Give the dish a name."]
}

test "an away time's form names a mistake before it asks about another tab" {
  tab = saved_blank_and_removed("Change Station, 12:25 PM to 12:45 PM on the day", :away)
  expect tab.texts(css("dialog .alert")) == ["Give this away time a name."]
  expect not tab.is_visible("Save yours anyway?")
}

test "Escape asks before it throws typing away, and so does Cancel, except in the kitchen's form" {
  (form, is_by_escape) = (each(Form.all), each(true, false))
  tab = open_with(with_church(recipes.sample_meal()))
  tab.click(form.opener)
  tab.type(form.field, "3")
  if is_by_escape { tab.press("escape") } else { tab.click("Cancel") }
  is_asked = is_by_escape or form is not :kitchen
  expect tab.is_visible("Throw away your changes?") == is_asked
  if is_asked { tab.click("Throw away") }
  expect not tab.is_visible(form.button) and stored(tab) == with_church(recipes.sample_meal())
}

test "a form asks before it's left just when something has been typed in it" {
  (form, is_typed_in) = (each(Form.all), each(true, false))
  tab = open_with(with_church(recipes.sample_meal()))
  tab.click(form.opener)
  if is_typed_in { tab.type(form.field, "3") }
  tab.reload()
  expect tab.browser_messages().size == Int(is_typed_in)

  tab.click(form.opener)
  if is_typed_in { tab.type(form.field, "3") }
  tab.press("escape")
  if is_typed_in {
    tab.click("Keep editing")
    tab.click(form.button)
  }

  expect not tab.is_visible(form.button) and tab.is_visible(form.saved_as) == is_typed_in
  tab.reload()
  expect tab.browser_messages().size == Int(is_typed_in)
}
