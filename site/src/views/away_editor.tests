import json
import test_tabs { BrowserTab, css, open_tab, role }
import ../helpers { away_names, open_as_file, open_with, pick, stored, verdict }
import ../recipes
import ../rules/away { DaysBefore }
import ../rules/examples { asleep, at, big_pork, church, lunch, pork }
import ../rules/meal { Meal, MinuteOfDay, minutes_in_day }

with test_tabs

fn fill_in(tab: BrowserTab, name: Str, leaves_at: Str, returns_at: Str) {
  tab.click("Add an away time")
  tab.type("Name", name)
  tab.type("I leave at", leaves_at)
  tab.type("I'm back at", returns_at)
}

test "adding Church to the sample moves nothing, can be undone, and is kept with the meal" {
  tab = open_tab("/")
  fill_in(tab, " Church ", "09:00", "11:00")
  expect not tab.is_checked("The oven may stay on")
  tab.click("The oven may stay on")
  tab.click("Save away time")
  expect stored(tab) == Meal { ..recipes.sample_meal(), away_times: [church] }
  tab.click("Undo")
  expect away_names(tab).is_empty()
  tab.click("Redo")
  tab.reload()
  expect away_names(tab) == ["Church"]

  pick(tab, "Save to a file")
  phone = open_tab("/", browser: "phone")
  open_as_file(phone, tab.downloads()[0].body)
  expect stored(phone) == stored(tab)
}

test "a blank name, a missing time or two equal times is refused with a sentence" {
  (name, returns_at, sentence) = each(
    ("", "11:00", "Give this away time a name."),
    ("  ", "11:00", "Give this away time a name."),
    ("\u{a0}", "11:00", "Give this away time a name."),
    ("Church", "", "Say when you leave, and when you're back."),
    ("Church", "09:00", "You can't leave and be back at the same time."),
  )

  tab = open_tab("/")
  fill_in(tab, name, "09:00", returns_at)
  tab.click("Save away time")
  expect tab.texts(css("dialog .alert")) == [sentence] and away_names(tab).is_empty()
}

const too_late = "On the day, you'd leave when dinner has been served. Did you mean “the day before” or “every day”?"

test "an away time that leaves at dinner or later is refused, and what was typed is kept" {
  (leaves_at, is_saved) = each(("23:00", false), ("13:00", false), ("12:59", true))
  tab = open_with(lunch([big_pork(at(6, 0))], []))
  fill_in(tab, "Asleep", leaves_at, "07:30")
  tab.click("Save away time")
  expect stored(tab).away_times.size == Int(is_saved)
  if is_saved { return }
  expect tab.texts(css("dialog .alert")) == [too_late]
  expect ["Name", "I leave at", "I'm back at"].map(field => tab.value(field))
    == ["Asleep", leaves_at, "07:30"]
}

type Offset = Int where -720 <= it <= 720

fn typed(minute: MinuteOfDay) -> Text { "{(minute / 60).zero_pad(2)}:{(minute % 60).zero_pad(2)}" }

// One that takes her from none of the time before dinner can only be a mistake.
test "the form saves an away time just if the cook would be gone before dinner" (
  served_at: MinuteOfDay,
  from_dinner: Offset,
  returns_at: MinuteOfDay,
  day: DaysBefore?,
) {
  leaves_at = (served_at + from_dinner).floor_mod(minutes_in_day)
  if leaves_at == returns_at { return }
  wanted = Meal {
    served_at,
    dishes: [],
    away_times: [Away { name: "Out", leaves_at, returns_at, day }],
  }

  tab = open_with(Meal { served_at, dishes: [] })
  fill_in(tab, "Out", typed(leaves_at), typed(returns_at))
  tab.type("Day of leaving", day.map(words.day) else "every day")
  tab.click("Save away time")
  is_gone_before = wanted.absences().any(absence => absence.from < 0)
  expect stored(tab).away_times == wanted.away_times[..Int(is_gone_before)]
  expect tab.count(css("dialog .alert")) == Int(not is_gone_before)
}

test "a night's sleep that's refused can be put on the day before or every day, and clashes" {
  tab = open_with(lunch([big_pork(at(6, 0))], []))
  fill_in(tab, "Asleep", "23:00", "07:30")
  tab.click("Save away time")
  tab.type("Day of leaving", each("the day before", "every day"))
  tab.click("Save away time")
  expect tab.texts(css(".clash strong, .culprit")) == ["You're away: Asleep", "Pork: Roast"]
}

test "an away time that dinner is moved ahead of stays, in a file too, and can be removed" {
  tab = open_with(lunch([big_pork(at(6, 0))], []))
  fill_in(tab, "Shop", "12:30", "12:45")
  tab.click("Save away time")
  tab.type("on the table at", "12:00")
  tab.press("enter")
  tab.reload()
  expect stored(tab).served_at == 12 * 60 and away_names(tab) == ["Shop"]

  phone = open_tab("/", browser: "phone")
  open_as_file(phone, json.encode(stored(tab)))
  expect away_names(phone) == ["Shop"]

  tab.click("Change Shop, 12:30 PM to 12:45 PM on the day")
  tab.click("Save away time")
  expect tab.texts(css("dialog .alert")) == [too_late] and away_names(tab) == ["Shop"]
  tab.click("Remove away time")
  expect stored(tab).away_times.is_empty()
}

test "an away time can be changed and removed, and the clashes follow" {
  tab = open_with(lunch([pork(at(8, 30))], [church, asleep]))
  tab.click("Change Church, 9:00 AM to 11:00 AM on the day")
  tab.click("The oven may stay on")
  tab.type("Day of leaving", "every day")
  tab.click("Save away time")
  expect stored(tab).away_times == [Away { ..church, day: none, oven_may_stay_on: false }, asleep]
  expect verdict(tab)[0] == "1 clash"
  tab.click("Change Church, 9:00 AM to 11:00 AM every day")
  tab.click("Remove away time")
  expect away_names(tab) == ["Asleep"] and verdict(tab)[0] == "No clashes"
}

test "a form that's open in two tabs never takes a namesake for its own away time" {
  evening = Away { ..church, leaves_at: 18 * 60, returns_at: 19 * 60 }
  (theirs, mine) = (Away { ..church, day: 1 }, Away { ..church, returns_at: 12 * 60 })
  tab = open_with(lunch([], [evening, church]))
  tab.click("Change Church, 9:00 AM to 11:00 AM on the day")
  tab.type("I'm back at", "12:00")
  tab.store(:local, "meal", json.encode(lunch([], [evening, theirs][..each(1, 2)])))
  if each(true, false) {
    tab.click("Save away time")
    tab.click("Save mine")
    expect stored(tab).away_times == [evening, mine]
  } else {
    tab.click("Remove away time")
    expect stored(tab).away_times == [evening]
  }
}

test "the form fits a phone" {
  tab = open_with(lunch([], [church]))
  tab.resize(360, 740)
  tab.click("Change Church, 9:00 AM to 11:00 AM on the day")
  expect not tab.overflows_horizontally(css(".away-editor"))
}
