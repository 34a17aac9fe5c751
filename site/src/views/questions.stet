// What the page asks before it loses any of the cook's work.
import router
import widgets/dialog
import ../rules/meal { Meal }

// A form asks only if it was `opened` on something that's no longer `among` the plan's as it was.
pub fn may_save<T: Equal>(opened: T?, among: [T], name: Str) -> Bool {
  original = opened else return true
  if among.has(original) { return true }
  await dialog.confirm(
    "Save yours anyway?",
    detail: "Another tab has changed {name} since you opened this form.",
    accept: "Save mine",
    decline: "Keep editing",
    is_destructive: true,
  )
}

pub fn may_throw_away() -> Bool {
  await dialog.confirm(
    "Throw away your changes?",
    accept: "Throw away",
    decline: "Keep editing",
    is_destructive: true,
  )
}

pub fn may_replace(meal: Meal) -> Bool {
  var work = List<Text>()
  if not meal.dishes.is_empty() { work.push(meal.dishes.size.with_noun("dish", "dishes")) }
  if not meal.away_times.is_empty() {
    work.push(meal.away_times.size.with_noun("away time", "away times"))
  }

  await dialog.confirm(
    if meal.title.is_blank() { "Replace this meal?" } else { "Replace “{meal.title}”?" },
    detail: "Its {work.join(" and ")} would go. Save to a file keeps a copy.",
    accept: "Replace it",
    decline: "Keep it",
    is_destructive: true,
  )
}

// While this is drawn, the browser asks before the tab is reloaded or closed.
pub view AskBeforeLeaving() {
  task ask { await router.ask_before_leaving("Throw away your changes?") }
}
