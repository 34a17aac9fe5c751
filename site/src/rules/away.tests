import ./examples { asleep, at, church, lunch }
import ./meal { Meal }

fn hours(meal: Meal) -> List<(Int, Int)> { meal.absences().map(it => (it.from, it.to)) }

test "an away time stays at its clock times when dinner moves" {
  meal = lunch([], [church])
  expect hours(meal) == [(-240, -120)]
  expect hours(Meal { ..meal, served_at: 10 * 60 }) == [(-60, 60)]
}

test "a return that's earlier than the leaving is on the next day" {
  expect hours(lunch([], [Away { ..asleep, day: 3 }]))
    == [(at(23, 0, days_before: 3), at(7, 30, days_before: 2))]
}

test "a daily away time comes once a day, from before the week begins" {
  nights = hours(lunch([], [asleep]))
  days = each(0..=8)
  expect nights.count(it => it == (at(23, 0, days_before: days), at(7, 30, days_before: days - 1)))
    == 1
}

test "away times are saved with the meal, and an older meal has none" {
  meal = lunch([], [church, asleep])
  expect json.decode<Meal>(json.encode(meal)) == meal
  expect json.decode<Meal>(`{"title":"Lunch","served_at":780,"dishes":[]}`).away_times.is_empty()
}

test "a saved away time that breaks the rules isn't read" {
  (good, bad) = each(("Church", " "), ("660", "540"), ("660", "1440"), (`"day":0`, `"day":8`))
  expect json.try_decode<Meal>(json.encode(lunch([], [church])).replace(good, bad)) is none
}
