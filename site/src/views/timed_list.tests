import test_tabs { BrowserTab, css, open_tab }
import ../helpers { open_with, orders, verdict }
import ../recipes
import ../rules/away { Away }
import ../rules/dish { Dish }
import ../rules/examples {
  asleep, at, baked, beef, bread, buns, chore, church, lunch, pork, single, station, with_plates,
}
import ../rules/heat { Scale }
import ../rules/shorthand { oven_at }

with test_tabs

test "the list merges the dishes and the oven's dial" {
  var meal = Meal { title: "Sunday lunch", served_at: 13 * 60, dishes: recipes.all[..2] }
  meal.dishes[0].move_step(1, -205)
  tab = open_with(meal)
  expect tab.texts(css(".timed-list h2, .summary"))
    == ["Sunday lunch, step by step", "7 steps from 9:20 AM, with 50 min of hands-on work."]
  expect tab.texts(css(".line time, .line .what")).chunks(2).map(pair => pair.join(" ")) == [
    "9:20 AM Preheat the oven to 350°F",
    "9:20 AM Turkey: Season 15 min · your hands",
    "9:35 AM Turkey: Roast 2 h 30 min · one shelf at 325–350°F",
    "11:40 AM Roast potatoes: Peel 20 min · your hands",
    "12:00 PM Roast potatoes: Parboil 15 min · a burner",
    "12:05 PM Turkey out of the oven",
    "12:05 PM Turkey: Rest 30 min",
    "12:09 PM Turn the oven up to 400°F",
    "12:15 PM Roast potatoes off the heat",
    "12:15 PM Roast potatoes: Roast 45 min · one shelf at 400–450°F",
    "12:45 PM Turkey: Carve 15 min · your hands",
    "1:00 PM Roast potatoes out of the oven",
    "1:00 PM Switch the oven off",
    "1:00 PM Dinner is served",
  ]
  expect tab.count(css(".warning-line, .flag")) == 0
}

test "a plan that crosses midnight has a heading for each day" {
  dishes = [single(-1600, -1560, oven_at(400, 400)), single(-1540, -1520, oven_at(325, 325))]
  tab = open_with(Meal { served_at: 120, dishes })
  expect tab.texts(css(".day, .order")) == [
    "2 days before",
    "Preheat the oven to 400°F",
    "Dish: Cook",
    "the day before",
    "Dish out of the oven",
    "Turn the oven down to 325°F",
    "Dish: Cook",
    "Dish out of the oven",
    "Switch the oven off",
    "on the day",
    "Dinner is served",
  ]
}

test "the printout has every step once, at the time on the timeline, and owns up to its problems" {
  tab = open_tab("/")
  tab.press_in(css("#step-3-0"), "shift+left")
  on_timeline =
    recipes.sample_meal().step_ids().map(id => tab.name_of(css("#step-{id.dish}-{id.step}")))
  tab.set_printing(true)
  printed =
    tab.texts(css(".begin time, .begin .order")).chunks(2).map(pair => "{pair[1]}, {pair[0]}")
  expect printed.size == 17 and printed.sorted() == on_timeline.sorted()
  expect tab.is_visible("This plan still has 3 clashes, so it can't be cooked as it's written.")
  expect tab.texts(css(".flag.clashing")).size == 6
  expect tab.texts(css(".flag.chilly")) == ["Waits 55 min too long"]
  expect not tab.is_visible(css(".timeline"))
}

test "the list and its printout say when the cook leaves" {
  tab = open_with(lunch([pork(at(8, 30))], [church, asleep]))
  tab.set_printing(each(false, true))
  expect orders(tab) == [
    "8:15 AM Preheat the oven to 350°F",
    "8:30 AM Pork: Roast",
    "9:00 AM Away: Church, until 11:00 AM",
    "12:00 PM Pork out of the oven",
    "12:00 PM Switch the oven off",
    "1:00 PM Dinner is served",
  ]
  expect tab.count(css(".warning-line, .flag")) == 0
}

test "the cook leaves after that minute's other lines" {
  tab = open_with(lunch([bread(at(22, 45, days_before: 1))], [asleep]))
  expect orders(tab) == [
    "10:45 PM Bread: Mix",
    "11:00 PM Bread: Prove",
    "11:00 PM Away: Asleep, until 7:30 AM",
    "1:00 PM Dinner is served",
  ]
}

fn oven_orders(tab: BrowserTab) -> List<Text> {
  orders(tab).filter(it => it.contains(" the oven "))
}

const off = "Switch the oven off"

test "the oven stays on, empty, unless it has time to go right down and be preheated again" {
  (cooling, buns_at, preheated_at) = each<(Int, Int, Text?)>(
    (5, at(10, 59), none),
    (5, at(11, 0), "10:45 AM"),
    (10, at(11, 59), none),
    (10, at(12, 0), "11:45 AM"),
  )

  var meal = lunch([baked(at(9, 0), "Pie", "Bake", 45, 350), buns(buns_at)], [])
  meal.kitchen.cooling = cooling
  lines = oven_orders(open_with(meal))
  expect lines[1..lines.size - 1] == match preheated_at {
    some(time) => ["9:45 AM {off}", "{time} Preheat the oven to 350°F"]
    none => []
  }
}

test "the dial is turned as late and as little as it can be, even if that takes two turns" {
  dishes = [
    single(at(10, 0), at(11, 0), oven_at(325, 325)),
    single(at(11, 30), 0, oven_at(350, 450)),
    single(at(12, 30), 0, oven_at(425, 450)),
  ]

  expect oven_orders(open_with(lunch(dishes, []))) == [
    "9:45 AM Preheat the oven to 325°F",
    "11:27 AM Turn the oven up to 350°F",
    "12:21 PM Turn the oven up to 425°F",
    "1:00 PM {off}",
  ]
}

test "the list and its printout keep the oven on for the plates, if that's ticked" {
  tab = open_with(with_plates(lunch([beef()], [])))
  expect verdict(tab)[0] == "No clashes" and tab.count(css(".dish")) == 1
  tab.set_printing(each(false, true))
  expect orders(tab) == [
    "10:35 AM Preheat the oven to 325°F",
    "10:50 AM Beef: Roast",
    "12:20 PM Beef out of the oven",
    "12:20 PM Set the oven to 200°F to warm the plates",
    "12:20 PM Beef: Rest",
    "12:50 PM Beef: Carve",
    "1:00 PM Switch the oven off",
    "1:00 PM Dinner is served",
  ]
  expect orders(open_with(lunch([beef()], []))).filter(it => it.contains(" the oven "))
    == ["10:35 AM Preheat the oven to 325°F", "12:20 PM Switch the oven off"]
}

// The lines for the dial, in a plan that has no clash and warms the plates.
fn dial_lines(dishes: List<Dish>, scale: Scale = :fahrenheit) -> List<Text> {
  var meal = with_plates(lunch(dishes, []))
  meal.kitchen.scale = scale
  tab = open_with(meal)
  expect verdict(tab)[0] == "No clashes"
  oven_orders(tab)
}

const plates_in = "Set the oven to 200°F to warm the plates"

test "the plates are warmed from two hours before dinner, until a minute before" {
  expect dial_lines([buns(at(10, 39))])[1..] == ["10:59 AM {off}"]
  expect dial_lines([buns(at(10, 40))])[1..] == ["11:00 AM {plates_in}", "1:00 PM {off}"]
  expect dial_lines([buns(at(12, 39))])[1..] == ["12:59 PM {plates_in}", "1:00 PM {off}"]
  expect dial_lines([buns(at(12, 40))])[1..] == ["1:00 PM {off}"]
}

test "the oven still goes off through a long gap, and isn't lit just for the plates" {
  expect dial_lines([baked(at(8, 0), "Tart", "Bake", 45, 350), buns(at(12, 10))]) == [
    "7:45 AM Preheat the oven to 350°F",
    "8:45 AM {off}",
    "11:55 AM Preheat the oven to 350°F",
    "12:30 PM {plates_in}",
    "1:00 PM {off}",
  ]
  expect dial_lines([buns(at(10, 40)), buns(at(12, 40))])[1..]
    == ["11:00 AM {off}", "12:25 PM Preheat the oven to 350°F", "1:00 PM {off}"]
  expect dial_lines([chore(-30, 0)]).is_empty()
}

test "the plates' line is the same if the oven is at their heat already, and follows the scale" {
  meringue = baked(at(11, 0), "Meringue", "Dry", 60, 200)
  expect dial_lines([meringue])[1] == "12:00 PM {plates_in}"
  expect dial_lines([meringue], scale: :celsius)[1]
    == "12:00 PM Set the oven to 90°C to warm the plates"
}

test "the plates give way to an away time, and the list and its printout say so" {
  tab = open_with(lunch([beef()], [station]))
  expect tab.count(css(".cold-plates")) == 0
  for target in ["Kitchen", "Warm the plates in the oven", "Save kitchen"] { tab.click(target) }
  expect verdict(tab) == ["No clashes", "Nothing goes cold"]
  tab.set_printing(each(false, true))
  expect oven_orders(tab)[1..] == ["12:20 PM {off}"]
  expect tab.texts(css(".cold-plates, .warning-line, .flag"))
    == ["The plates aren't warmed, because you're away from 12:25 PM until 12:45 PM: Station."]
}

test "the plates are warmed while the cook is away, if the oven may stay on" {
  tab = open_with(with_plates(lunch([beef()], [Away { ..station, oven_may_stay_on: true }])))
  expect verdict(tab) == ["No clashes", "Nothing goes cold"] and tab.count(css(".cold-plates")) == 0
  expect oven_orders(tab)[1..] == ["12:20 PM {plates_in}", "1:00 PM {off}"]
}

test "the plates are skipped just if the oven can't be left on, or be switched off at dinner" {
  (from, to, oven_may_stay_on, are_warmed) = each(
    (at(12, 30), at(13, 20), true, false),
    (at(12, 59), at(13, 1), true, false),
    (at(12, 30), at(13, 0), true, true),
    (at(11, 30), at(11, 31), false, false),
    (at(12, 59), at(13, 0), false, false),
    (at(10, 0), at(10, 55), false, true),
    (at(13, 0), at(13, 30), false, true),
  )

  away = Away { ..station, leaves_at: 13 * 60 + from, returns_at: 13 * 60 + to, oven_may_stay_on }
  tab = open_with(with_plates(lunch([buns(at(11, 10))], [asleep, away])))
  expect verdict(tab) == ["No clashes", "Nothing goes cold"]
  expect tab.count(css(".cold-plates"), showing: "Station") == Int(not are_warmed)
  expect oven_orders(tab)[1..]
    == if are_warmed { ["11:30 AM {plates_in}", "1:00 PM {off}"] } else { ["11:30 AM {off}"] }
}

test "of two away times in the plates' way, the list names the one that was added first" {
  shop = Away { name: "Shop", leaves_at: 12 * 60 + 30, returns_at: 12 * 60 + 40, day: none }
  (away_times, excuse) = each(
    ([shop, station], "from 12:30 PM until 12:40 PM: Shop"),
    ([station, shop], "from 12:25 PM until 12:45 PM: Station"),
  )

  tab = open_with(with_plates(lunch([beef()], away_times)))
  expect verdict(tab) == ["No clashes", "Nothing goes cold"]
  expect oven_orders(tab)[1..] == ["12:20 PM {off}"]
  expect tab.texts(css(".cold-plates"))
    == ["The plates aren't warmed, because you're away {excuse}."]
}

test "no away time is blamed for plates that wouldn't be warmed anyway" {
  tab = open_with(with_plates(lunch([buns(at(10, 0))], [station])))
  expect verdict(tab) == ["No clashes", "Nothing goes cold"] and tab.count(css(".cold-plates")) == 0
  expect oven_orders(tab)[1..] == ["10:20 AM {off}"]
}
