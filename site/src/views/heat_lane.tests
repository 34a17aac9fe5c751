import test_tabs { css }
import ../helpers { open_with }
import ../rules/examples { at, beef, buns, ham, lunch, single, station, with_plates }
import ../rules/meal { Meal }
import ../rules/shorthand { oven_at }

with test_tabs

test "the heat lane climbs to a heat that's reached just as the dish comes out" {
  tab = open_with(Meal { dishes: [ham(glazing: 12)] })
  expect tab.attribute(css(".heat .track polyline"), "points") == "-87,18 -72,8 -12,8 0,4 0,4 0,18"
}

test "the heat lane falls for the plates at the kitchen's rate, as far as it gets by dinner" {
  (dish, points, holds) = each(
    (beef(), "-145,18 -130,8 -40,8 -15,13 0,13 0,18", 2),
    (buns(at(12, 10)), "-65,18 -50,7 -30,7 0,13 0,13 0,18", 2),
    (buns(at(12, 28)), "-47,18 -32,7 -12,7 0,9.40 0,18", 1),
  )

  tab = open_with(with_plates(lunch([dish], [])))
  expect tab.attribute(css(".heat .track polyline"), "points") == points
  expect tab.count(css(".hold")) == holds and tab.count(css(".hold.plates")) == holds - 1
}

test "the heat lane ends with the last dish, if the plates give way to an away time" {
  tab = open_with(with_plates(lunch([beef()], [station])))
  expect tab.attribute(css(".heat .track polyline"), "points") == "-145,18 -130,8 -40,8 -40,18"
  expect tab.texts(css(".hold")) == ["325°F"]
}

// The oven can't fall from 500°F to 325°F before the last dish is out.
test "a heat that a clash keeps the oven from is drawn only as the start of the plates' fall" {
  bakes = [(-60, -50, 200), (-49, -48, 500), (-47, -40, 325)]
  meal = lunch(bakes.map(((start, end, heat)) => single(start, end, oven_at(heat, heat))), [])
  (shown, ending) = each((meal, "-40,18"), (with_plates(meal), "-40,8 -40,8 -15,13 0,13 0,18"))
  expect open_with(shown).attribute(css(".heat .track polyline"), "points")
    == "-100,18 -85,13 -85,13 -49,1 -49,1 {ending}"
}
