import test_tabs { BrowserTab, css, open_blank_tab, open_tab, wait }
import ../helpers { drawn_times, open_with, start_times }
import ../rules/examples { feast, single }
import ../rules/meal { Meal }

with test_tabs

test "steps, waits and clashes are drawn at their times" {
  tab = open_tab("/")
  expect drawn_times(tab, ".color-2 .step") == [(-150, -135), (-135, -120), (-120, -85)]
  expect drawn_times(tab, ".color-2 .wait") == [(-85, -55), (-55, 0)]
  expect tab.texts(css(".wait.cold")) == ["55 min too long"]
  expect drawn_times(tab, ".clash-band") == [(-120, -105), (-45, -39), (-15, 0)]
  expect tab.texts(css(".step.clashing .step-name"))
    == ["Roast", "Carve", "Roast", "Bake", "Whisk", "Bake"]
  expect tab.texts(css(".tick"))[1] == "2:00 PM" and drawn_times(tab, ".gridline")[1].0 == -180
}

test "the kitchen's lanes add the dishes up" {
  tab = open_tab("/")
  expect drawn_times(tab, ".usage-hands .crowded") == [(-15, 0)]
  expect drawn_times(tab, ".usage-shelves .crowded") == [(-120, -105)]
  expect drawn_times(tab, ".usage-burners .stretch")
    == [(-150, -135), (-75, -60), (-60, -45), (-45, -15), (-15, 0)]
  expect tab.count(css(".usage-burners .crowded")) == 0
  expect tab.texts(css(".hold")) == ["350°F", "400°F"]
  expect tab.attribute(css(".heat .track polyline"), "points")
    == "-210,18 -195,7 -51,7 -45,5 0,5 0,18"
}

test "one pan fills a quarter of a lane of four burners" {
  tab = open_tab("/")
  lane = tab.bounding_boxes(css(".usage-burners .stretch"))[0]
  pan = tab.bounding_box(css(".usage-burners .color-2"))
  expect (4.0 * pan.height - lane.height).abs() < 1.0
}

test "zooming in doubles the scale, and keeps dinner in view" {
  tab = open_tab("/")
  before = tab.bounding_box(css("#step-0-3"))
  expect tab.is_disabled("Zoom out")
  tab.click("Zoom in")
  after = tab.bounding_box(css("#step-0-3"))
  expect (after.width - 2.0 * before.width).abs() < 1.0
  expect (after.x + after.width - before.x - before.width).abs() < 1.0
  tab.click("Zoom out")
  expect tab.bounding_box(css("#step-0-3")) == before
}

test "times before midnight say which day they're on" {
  tab = open_tab("/")
  tab.type("on the table at", "03:00")
  tab.press("enter")
  expect tab.texts(css(".tick"))[..2] == ["11:30 PM the day before", "12:00 AM"]
}

// How many of the labels above the timeline come within a few pixels of the one before.
fn crowded_labels(tab: BrowserTab) -> Int {
  boxes = tab.bounding_boxes(css(".tick, .dinner-flag"))
  var crowded = 0
  for i in 1..boxes.size {
    if boxes[i].x < boxes[i - 1].x + boxes[i - 1].width + 2.0 { crowded += 1 }
  }

  crowded
}

test "the times stay apart when a phone is turned upright" {
  tab = open_blank_tab()
  tab.resize(844, 390)
  tab.visit("/")
  tab.resize(390, 844)
  expect crowded_labels(tab) == 0 and tab.count(css(".tick")) >= 2
}

// A dinner just after midnight has the widest labels, which name their day.
test "the times stay apart at any width and zoom, in a short plan or a long one" {
  set_time_limit(120s)
  (first_start, served_at) = each((-210, 17 * 60), (-300, 10), (-1500, 20), (-10_080, 17 * 60))
  tab = open_with(Meal { served_at, dishes: [single(first_start, 0)] })
  while not tab.is_disabled("Zoom out") { tab.click("Zoom out") }
  loop {
    for width in [320, 390, 560, 699, 700, 844, 1000, 1280, 1920] {
      tab.resize(width, 800)
      expect (width, crowded_labels(tab)) == (width, 0)
      expect tab.count(css(".tick")) > 0
    }

    if tab.is_disabled("Zoom in") { break }
    tab.click("Zoom in")
  }
}

test "the scale suits the window, until the cook has zoomed" {
  tab = open_tab("/")
  tab.resize(390, 844)
  expect not tab.is_disabled("Zoom out")
  for _ in 0..2 { tab.click("Zoom out") }
  tab.resize(844, 390)
  tab.resize(390, 844)
  expect tab.is_disabled("Zoom out")
}

// Whether a place is between the dishes' names and the timeline's right edge.
fn is_in_view(tab: BrowserTab, x: F64) -> Bool {
  (names, frame) = (tab.bounding_box(css(".times .lane-label")), tab.bounding_box(css(".timeline")))
  names.x + names.width <= x <= frame.x + frame.width - 4.0
}

// A step takes a moment to glide to its place.
fn is_start_in_view(tab: BrowserTab, step: Str) -> Bool {
  wait(300ms)
  is_in_view(tab, tab.bounding_box(css(step)).x)
}

test "the gravy can still be seen after it's moved by key, or to a typed time" {
  tab = open_with(feast())
  tab.resize(1400, 900)
  for _ in 0..2 { tab.click("Zoom in") }
  tab.click(css("#step-3-0"))
  for _ in 0..2 { tab.press("pageup") }
  expect start_times(tab, 3) == ["12:45 PM"] and is_start_in_view(tab, "#step-3-0")
  tab.type("Starts at", "14:45")
  tab.click("Move")
  expect start_times(tab, 3) == ["2:45 PM"] and is_start_in_view(tab, "#step-3-0")
}

type Move = by_key(Text) | by_button(Text) | to_day(Text)

// The last two lengthen the timeline and shorten it again, and "Move" alone moves nothing.
const moves: List<Move> = [
  :by_key("left"),
  :by_key("shift+right"),
  :by_key("pageup"),
  :by_key("pagedown"),
  :by_button("5 min earlier"),
  :by_button("5 min later"),
  :by_button("Move"),
  :to_day("6 days before"),
  :to_day("on the day"),
]

// Gives a move's control the focus, and returns the key that makes the move.
fn get_ready(tab: BrowserTab, move: Move) -> Text {
  match move {
    :by_key(_) => tab.focus(css(".step"))
    :by_button(label) => tab.focus(label)
    :to_day(day) => {
      tab.type("Day", day)
      tab.focus("Move")
    }
  }

  if move is :by_key(name) { name } else { "enter" }
}

test "each move without a drag shows the step, and scrolls only sideways and only if it must" {
  set_time_limit(120s)
  tab = open_with(Meal { dishes: [single(-200, -100)] })
  tab.resize(each(390, 1400), 600)
  while not tab.is_disabled("Zoom in") { tab.click("Zoom in") }
  looked_away = each(0.0, -150.0, 5000.0, -5000.0)
  for move in moves {
    to_press = get_ready(tab, move)
    tab.scroll_by(css(".timeline"), looked_away, 0.0)
    before = tab.bounding_box(css(".dinner-line"))
    tab.press(to_press)
    expect (move, is_start_in_view(tab, ".step")) == (move, true)
    after = tab.bounding_box(css(".dinner-line"))
    unscrolled = tab.bounding_box(css(".step")).x - after.x + before.x
    expect (move, (after.x - before.x).abs() < 1.0) == (move, is_in_view(tab, unscrolled))
    expect (move, after.y) == (move, before.y)
  }
}
