import test_tabs { css }
import ../helpers { drawn_times, open_with }
import ../rules/examples { asleep, at, bread, church, lunch, pork, single }

with test_tabs

test "an away time is shaded across the dishes' rows, with its name" {
  tab = open_with(lunch([pork(at(8, 30)), single(-30, 0)], [church]))
  tab.resize(each(1280, 360), 740)
  expect drawn_times(tab, ".away-band, .absence", minutes: 300.0) == [(-240, -120), (-240, -120)]
  expect tab.texts(css(".absence")) == ["Church"]
  (band, last_row) = (tab.bounding_box(css(".away-band")), tab.bounding_box(css(".dish.color-1")))
  expect band.y <= tab.bounding_box(css(".dish.color-0")).y
  expect band.y + band.height >= last_row.y + last_row.height
  expect not tab.overflows_horizontally(css("html"))
}

test "the timeline doesn't grow to reach an away time, and shades only what it shows" {
  late = Away { ..church, name: "Station", leaves_at: 12 * 60 + 45, returns_at: 14 * 60 }
  tab = open_with(lunch([single(-150, 0)], [asleep, church, late]))
  expect drawn_times(tab, ".away-band", minutes: 180.0) == [(-180, -120), (-15, 0)]
  expect tab.texts(css(".away .track p"))
    == ["11:00 PM to 7:30 AM every day, outside the hours shown"]
}

test "a daily away time is shaded on each day" {
  tab = open_with(lunch([bread(at(22, 30, days_before: 2))], [asleep]))
  expect drawn_times(tab, ".away-band", minutes: 2340.0) == [(-2280, -1770), (-840, -330)]
}
