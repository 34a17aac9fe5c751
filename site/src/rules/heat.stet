// Oven temperatures. A temperature is a mark on the dial, as in a cookbook's conversion table, so
// a plan is the same plan whether it's read in Fahrenheit or in Celsius.
import json { Json }

pub const hottest = 12

// Mark 0 is 200°F, and each mark adds 25°F.
pub type Heat = Int where 0 <= it <= hottest

pub data Range { low: Heat, high: Heat } where low <= high
pub Range is Json

pub fn Range.has(self, heat: Heat) -> Bool { @low <= heat <= @high }

pub fn Range.overlaps(self, other: Range) -> Bool {
  claim result == any heat: Heat { @has(heat) and other.has(heat) }

  @low <= other.high and other.low <= @high
}

pub fn Range.nearest(self, heat: Heat) -> Heat { heat.clamp(@low, @high) }

pub table Scale | symbol: Str {
  fahrenheit    | "°F"
  celsius       | "°C"
}

pub Scale is Json

const celsius_marks = [90, 110, 120, 140, 150, 160, 180, 190, 200, 220, 230, 240, 260]

pub fn Scale.degrees(self, heat: Heat) -> Int {
  match self {
    :fahrenheit => 200 + 25 * heat
    :celsius => celsius_marks[heat]
  }
}

pub fn Scale.show(self, heat: Heat) -> Text { "{@degrees(heat)}{@symbol}" }

pub fn Scale.show_range(self, range: Range) -> Text {
  if range.low == range.high { return @show(range.low) }
  "{@degrees(range.low)}–{@show(range.high)}"
}

expect Scale.fahrenheit.show_range(Range { low: 5, high: 6 }) == "325–350°F"
expect Scale.celsius.show_range(Range { low: 6, high: 9 }) == "180–220°C"
expect Scale.celsius.show_range(Range { low: 8, high: 8 }) == "200°C"

test "each Celsius mark is within a few degrees of its Fahrenheit one" {
  heat = each(0..=hottest)
  exact = (Scale.fahrenheit.degrees(heat) - 32) * 5 / 9
  expect (Scale.celsius.degrees(heat) - exact).abs() <= 6
}
