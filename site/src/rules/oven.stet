// Which steps can use one oven, as far as its temperature goes.
import ./heat { Range }
import ./kitchen { Kitchen }
import ./meal { Booking }

// A time for which the oven has to stay within a range.
pub data Bake { start: Int, end: Int, range: Range } where start <= end

// A dish that stays in from its last step needs the new range only once the oven has had time to
// get there. A step that would be over by then gets no such allowance.
pub fn Bake.of(booking: Booking, kitchen: Kitchen) -> Bake? {
  :oven(range, _) = booking.place else return none
  ready = booking.start + changeover(kitchen, booking.straight_from else range, range)
  Bake { start: if ready <= booking.end { ready } else { booking.start }, end: booking.end, range }
}

// The least time that the oven needs to get from one range to another.
pub fn changeover(kitchen: Kitchen, from: Range, to: Range) -> Int {
  if from.high < to.low { return kitchen.minutes_to_change(from.high, to.low) }
  if to.high < from.low { return kitchen.minutes_to_change(from.low, to.high) }
  0
}

// Two bakes get along if one temperature suits both, or if there's time to change it between them.
pub fn get_along(kitchen: Kitchen, a: Bake, b: Bake) -> Bool {
  a.range.overlaps(b.range)
    or a.end + changeover(kitchen, a.range, b.range) <= b.start
    or b.end + changeover(kitchen, b.range, a.range) <= a.start
}
