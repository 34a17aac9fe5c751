// Whether the oven stays on for the plates, once the last dish is out. They give way to whatever
// they'd clash with, so the clashes and the button never look at them.
import ./away { Absence }
import ./dial { Firing, Hold }
import ./heat { Heat }
import ./kitchen { Kitchen }
import ./meal { Booking, Meal }

pub const plates_heat: Heat = 0
const longest_warming = 2 * 60

// They're skipped only if they'd be warmed but for the away times, and this is one that's in the
// way.
pub type Plates = not_due | warmed(Warming) | skipped(Absence)

// The plates go in at `in_at`, and the oven goes off at dinner. If it stayed on, it would be down
// to their heat at `cooled_at`.
pub data Warming { in_at: Int, cooled_at: Int }

pub fn Plates.after(last: Firing, meal: Meal) -> Plates {
  if not are_due(meal.kitchen, last.off_at) { return :not_due }
  if meal.absences().first_where(it => rules_out_plates(it, last.off_at)) is some(absence) {
    return :skipped(absence)
  }

  held = last.holds.last() else panic("a firing has a hold")
  cooled_at = last.off_at + meal.kitchen.minutes_to_change(held.heat, plates_heat)
  :warmed(Warming { in_at: last.off_at, cooled_at })
}

fn are_due(kitchen: Kitchen, last_out: Int) -> Bool {
  kitchen.warms_plates and -longest_warming <= last_out < 0
}

// She can't leave the oven on for the plates, or isn't there to switch it off at dinner.
pub fn rules_out_plates(absence: Absence, last_out: Int) -> Bool {
  absence.has(0) or (not absence.oven_may_stay_on and absence.meets(last_out, 0))
}

// When the plates go in, if they do.
pub fn Plates.in_at(self) -> Int? {
  if self is :warmed(warming) { warming.in_at } else { none }
}

// The time that the oven is steady at the plates' heat, if it gets there by dinner.
pub fn Warming.hold(self) -> Hold? {
  if @cooled_at <= 0 { Hold { start: @cooled_at, end: 0, heat: plates_heat } } else { none }
}

// The plates go in just when the last dish comes out in time for them, unless they give way.
pub spec fn Plates.are_warmed_when_due(self, bookings: [Booking], meal: Meal) -> Bool {
  (if @in_at() is some(at) { is_kept_on(meal, at) and is_last_out(bookings, at) } else { true })
    and every booking in bookings {
      if is_kept_on(meal, booking.end) and is_last_out(bookings, booking.end) {
        @in_at() == booking.end
      }
    }
}

spec fn is_kept_on(meal: Meal, last_out: Int) -> Bool {
  are_due(meal.kitchen, last_out)
    and not meal.absences().any(absence => rules_out_plates(absence, last_out))
}

pub spec fn is_last_out(bookings: [Booking], minute: Int) -> Bool {
  any booking in bookings { booking.is_baked() and booking.end == minute }
    and every booking in bookings { not booking.is_baked() or booking.end <= minute }
}

// The oven is turned down as the firing ends, before dinner, and falls at the kitchen's rate.
pub spec fn Warming.goes_on_from(self, firing: Firing, kitchen: Kitchen) -> Bool {
  @in_at == firing.off_at
    and @in_at < 0
    and firing.holds.last() is some(held)
    and @cooled_at - @in_at == kitchen.minutes_to_change(held.heat, plates_heat)
}
