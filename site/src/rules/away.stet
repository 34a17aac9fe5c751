// The times when the cook is asleep or out. These go by the clock, so unlike the steps, they don't
// move with dinner.
import json { Json }
import ./meal { MinuteOfDay, minutes_in_day }

pub type DaysBefore = Int where 0 <= it <= 7

// `day` is the one that she leaves on, or none for every day.
pub data Away {
  name: Text,
  leaves_at: MinuteOfDay,
  returns_at: MinuteOfDay,
  day: DaysBefore?,
  oven_may_stay_on: Bool = false,
} where not name.is_blank() and leaves_at != returns_at

pub Away is Json

// An away time on one day, in minutes from dinner.
pub data Absence { name: Text, from: Int, to: Int, oven_may_stay_on: Bool } where from < to

// The oven can go on some hours before a plan's week begins, and an absence can last nearly a day.
// One that begins on an earlier day than this is over before any of that.
const furthest_day = 9

pub fn Away.absences(self, served_at: MinuteOfDay) -> List<Absence> {
  if @day is some(day) { return [@on(day, served_at)] }
  List.filled_by(furthest_day + 1, i => @on(furthest_day - i, served_at))
}

fn Away.on(self, days_before: Int, served_at: MinuteOfDay) -> Absence {
  from = @leaves_at - days_before * minutes_in_day - served_at
  to = from + (@returns_at - @leaves_at).floor_mod(minutes_in_day)
  Absence { name: @name, from, to, oven_may_stay_on: @oven_may_stay_on }
}

// She can still act in the minute that she leaves, and in the minute that she returns.
pub fn Absence.has(self, minute: Int) -> Bool { @from < minute < @to }

pub fn Absence.meets(self, start: Int, end: Int) -> Bool { start < @to and @from < end }
