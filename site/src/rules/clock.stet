// Between a minute of the day, as a plan keeps it, and the time that a field or a clock shows.
import time { TimeOfDay }
import ./meal { MinuteOfDay }

pub fn on_the_clock(minute: MinuteOfDay) -> TimeOfDay {
  TimeOfDay.from_ms_since_midnight(minute * 60_000)
}

pub fn minute_of_day(shown: TimeOfDay) -> MinuteOfDay { shown.ms_since_midnight() / 60_000 }
