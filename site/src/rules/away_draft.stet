// An away time while it's being edited, when it may be half filled in.
import time { TimeOfDay }
import ./away { Away, DaysBefore }
import ./clock { minute_of_day, on_the_clock }
import ./meal { MinuteOfDay }

pub data AwayDraft {
  name: Text = "",
  leaves_at: TimeOfDay? = none,
  returns_at: TimeOfDay? = none,
  day: DaysBefore? = 0,
  oven_may_stay_on: Bool = false,
}

pub type Mistake = no_name | no_time | same_times | too_late

pub fn AwayDraft.of(away: Away) -> AwayDraft {
  AwayDraft {
    name: away.name,
    leaves_at: on_the_clock(away.leaves_at),
    returns_at: on_the_clock(away.returns_at),
    day: away.day,
    oven_may_stay_on: away.oven_may_stay_on,
  }
}

pub fn AwayDraft.finish(self, served_at: MinuteOfDay) -> Away fails Mistake {
  if @name.is_blank() { fail Mistake.no_name }
  leaves_at = minute_of_day(@leaves_at else fail Mistake.no_time)
  returns_at = minute_of_day(@returns_at else fail Mistake.no_time)
  if leaves_at == returns_at { fail Mistake.same_times }
  if @day == 0 and leaves_at >= served_at { fail Mistake.too_late }
  Away { name: @name.trim(), leaves_at, returns_at, day: @day, oven_may_stay_on: @oven_may_stay_on }
}
