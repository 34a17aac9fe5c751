// The cook's absences as the search sees them. They're merged and in order, so that a step is
// quickly looked up however many there are. What the search finds is checked by away_clashes.stet.
import ./away { Absence }
import ./dial
import ./instructions { dial_turns }
import ./kitchen { Kitchen }
import ./meal { Booking, Meal }
import ./oven { Bake }

pub type Diary { away: List<Absence> = [], oven_off: List<Absence> = [] }

pub fn Diary.new() -> Diary { Diary {} }

pub fn Diary.of(meal: Meal) -> Diary {
  all = meal.absences().filter(absence => absence.from < 0).sorted_by(absence => absence.from)
  Diary { away: merged(all), oven_off: merged(all.filter(it => not it.oven_may_stay_on)) }
}

// Two that only touch are kept apart, since she can act in the minute between them.
fn merged(absences: [Absence]) -> List<Absence> {
  var found = List<Absence>()
  for absence in absences {
    if edit found.last() is some(last) and absence.from < last.to {
      last.to = max(last.to, absence.to)
    } else {
      found.push(absence)
    }
  }

  found
}

pub fn Diary.is_empty(self) -> Bool { @away.is_empty() }

// A lead is how long the cook is kept at home before a bake, to work the dial. How long she's
// needed depends on the other bakes, so these are the leads to try, and the last is always enough.
pub fn Diary.leads(self, kitchen: Kitchen) -> List<Int> {
  if @is_empty() { return [0] }
  [0, kitchen.preheating, kitchen.preheating + kitchen.longest_change()]
}

// If an absence is in the way of some steps, returns how much earlier they'd have to be to pass it.
pub fn Diary.overrun(self, run: [Booking], lead: Int, kitchen: Kitchen) -> Int? {
  if @is_empty() { return none }
  for booking in run {
    if @step_overrun(booking, lead, kitchen) is some(minutes) { return minutes }
  }

  none
}

fn Diary.step_overrun(self, booking: Booking, lead: Int, kitchen: Kitchen) -> Int? {
  (start, end) = (booking.start, booking.end)
  is_minded = booking.needs_hands or booking.place is :burner
  if overlap(@away, start, if is_minded { end } else { start }) is some(minutes) { return minutes }
  bake = try Bake.of(booking, kitchen)
  if lead > 0 and overlap(@away, start - lead, bake.start) is some(minutes) { return minutes }
  overlap(@oven_off, start, end) else overlap(@away, end, end)
}

// How far `end` is past the start of the first absence that comes between these two minutes.
fn overlap(absences: [Absence], start: Int, end: Int) -> Int? {
  absence = try absences.get(absences.partition_point(it => it.to <= start))
  if absence.from < end { end - absence.from } else { none }
}

// How many steps, turns of the dial and spells of the oven need the cook while she's away.
pub fn Diary.faults(self, bookings: [Booking], kitchen: Kitchen) -> Int {
  if @is_empty() { return 0 }
  var count = bookings.count(booking => @step_overrun(booking, 0, kitchen) is not none)
  for firing in dial.firings(bookings.filter(it => it.is_baked()), kitchen) {
    if overlap(@oven_off, firing.on_at, firing.off_at) is not none { count += 1 }
    count += dial_turns(firing).count(line => overlap(@away, line.at, line.at) is not none)
  }

  count
}
