// What a plan asks of the cook while she's away, and which steps are to blame for that.
import ./away { Absence }
import ./clashes { Clash, each_names_a_step }
import ./dial { Firing, each_ends_with_a_dish }
import ./kitchen { Kitchen }
import ./meal { Booking, StepId }

// There's one clash at most for each absence.
pub fn find(absences: [Absence], bookings: [Booking], kitchen: Kitchen) -> List<Clash> {
  claim result.is_empty() == are_all_free(absences, bookings, kitchen)
  claim each_names_a_step(result)

  var found = List<Clash>()
  if absences.is_empty() { return found }
  firings = dial.firings(bookings, kitchen)
  for absence in absences {
    if is_free(absence, bookings, firings) { continue }
    steps = at_fault(absence, bookings, firings)
    found.push(Clash { cause: :away(absence), from: absence.from, to: min(absence.to, 0), steps })
  }

  found
}

pub spec fn are_all_free(absences: [Absence], bookings: [Booking], kitchen: Kitchen) -> Bool {
  every absence in absences {
    dial.firings(bookings, kitchen) returns _
      and is_free(absence, bookings, dial.firings(bookings, kitchen))
  }
}

pub fn is_free(absence: Absence, bookings: [Booking], firings: [Firing]) -> Bool {
  not bookings.any(booking => rules_out(absence, booking))
    and not is_oven_in_the_way(absence, firings)
}

pub fn is_oven_in_the_way(absence: Absence, firings: [Firing]) -> Bool {
  firings.any(firing => is_left_on(absence, firing) or is_turned_while_out(absence, firing))
}

// The step can't be done at this time, whatever else is cooking.
pub fn rules_out(absence: Absence, booking: Booking) -> Bool {
  needs_her(absence, booking) or (booking.is_baked() and absence.has(booking.end))
}

// This leaves out the end of a bake, which needs nobody if the dish stays in.
fn needs_her(absence: Absence, booking: Booking) -> Bool {
  needs_minding = booking.needs_hands
    or booking.place is :burner
    or (booking.is_baked() and not absence.oven_may_stay_on)
  absence.has(booking.start) or (needs_minding and absence.meets(booking.start, booking.end))
}

pub fn is_left_on(absence: Absence, firing: Firing) -> Bool {
  not absence.oven_may_stay_on and absence.meets(firing.on_at, firing.off_at)
}

pub fn is_turned_while_out(absence: Absence, firing: Firing) -> Bool {
  absence.has(firing.on_at)
    or absence.has(firing.off_at)
    or any i in 1..firing.holds.size { absence.has(firing.holds[i - 1].end) }
}

fn at_fault(absence: Absence, bookings: [Booking], firings: [Firing]) -> List<StepId> {
  proved require each_ends_with_a_dish(firings, bookings)
  claim is_free(absence, bookings, firings) or not result.is_empty()

  var minutes = List<Int>()
  for done, firing in firings {
    invariant not minutes.is_empty()
      or not is_oven_in_the_way(absence, firings[..done])
      or any booking in bookings { rules_out(absence, booking) }

    minutes.append(oven_minutes(absence, firing, bookings))
  }

  firsts_in = next_bake_starts(bookings, minutes)
  culprits = bookings.filter(booking => {
    is_to_blame(absence, booking, bookings) or (booking.is_baked() and firsts_in.has(booking.start))
  })

  prove every booking in bookings { not rules_out(absence, booking) or not culprits.is_empty() }
  culprits.map(booking => booking.id)
}

fn is_to_blame(absence: Absence, booking: Booking, bookings: [Booking]) -> Bool {
  needs_her(absence, booking)
    or (booking.is_baked() and absence.has(booking.end) and not stays_in(booking, bookings))
}

fn stays_in(booking: Booking, bookings: [Booking]) -> Bool {
  bookings.any(it => it.id.dish == booking.id.dish and it.start == booking.end and it.is_baked())
}

// The minutes that the next bake has to answer for. Switching off isn't among them, since that's
// for the dish that comes out. An empty oven is looked for only at the end, since any bake that
// begins before then is at fault already.
fn oven_minutes(absence: Absence, firing: Firing, bookings: [Booking]) -> List<Int> {
  proved require any booking in bookings { booking.is_baked() and booking.end == firing.off_at }
  claim if result.is_empty()
      and (is_left_on(absence, firing) or is_turned_while_out(absence, firing)) {
    any booking in bookings { rules_out(absence, booking) }
  }

  var minutes = List<Int>()
  if absence.has(firing.on_at) { minutes.push(firing.on_at) }
  for i in 1..firing.holds.size {
    if absence.has(firing.holds[i - 1].end) { minutes.push(firing.holds[i - 1].end) }
  }

  last = min(absence.to, firing.off_at) - 1
  if is_left_on(absence, firing) and bookings.all(it => it.demand_at(:shelves, last) == 0) {
    minutes.push(last)
  }

  minutes
}

// The dial may be turned after the last bake has begun, if that dish stayed in for a new heat.
fn next_bake_starts(bookings: [Booking], minutes: [Int]) -> List<Int> {
  claim if not minutes.is_empty() and any booking in bookings { booking.is_baked() } {
    any booking in bookings { booking.is_baked() and result.has(booking.start) }
  }

  starts = bookings.filter(booking => booking.is_baked()).map(booking => booking.start)
  last = starts.max() else return []
  minutes.map(minute => starts.filter(start => start >= minute).min() else last)
}
