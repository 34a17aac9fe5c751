// How much of the kitchen is in use, from minute to minute.
import ./kitchen { Resource }
import ./meal { Booking, StepId }

// A stretch of time in which the same steps are using a resource, and take up `load` of it.
pub data Stretch { from: Int, to: Int, load: Int, steps: List<StepId> }

pub fn load_at(bookings: [Booking], resource: Resource, minute: Int) -> Int {
  bookings.sum(booking => booking.demand_at(resource, minute))
}

pub proof fn part_needs_less(part: [Booking], whole: [Booking], resource: Resource, minute: Int) {
  require part.all_distinct(booking => booking.id) and every booking in part { whole.has(booking) }
  claim load_at(part, resource, minute) <= load_at(whole, resource, minute)

  if part.is_empty() { return }
  at = whole.find(part[0]) else return
  part_needs_less(part.without(0), whole.without(at), resource, minute)
}

// Returns the stretches in order, and leaves out the times when the resource is idle.
pub fn stretches(bookings: [Booking], resource: Resource) -> List<Stretch> {
  claim every stretch in result { is_accurate(stretch, bookings, resource) }
  claim every stretch in result { not stretch.steps.is_empty() }
  claim every minute: Int {
    if load_at(bookings, resource, minute) > 0 {
      any stretch in result { stretch.from <= minute < stretch.to }
    }
  }

  var found = List<Stretch>()
  var from = bookings.map(booking => booking.start).min() else return found
  while next_change(bookings, resource, from) is some(to) {
    invariant every minute: Int {
      if minute < from and load_at(bookings, resource, minute) > 0 {
        any stretch in found { stretch.from <= minute < stretch.to }
      }
    }

    load = load_at(bookings, resource, from)
    prove every minute in from..to { load_at(bookings, resource, minute) == load }
    users = bookings.filter(booking => booking.demand_at(resource, from) > 0)
    if load > 0 {
      found.push(Stretch { from, to, load, steps: users.map(user => user.id) })
    }

    from = to
  }

  found
}

spec fn is_accurate(stretch: Stretch, bookings: [Booking], resource: Resource) -> Bool {
  stretch.from < stretch.to and every minute in stretch.from..stretch.to {
    load_at(bookings, resource, minute) == stretch.load
  }
}

// The first minute after this one at which a step takes the resource or gives it up.
fn next_change(bookings: [Booking], resource: Resource, after: Int) -> Int? {
  claim if result is some(change) { change > after }
  claim every booking in bookings { is_steady(booking, resource, after, result) }

  var first: Int? = none
  for booking in bookings {
    if booking.demand(resource) == 0 or booking.end <= after { continue }
    change = if booking.start > after { booking.start } else { booking.end }
    first = min(change, first else change)
  }

  first
}

// Whether a step's demand stays the same between two minutes. With no `to`, it has to be over.
spec fn is_steady(booking: Booking, resource: Resource, from: Int, to: Int?) -> Bool {
  booking.demand(resource) == 0
    or booking.end <= from
    or (to is some(end)
      and (end <= booking.start or (booking.start <= from and end <= booking.end)))
}
