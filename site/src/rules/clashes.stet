// Finds everything that stops a plan from being cooked as it stands.
import ./away { Absence }
import ./away_clashes
import ./kitchen { Kitchen, Resource }
import ./meal { Booking, Meal, StepId }
import ./oven { Bake, changeover, get_along }
import ./usage { load_at, stretches }

pub type Cause =
  | crowding(resource: Resource, peak: Int)
  | different_heats
  | short_changeover(needed: Int, allowed: Int)
  | away(Absence)

pub data Clash { cause: Cause, from: Int, to: Int, steps: List<StepId> }

pub spec fn always_fits(bookings: [Booking], kitchen: Kitchen, resource: Resource) -> Bool {
  every minute: Int {
    load_at(bookings, resource, minute) <= kitchen.capacity(resource)
  }
}

pub spec fn heats_agree(kitchen: Kitchen, a: Booking, b: Booking) -> Bool {
  if Bake.of(a, kitchen) is some(first) and Bake.of(b, kitchen) is some(second) {
    get_along(kitchen, first, second)
  } else {
    true
  }
}

pub spec fn all_heats_agree(bookings: [Booking], kitchen: Kitchen) -> Bool {
  every i in 0..bookings.size {
    every j in 0..i { heats_agree(kitchen, bookings[j], bookings[i]) }
  }
}

pub spec fn is_workable(bookings: [Booking], kitchen: Kitchen) -> Bool {
  all_heats_agree(bookings, kitchen)
    and every resource: Resource { always_fits(bookings, kitchen, resource) }
}

pub spec fn each_names_a_step(clashes: [Clash]) -> Bool {
  every clash in clashes { not clash.steps.is_empty() }
}

// Returns all of a meal's clashes, earliest first.
pub fn in_meal(meal: Meal) -> List<Clash> {
  claim result.is_empty()
    == (is_workable(meal.bookings(), meal.kitchen)
      and away_clashes.are_all_free(meal.absences(), meal.bookings(), meal.kitchen))
  claim each_names_a_step(result)

  bookings = meal.bookings()
  var found = find(bookings, meal.kitchen)
  found.append(away_clashes.find(meal.absences(), bookings, meal.kitchen))
  found.sort_by(clash => clash.from)
  found
}

// Returns the steps' clashes with each other and with the kitchen, earliest first.
pub fn find(bookings: [Booking], kitchen: Kitchen) -> List<Clash> {
  claim result.is_empty() == is_workable(bookings, kitchen)
  claim each_names_a_step(result)

  var found = heat_clashes(bookings, kitchen)
  found.append(crowding(bookings, kitchen, :shelves))
  found.append(crowding(bookings, kitchen, :burners))
  found.append(crowding(bookings, kitchen, :hands))
  found.sort_by(clash => clash.from)
  found
}

// An unbroken time of crowding is one clash, even if steps come and go during it.
fn crowding(bookings: [Booking], kitchen: Kitchen, resource: Resource) -> List<Clash> {
  claim result.is_empty() == always_fits(bookings, kitchen, resource)
  claim each_names_a_step(result)

  var found = List<Clash>()
  busy = stretches(bookings, resource)
  for done, stretch in busy {
    invariant found.is_empty() == every it in busy[..done] { it.load <= kitchen.capacity(resource) }

    if stretch.load <= kitchen.capacity(resource) { continue }
    cause = Cause.crowding(resource, stretch.load)
    add_or_join(edit found, Clash {
      cause,
      from: stretch.from,
      to: stretch.to,
      steps: stretch.steps,
    })
  }

  found
}

fn add_or_join(edit clashes: List<Clash>, take next: Clash) {
  claim not clashes.is_empty()
  claim if each_names_a_step(old clashes) and not (old next).steps.is_empty() {
    each_names_a_step(clashes)
  }

  if edit clashes.last() is some(last) and last.to == next.from {
    last.to = next.to
    last.steps += next.steps.filter(id => not last.steps.has(id))
    if last.cause is :crowding(_, peak) and next.cause is :crowding(_, load) and load > peak {
      last.cause = next.cause
    }
  } else {
    clashes.push(next)
  }
}

pub fn heat_clashes(bookings: [Booking], kitchen: Kitchen) -> List<Clash> {
  claim result.is_empty() == all_heats_agree(bookings, kitchen)
  claim each_names_a_step(result)

  var found = List<Clash>()
  for i, b in bookings {
    for a in bookings[..i] {
      if heat_clash(kitchen, a, b) is some(clash) { found.push(clash) }
    }
  }

  found
}

pub fn heat_clash(kitchen: Kitchen, a: Booking, b: Booking) -> Clash? {
  claim (result is none) == heats_agree(kitchen, a, b)
  claim if result is some(clash) { clash.steps.size == 2 }

  (of_a, of_b) = (try Bake.of(a, kitchen), try Bake.of(b, kitchen))
  if get_along(kitchen, of_a, of_b) { return none }
  if of_a.start <= of_b.start {
    clash_between(kitchen, of_a, of_b, [a.id, b.id])
  } else {
    clash_between(kitchen, of_b, of_a, [b.id, a.id])
  }
}

fn clash_between(kitchen: Kitchen, first: Bake, second: Bake, steps: [StepId]) -> Clash {
  if second.start < first.end {
    return Clash {
      cause: :different_heats,
      from: second.start,
      to: min(first.end, second.end),
      steps,
    }
  }

  needed = changeover(kitchen, first.range, second.range)
  cause = Cause.short_changeover(needed, second.start - first.end)
  Clash { cause, from: second.start, to: min(first.end + needed, second.end), steps }
}
