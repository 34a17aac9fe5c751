// Works out what to set the oven to for the dishes, and when.
import ./clashes { all_heats_agree }
import ./heat { Heat, Range, hottest }
import ./kitchen { Kitchen }
import ./meal { Booking }
import ./oven { Bake, get_along }

part specs/dial
part proofs/dial

// The oven is steady at `heat` from `start` to `end`, and then changes until the next hold starts.
pub data Hold { start: Int, end: Int, heat: Heat } where start <= end

// One spell with the oven on, from when it's switched on cold until its last dish comes out. If
// heats clash, that can be before the last hold starts.
pub data Firing { on_at: Int, off_at: Int, holds: List<Hold> }

pub fn firings(bookings: [Booking], kitchen: Kitchen) -> List<Firing> {
  claim if all_heats_agree(bookings, kitchen) { are_right_for(result, bookings, kitchen) }
  claim if all_heats_agree(bookings, kitchen) { each_begins_with_a_dish(result, bookings, kitchen) }
  claim each_ends_with_a_dish(result, bookings)
  claim every booking in bookings {
    if booking.is_baked() { result.last() is some(last) and booking.end <= last.off_at }
  }

  claim spells(bookings, kitchen) returns _
  claim are_firings_for(result, spells(bookings, kitchen), kitchen)

  all = spells(bookings, kitchen)
  found = all.map(spell => firing_for(spell, kitchen))
  prove every j, spell in all {
    every bake in spell { bake.end <= found[j].off_at }
  }

  prove every j, spell in all {
    any bake in spell { bake.end == found[j].off_at }
  }

  prove every firing in found { firing.off_at <= found[found.size - 1].off_at }
  prove every booking in bookings {
    if booking.is_baked() {
      any firing in found { booking.end <= firing.off_at }
    }
  }

  prove every j, spell in all {
    if all_get_along(spell, kitchen) { is_firing_for(found[j], spell, kitchen) }
  }

  prove if all_heats_agree(bookings, kitchen) {
    are_right_for(found, bookings, kitchen) and each_begins_with_a_dish(found, bookings, kitchen)
  } by {
    spell_by_spell(bookings, all, found, kitchen)
  }

  found
}

fn firing_for(spell: [Bake], kitchen: Kitchen) -> Firing {
  proved require not spell.is_empty()
  claim if all_get_along(spell, kitchen) { is_firing_for(result, spell, kitchen) }
  claim any bake in spell { bake.end == result.off_at }
  claim every bake in spell { bake.end <= result.off_at }

  found = holds(spell.sorted_by(bake => bake.start), kitchen)
  off_at = spell.map(bake => bake.end).max() else panic("a spell has a bake")
  Firing { on_at: found[0].start - kitchen.preheating, off_at, holds: found }
}

// Splits the bakes wherever the oven is empty for long enough to go right down and heat up again.
fn spells(bookings: [Booking], kitchen: Kitchen) -> List<List<Bake>> {
  claim are_made_of(result, bookings, kitchen) and are_far_apart(result, kitchen)
  claim every booking in bookings { Bake.of(booking, kitchen) returns _ }
  claim every booking in bookings { has_a_spell(booking, result, kitchen) }
  claim result == grouped(in_turn(bookings), kitchen)

  long_idle = kitchen.minutes_to_change(hottest, 0) + kitchen.preheating
  var found = List<List<Bake>>(), busy_until = 0
  by_start = in_turn(bookings)
  for done, booking in by_start {
    invariant every i in 0..done { Bake.of(by_start[i], kitchen) returns _ }
    invariant every i in 0..done { has_a_spell(by_start[i], found, kitchen) }

    // proofs/dial.stet goes on from this, to show that early bakes don't affect much later ones.
    invariant found == grouped(by_start[..done], kitchen)
    invariant found.is_empty() == every it in by_start[..done] { Bake.of(it, kitchen) is none }
    invariant every it in by_start[..done] { Bake.of(it, kitchen) is none or it.end <= busy_until }
    invariant found.is_empty()
      or any it in by_start[..done] { Bake.of(it, kitchen) is not none and it.end == busy_until }

    // The oven is empty from `busy_until`, and all but the last spell ended long before this step.
    invariant are_over_by(found, found.size, busy_until)
    invariant if done < by_start.size {
      are_over_by(found, found.size - 1, by_start[done].start - long_idle)
    }

    bake = Bake.of(booking, kitchen) else continue
    if found.is_empty() or booking.start - busy_until >= long_idle {
      found.push([])
      busy_until = bake.end
    }

    found[found.size - 1].push(bake)
    busy_until = max(busy_until, bake.end)
  }

  found
}

// Ties go by the meal's order, so the oven's settings don't depend on the order of the bookings.
fn in_turn(bookings: [Booking]) -> List<Booking> {
  bookings.sorted_by(booking => (booking.start, booking.id.dish, booking.id.step))
}

// The heat is changed as late and as little as it can be. If the bakes clash, no settings suit them
// all, and the oven goes to whichever needs it next.
fn holds(bakes: [Bake], kitchen: Kitchen) -> List<Hold> {
  proved require are_by_start(bakes)
  spec is_clear = all_get_along(bakes, kitchen)
  claim if is_clear {
    every hold in result { suits(hold, bakes, kitchen) }
  }

  claim follow_on(result, kitchen)
  claim every bake in bakes {
    not result.is_empty()
      and result[0].start <= bake.start
      and bake.end <= result[result.size - 1].end
  }

  claim if is_clear and not bakes.is_empty() {
    any bake in bakes { bake.start == result[0].start }
      and any bake in bakes { bake.end == result[result.size - 1].end }
  }

  var found = List<Hold>()
  first_in = bakes.map(bake => bake.start).min() else return found
  last_out = bakes.map(bake => bake.end).max() else return found
  var heat = opening_heat(bakes)
  var now = first_in
  if most_urgent(bakes, kitchen, heat, first_in - 1) is some(next) {
    // An earlier bake held the opening heat back, and that one leaves time for the change.
    prove if is_clear { first_in <= turn_by(next, kitchen, heat) }
    now = min(now, turn_by(next, kitchen, heat))
  }

  while most_urgent(bakes, kitchen, heat, now) is some(next) {
    invariant if is_clear {
      every hold in found { suits(hold, bakes, kitchen) }
    }

    invariant if is_clear { suits(Hold { start: now, end: now, heat }, bakes, kitchen) }

    // With no clash, the holds stay between the first dish going in and the last coming out.
    invariant if is_clear {
      (if found.is_empty() { now } else { found[0].start }) == first_in and now <= last_out
    }

    end = max(now, turn_by(next, kitchen, heat))
    found.push(Hold { start: now, end, heat })
    wanted = next.range.nearest(heat)
    now = end + kitchen.minutes_to_change(heat, wanted)
    heat = wanted
  }

  found.push(Hold { start: now, end: max(now, last_out), heat })
  found
}

// The heat that suits the first bake and is nearest to what the later ones will want.
fn opening_heat(bakes: [Bake]) -> Heat {
  claim is_as_near_as_can_be(result, bakes, 0)

  last = bakes.last() else return 0
  var heat: Heat = (last.range.low + last.range.high) / 2
  for bake in reverse bakes { heat = bake.range.nearest(heat) }
  heat
}

// The last minute at which the dial can leave `heat`, if the oven is to be ready for this bake.
fn turn_by(bake: Bake, kitchen: Kitchen, heat: Heat) -> Int {
  bake.start - kitchen.minutes_to_change(heat, bake.range.nearest(heat))
}

fn wants_another_heat(bake: Bake, heat: Heat, now: Int) -> Bool {
  bake.start > now and not bake.range.has(heat)
}

fn most_urgent(bakes: [Bake], kitchen: Kitchen, heat: Heat, now: Int) -> Bake? {
  claim if result is some(next) { bakes.has(next) and wants_another_heat(next, heat, now) }
  claim every bake in bakes {
    if wants_another_heat(bake, heat, now) {
      result is some(next) and turn_by(next, kitchen, heat) <= turn_by(bake, kitchen, heat)
    }
  }

  bakes
    .filter(bake => wants_another_heat(bake, heat, now))
    .min_by(bake => turn_by(bake, kitchen, heat))
}
