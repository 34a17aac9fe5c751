// Why the firings of the separate spells are right for the whole day, and don't affect each other.
part of dial

proof fn spell_by_spell(bookings: [Booking], all: [List<Bake>], found: [Firing], kitchen: Kitchen) {
  require all_heats_agree(bookings, kitchen)
  require are_made_of(all, bookings, kitchen) and are_far_apart(all, kitchen)
  require every booking in bookings { has_a_spell(booking, all, kitchen) }
  require found.size == all.size and every j, spell in all {
    if all_get_along(spell, kitchen) { is_firing_for(found[j], spell, kitchen) }
  }

  claim are_right_for(found, bookings, kitchen)
  claim each_begins_with_a_dish(found, bookings, kitchen)

  // No two bakes of the day clash, so no two in one spell do.
  prove every spell in all { all_get_along(spell, kitchen) }
  prove every j, spell in all { is_firing_for(found[j], spell, kitchen) }
  prove can_be_followed(found, kitchen)
}

pub spec fn is_long_over(booking: Booking, kitchen: Kitchen, minute: Int) -> Bool {
  booking.end + hottest * kitchen.cooling + kitchen.preheating <= minute
}

// The spells, from bookings that are in order.
spec fn grouped(by_start: [Booking], kitchen: Kitchen) -> [[Bake]] {
  claim every i in 0..by_start.size {
    Bake.of(by_start[i], kitchen) is none or not result.is_empty()
  }

  last = by_start.last() else return []
  before = by_start[..by_start.size - 1]
  found = grouped(before, kitchen)
  prove every i in 0..before.size { by_start[i] == before[i] }
  bake = Bake.of(last, kitchen) else return found
  if every it in before {
    Bake.of(it, kitchen) is none or is_long_over(it, kitchen, last.start)
  } {
    return found + [[bake]]
  }

  found[..found.size - 1] + [found[found.size - 1] + [bake]]
}

proof fn grouped_apart(by_start: [Booking], kitchen: Kitchen, at: Int, cut: Int) {
  require 0 <= at <= by_start.size
  require every i, it in by_start {
    if i < at { is_long_over(it, kitchen, cut) } else { it.start >= cut }
  }

  claim grouped(by_start, kitchen)
    == grouped(by_start[..at], kitchen) + grouped(by_start[at..], kitchen)

  if at < by_start.size {
    grouped_apart(by_start[..by_start.size - 1], kitchen, at, cut)
  }
}

spec fn is_before(a: Booking, b: Booking) -> Bool {
  (a.start, a.id.dish, a.id.step) < (b.start, b.id.dish, b.id.step)
}

proof fn late_ones_come_last(all: [Booking], late: [Booking], cut: Int) {
  require is_permutation(late, all.filter(it => it.start >= cut))
  require every a in all {
    every b in all { a.id != b.id or a == b }
  }

  require every j in 0..all.size {
    every i in 0..j { not is_before(all[j], all[i]) }
  }

  require every j in 0..late.size {
    every i in 0..j { not is_before(late[j], late[i]) }
  }

  spec at = all.find_where(it => it.start >= cut) else all.size
  claim all[at..] == late

  filter_join(all[..at], all[at..], it => it.start >= cut)
  filter_none(all[..at], it => it.start >= cut)
  filter_all(all[at..], it => it.start >= cut)
  prove all.filter(it => it.start >= cut) == all[at..]
  permutation_sorted(all[at..], late, (a, b) => is_before(a, b))
}

// Steps that are long over by `cut` make no difference to the firings for those that come after it.
pub proof fn later_firings_stay(all: [Booking], late: [Booking], kitchen: Kitchen, cut: Int) {
  require is_permutation(late, all.filter(it => it.start >= cut))
  require every a in all {
    every b in all { a.id != b.id or a == b }
  }

  require every it in all { it.start >= cut or is_long_over(it, kitchen, cut) }
  require firings(all, kitchen) returns _ and firings(late, kitchen) returns _
  claim every firing in firings(late, kitchen) { firings(all, kitchen).has(firing) }

  (sorted, sorted_late) = (in_turn(all), in_turn(late))
  permutation_filter(sorted, all, it => it.start >= cut)
  late_ones_come_last(sorted, sorted_late, cut)
  at = sorted.find_where(it => it.start >= cut) else sorted.size
  grouped_apart(sorted, kitchen, at, cut)
  skipped = spells(all, kitchen).size - spells(late, kitchen).size
  prove every j, firing in firings(late, kitchen) { firings(all, kitchen)[skipped + j] == firing }
}
