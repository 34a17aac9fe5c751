// Why the firings of the separate spells are right for the whole day.
part of dial

// The dial never has to be turned before the first dish goes in.
proof fn opens_in_time(bakes: [Bake], kitchen: Kitchen, heat: Heat, next: Bake, first_in: Int) {
  require are_by_start(bakes)
    and all_get_along(bakes, kitchen)
    and is_as_near_as_can_be(heat, bakes, 0)
  require bakes.has(next) and every bake in bakes { first_in <= bake.start }
  claim first_in + kitchen.minutes_to_change(heat, next.range.nearest(heat)) <= next.start
}

proof fn spell_by_spell(bookings: [Booking], all: [List<Bake>], found: [Firing], kitchen: Kitchen) {
  require all_heats_agree(bookings, kitchen)
  require are_made_of(all, bookings, kitchen) and are_far_apart(all, kitchen)
  require every booking in bookings { has_a_spell(booking, all, kitchen) }
  require found.size == all.size and every j, spell in all {
    if all_get_along(spell, kitchen) { is_firing_for(found[j], spell, kitchen) }
  }

  claim are_right_for(found, bookings, kitchen)

  prove every spell in all { all_get_along(spell, kitchen) }
  prove every j, spell in all { is_firing_for(found[j], spell, kitchen) }
  prove can_be_followed(found, kitchen)
}
