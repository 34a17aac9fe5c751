// Why the firings of the separate spells are right for the whole day.
part of dial

proof fn spell_by_spell(bookings: [Booking], all: [List<Bake>], found: [Firing], kitchen: Kitchen) {
  require all_heats_agree(bookings, kitchen)
  require are_made_of(all, bookings, kitchen) and are_far_apart(all, kitchen)
  require every booking in bookings { has_a_spell(booking, all, kitchen) }
  require found.size == all.size and every j, spell in all {
    if all_get_along(spell, kitchen) { is_firing_for(found[j], spell, kitchen) }
  }

  claim are_right_for(found, bookings, kitchen)

  // No two bakes of the day clash, so no two in one spell do.
  prove every spell in all { all_get_along(spell, kitchen) }
  prove every j, spell in all { is_firing_for(found[j], spell, kitchen) }
  prove can_be_followed(found, kitchen)
}
