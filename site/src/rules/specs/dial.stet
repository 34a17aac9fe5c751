// What the claims in dial.stet mean: first those on a whole day, and then on its parts.
part of dial

// The oven can do all that's asked of it, and that gives every step its range.
pub spec fn are_right_for(all: [Firing], bookings: [Booking], kitchen: Kitchen) -> Bool {
  can_be_followed(all, kitchen) and every booking in bookings {
    if Bake.of(booking, kitchen) is some(bake) {
      any j, firing in all {
        firing.serves(bake, kitchen) and every i in 0..j { all[i].off_at < booking.start }
      }
    }
  }
}

// The oven goes on no sooner than it has to for some step.
pub spec fn each_begins_with_a_dish(all: [Firing], bookings: [Booking], kitchen: Kitchen) -> Bool {
  every firing in all {
    any booking in bookings { booking.start <= firing.on_at + kitchen.preheating }
  }
}

// Even if heats clash, the oven goes off just as some step in it ends.
pub spec fn each_ends_with_a_dish(all: [Firing], bookings: [Booking]) -> Bool {
  every firing in all {
    any booking in bookings { booking.is_baked() and booking.end == firing.off_at }
  }
}

// Between two firings, the oven has time to go right down.
pub spec fn can_be_followed(all: [Firing], kitchen: Kitchen) -> Bool {
  every j, firing in all {
    firing.is_well_timed(kitchen)
      and every i in 0..j { all[i].off_at + hottest * kitchen.cooling <= firing.on_at }
  }
}

pub spec fn Firing.is_well_timed(self, kitchen: Kitchen) -> Bool {
  not @holds.is_empty()
    and @on_at + kitchen.preheating == @holds[0].start
    and follow_on(@holds, kitchen)
    and @holds[@holds.size - 1].end == @off_at
}

pub spec fn Firing.serves(self, bake: Bake, kitchen: Kitchen) -> Bool {
  @on_at + kitchen.preheating <= bake.start
    and bake.end <= @off_at
    and every hold in @holds { hold.suits(bake, kitchen) }
}

// A hold suits a bake if it's within that bake's range, or is far enough off to change in between.
pub spec fn Hold.suits(self, bake: Bake, kitchen: Kitchen) -> Bool {
  held = Bake { start: @start, end: @end, range: Range { low: @heat, high: @heat } }
  get_along(kitchen, held, bake)
}

spec fn are_firings_for(found: [Firing], all: [List<Bake>], kitchen: Kitchen) -> Bool {
  found.size == all.size and every j, spell in all {
    not spell.is_empty()
      and firing_for(spell, kitchen) returns _
      and found[j] == firing_for(spell, kitchen)
  }
}

// The oven is on for no longer than the spell needs.
spec fn is_firing_for(firing: Firing, spell: [Bake], kitchen: Kitchen) -> Bool {
  firing.is_well_timed(kitchen)
    and every bake in spell { firing.serves(bake, kitchen) }
    and any bake in spell { bake.start == firing.on_at + kitchen.preheating }
    and any bake in spell { bake.end == firing.off_at }
}

spec fn all_get_along(bakes: [Bake], kitchen: Kitchen) -> Bool {
  every a in bakes {
    every b in bakes { get_along(kitchen, a, b) }
  }
}

spec fn are_made_of(all: [List<Bake>], bookings: [Booking], kitchen: Kitchen) -> Bool {
  every spell in all {
    not spell.is_empty() and every bake in spell {
      any booking in bookings { Bake.of(booking, kitchen) == bake }
    }
  }
}

spec fn are_far_apart(all: [List<Bake>], kitchen: Kitchen) -> Bool {
  every j, spell in all {
    every bake in spell {
      are_over_by(all, j, bake.start - kitchen.preheating - hottest * kitchen.cooling)
    }
  }
}

// The spells before its own are over when the dish goes in.
spec fn has_a_spell(booking: Booking, all: [List<Bake>], kitchen: Kitchen) -> Bool {
  bake = Bake.of(booking, kitchen) else return true
  any j, spell in all { spell.has(bake) and are_over_by(all, j, booking.start - 1) }
}

spec fn are_over_by(all: [List<Bake>], count: Int, minute: Int) -> Bool {
  require count <= all.size

  every i in 0..count {
    every bake in all[i] { bake.end <= minute }
  }
}

spec fn suits(hold: Hold, bakes: [Bake], kitchen: Kitchen) -> Bool {
  every bake in bakes { hold.suits(bake, kitchen) }
}

// Between two holds there's just the time that the oven takes to get from one to the other.
spec fn follow_on(all: [Hold], kitchen: Kitchen) -> Bool {
  every i in 1..all.size { follows(all[i - 1], all[i], kitchen) }
}

spec fn follows(before: Hold, hold: Hold, kitchen: Kitchen) -> Bool {
  hold.start - before.end == kitchen.minutes_to_change(before.heat, hold.heat)
    and hold.heat != before.heat
}

spec fn are_by_start(bakes: [Bake]) -> Bool {
  every j, later in bakes {
    every i in 0..j { bakes[i].start <= later.start }
  }
}

// It's too cool or too hot for a bake only where an earlier one holds it back.
spec fn is_as_near_as_can_be(heat: Heat, bakes: [Bake], from: Size) -> Bool {
  every j in from..bakes.size {
    (heat >= bakes[j].range.low or any i in from..j { bakes[i].range.high <= heat })
      and (heat <= bakes[j].range.high or any i in from..j { bakes[i].range.low >= heat })
  }
}
