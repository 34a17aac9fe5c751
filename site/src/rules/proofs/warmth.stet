// Why an oven that's worked by the list does what the firings say.
part of warmth

spec fn lists(lines: [Instruction], all: [Firing], kitchen: Kitchen) -> Bool {
  are_in_order(lines) and has_the_turns(lines, all) and can_be_followed(all, kitchen)
}

// Until the last dish comes out, the lines for the dial are just the turns of these firings. So
// whatever is done for the plates after that can't spoil a dish.
pub spec fn has_the_turns(lines: [Instruction], all: [Firing]) -> Bool {
  last_out = all.last()?.off_at else 0
  every line in lines {
    if line.action.is_for_the_dial() and line.at < last_out { is_a_turn(line, all) }
  }
    and every firing in all {
      every i in 0..=firing.holds.size {
        lines.has(turn(firing, i)) or turn(firing, i).at == last_out
      }
    }
}

pub proof fn turns_go_by_time(firing: Firing, kitchen: Kitchen, i: Int, j: Int) {
  require firing.is_well_timed(kitchen) and 0 <= i <= j <= firing.holds.size
  claim turn(firing, i).at + (j - i) <= turn(firing, j).at

  if i < j { turns_go_by_time(firing, kitchen, i, j - 1) }
}

proof fn all_turns_go_by_time(all: [Firing], kitchen: Kitchen, a: Int, i: Int, b: Int, j: Int) {
  require can_be_followed(all, kitchen) and 0 <= a < all.size and 0 <= b < all.size
  require 0 <= i <= all[a].holds.size and 0 <= j <= all[b].holds.size
  claim if a < b or (a == b and i < j) { turn(all[a], i).at < turn(all[b], j).at }

  if a == b and i < j { turns_go_by_time(all[a], kitchen, i, j) }
  turns_go_by_time(all[a], kitchen, i, all[a].holds.size)
  turns_go_by_time(all[b], kitchen, 0, j)
}

// Any other line for the dial is earlier than a turn, or no earlier than the turn after that.
proof fn nothing_comes_between(
  all: [Firing],
  kitchen: Kitchen,
  at: Int,
  i: Int,
  line: Instruction,
) {
  require can_be_followed(all, kitchen) and 0 <= at < all.size and 0 <= i <= all[at].holds.size
  require is_a_turn(line, all)
  claim line.at < turn(all[at], i).at
    or line == turn(all[at], i)
    or (i < all[at].holds.size and line.at >= turn(all[at], i + 1).at)
    or (i == all[at].holds.size and at + 1 < all.size and line.at >= all[at + 1].on_at)
  claim line.at >= all[0].on_at

  other =
    all.find_where(firing => any j in 0..=firing.holds.size { line == turn(firing, j) }) else return
  j = range_list(0, all[other].holds.size + 1).first_where(it => line == turn(all[other], it))
    else return
  all_turns_go_by_time(all, kitchen, 0, 0, other, j)
  all_turns_go_by_time(all, kitchen, other, j, at, i)
  if i < all[at].holds.size { all_turns_go_by_time(all, kitchen, at, i + 1, other, j) }
  if at + 1 < all.size { all_turns_go_by_time(all, kitchen, at + 1, 0, other, j) }
}

proof fn is_last_turn(
  lines: [Instruction],
  all: [Firing],
  kitchen: Kitchen,
  at: Int,
  i: Int,
  moment: Int,
) {
  require lists(lines, all, kitchen) and 0 <= at < all.size and 0 <= i <= all[at].holds.size
  require turn(all[at], i).at < moment
  require if i < all[at].holds.size {
    moment <= turn(all[at], i + 1).at
  } else {
    at + 1 < all.size and moment <= all[at + 1].on_at
  }

  claim last_turn(lines, moment) == turn(all[at], i)

  last = all.size - 1
  if i < all[at].holds.size {
    all_turns_go_by_time(all, kitchen, at, i + 1, last, all[last].holds.size)
  } else {
    all_turns_go_by_time(all, kitchen, at + 1, 0, last, all[last].holds.size)
  }

  line = last_turn(lines, moment) else return
  nothing_comes_between(all, kitchen, at, i, line)
}

proof fn starts_cold(lines: [Instruction], all: [Firing], kitchen: Kitchen, at: Int) {
  require lists(lines, all, kitchen) and 0 <= at < all.size
  claim is_cold(lines, kitchen, all[at].on_at)

  if at > 0 {
    is_last_turn(lines, all, kitchen, at - 1, all[at - 1].holds.size, all[at].on_at)
  } else if last_turn(lines, all[0].on_at) is some(line) {
    all_turns_go_by_time(all, kitchen, 0, 0, all.size - 1, all[all.size - 1].holds.size)
    nothing_comes_between(all, kitchen, 0, 0, line)
  }
}

// The warmth some minutes after the dial is turned from a steady heat.
spec fn on_the_way(from: Heat, to: Heat, minutes: Int, kitchen: Kitchen) -> Int {
  if to > from {
    min(level(from, kitchen) + minutes * kitchen.cooling, level(to, kitchen))
  } else {
    max(level(from, kitchen) - minutes * kitchen.warming, level(to, kitchen))
  }
}

proof fn gets_there(from: Heat, to: Heat, minutes: Int, kitchen: Kitchen) {
  claim (from < to) == (level(from, kitchen) < level(to, kitchen))
  claim (from > to) == (level(from, kitchen) > level(to, kitchen))
  claim if minutes >= (to - from) * kitchen.warming {
    level(from, kitchen) + minutes * kitchen.cooling >= level(to, kitchen)
  }

  claim if minutes >= (from - to) * kitchen.cooling {
    level(from, kitchen) - minutes * kitchen.warming <= level(to, kitchen)
  }
}

proof fn follows_the_holds(
  lines: [Instruction],
  all: [Firing],
  kitchen: Kitchen,
  at: Int,
  i: Int,
  moment: Int,
) {
  require lists(lines, all, kitchen) and 0 <= at < all.size and 0 <= i < all[at].holds.size
  require moment <= all[at].holds[i].end and moment <= all[at].off_at
  require if i == 0 { all[at].holds[0].start <= moment } else { all[at].holds[i - 1].end < moment }

  spec holds = all[at].holds
  claim if holds[i].start <= moment {
    warmth_at(lines, kitchen, moment) == level(holds[i].heat, kitchen)
  }

  claim if i > 0 {
    warmth_at(lines, kitchen, moment)
      == on_the_way(holds[i - 1].heat, holds[i].heat, moment - holds[i - 1].end, kitchen)
  }

  is_last_turn(lines, all, kitchen, at, i, moment)
  if i == 0 {
    starts_cold(lines, all, kitchen, at)
  } else {
    follows_the_holds(lines, all, kitchen, at, i - 1, holds[i - 1].end)
    gets_there(holds[i - 1].heat, holds[i].heat, moment - holds[i - 1].end, kitchen)
  }
}

// If the holds on both sides of a change suit a bake, so does the change.
proof fn changes_in_range(from: Hold, to: Hold, bake: Bake, kitchen: Kitchen, moment: Int) {
  require from.suits(bake, kitchen) and to.suits(bake, kitchen)
  require to.start - from.end == kitchen.minutes_to_change(from.heat, to.heat)
  require from.end < moment < to.start and bake.start <= moment <= bake.end
  claim level(bake.range.low, kitchen)
    <= on_the_way(from.heat, to.heat, moment - from.end, kitchen)
    <= level(bake.range.high, kitchen)

  gets_there(from.heat, bake.range.low, moment - from.end, kitchen)
  gets_there(from.heat, bake.range.high, moment - from.end, kitchen)
  gets_there(bake.range.low, to.heat, to.start - moment, kitchen)
  gets_there(bake.range.high, to.heat, to.start - moment, kitchen)
}

// The hold that the oven is at, or on its way to.
spec fn hold_at(firing: Firing, moment: Int) -> Int {
  firing.holds.find_where(hold => moment <= hold.end) else 0
}

proof fn stays_in_range(
  lines: [Instruction],
  all: [Firing],
  kitchen: Kitchen,
  at: Int,
  bake: Bake,
  moment: Int,
) {
  require lists(lines, all, kitchen) and 0 <= at < all.size
  require all[at].serves(bake, kitchen) and bake.start <= moment <= bake.end
  claim is_in_range(lines, kitchen, bake.range, moment)

  (holds, i) = (all[at].holds, hold_at(all[at], moment))
  follows_the_holds(lines, all, kitchen, at, i, moment)
  if moment < holds[i].start {
    changes_in_range(holds[i - 1], holds[i], bake, kitchen, moment)
  }
}

pub proof fn bakes_in_range(
  lines: [Instruction],
  all: [Firing],
  bookings: [Booking],
  kitchen: Kitchen,
  booking: Booking,
  moment: Int,
) {
  require are_in_order(lines) and has_the_turns(lines, all)
  require are_right_for(all, bookings, kitchen) and bookings.has(booking)
  claim if Bake.of(booking, kitchen) is some(bake) and bake.start <= moment <= bake.end {
    is_in_range(lines, kitchen, bake.range, moment)
  }

  bake = Bake.of(booking, kitchen) else return
  prove every at, firing in all {
    if firing.serves(bake, kitchen) and bake.start <= moment <= bake.end {
      is_in_range(lines, kitchen, bake.range, moment)
    }
  } by {
    stays_in_range(lines, all, kitchen, at, bake, moment)
  }
}

// One firing takes in both of two oven steps, if the first goes straight on to the second.
pub proof fn stays_on(
  lines: [Instruction],
  all: [Firing],
  bookings: [Booking],
  kitchen: Kitchen,
  first: Booking,
  second: Booking,
  moment: Int,
) {
  require are_in_order(lines) and has_the_turns(lines, all)
  require are_right_for(all, bookings, kitchen) and bookings.has(first) and bookings.has(second)
  require first.end == second.start and second.start <= moment <= second.end
  claim if Bake.of(first, kitchen) is not none and Bake.of(second, kitchen) is not none {
    warmth_at(lines, kitchen, moment) is not none
  }

  before = Bake.of(first, kitchen) else return
  bake = Bake.of(second, kitchen) else return
  prove any firing in all { firing.serves(before, kitchen) }
  prove every at, firing in all {
    if firing.serves(bake, kitchen) and every i in 0..at { all[i].off_at < second.start } {
      warmth_at(lines, kitchen, moment) is not none
    }
  } by {
    prove firing.holds[0].start <= moment
    follows_the_holds(lines, all, kitchen, at, hold_at(firing, moment), moment)
  }
}

pub proof fn one_turn_at_a_time(all: [Firing], kitchen: Kitchen, a: Instruction, b: Instruction) {
  require can_be_followed(all, kitchen) and is_a_turn(a, all) and is_a_turn(b, all)
  claim a == b or a.at != b.at

  at = all.find_where(firing => any j in 0..=firing.holds.size { a == turn(firing, j) }) else return
  i = range_list(0, all[at].holds.size + 1).first_where(it => a == turn(all[at], it)) else return
  nothing_comes_between(all, kitchen, at, i, b)
  if i < all[at].holds.size { turns_go_by_time(all[at], kitchen, i, i + 1) }
}

// Every turn but the last switching off comes before the last dish is out.
pub proof fn switching_off_comes_last(all: [Firing], kitchen: Kitchen) {
  require can_be_followed(all, kitchen)
  claim every firing in all {
    every i in 0..=firing.holds.size {
      turn(firing, i).at < all[all.size - 1].off_at
        or turn(firing, i) == Instruction { at: all[all.size - 1].off_at, action: :switch_off }
    }
  }

  prove every at, firing in all {
    every i in 0..=firing.holds.size {
      turn(firing, i).at < all[all.size - 1].off_at
        or (at == all.size - 1 and i == firing.holds.size)
    }
  } by {
    all_turns_go_by_time(all, kitchen, at, i, all.size - 1, all[all.size - 1].holds.size)
  }
}
