// Works out what to set the oven to, and when.
import ./heat { Heat, Range, hottest }
import ./kitchen { Kitchen }
import ./meal { Booking }
import ./oven { Bake, get_along }

// The oven is steady at `heat` from `start` to `end`, and then changes until the next hold starts.
pub data Hold { start: Int, end: Int, heat: Heat } where start <= end

// One spell with the oven on, from when it's switched on cold.
pub data Firing { on_at: Int, off_at: Int, holds: List<Hold> }

pub fn firings(bookings: [Booking], kitchen: Kitchen) -> List<Firing> {
  spells(bookings, kitchen).filter_map(spell => {
    found = holds(spell, kitchen)
    on_at = (try found.first()).start - kitchen.preheating
    Firing { on_at, off_at: try spell.map(bake => bake.end).max(), holds: found }
  })
}

pub type Reading = off | warming(to: Heat) | cooling(to: Heat) | steady(at: Heat)

pub fn reading(all: [Firing], minute: Int) -> Reading {
  firing = all.first_where(it => it.on_at <= minute < it.off_at) else return :off
  index = firing.holds.find_where(hold => minute < hold.end) else return :off
  hold = firing.holds[index]
  if hold.start <= minute { return :steady(hold.heat) }
  is_cooling = index > 0 and firing.holds[index - 1].heat > hold.heat
  if is_cooling { :cooling(hold.heat) } else { :warming(hold.heat) }
}

// Splits the bakes wherever the oven is empty for long enough to go right down and heat up again.
// Each spell has them in the order that they need their heats.
fn spells(bookings: [Booking], kitchen: Kitchen) -> List<List<Bake>> {
  long_idle = kitchen.minutes_to_change(hottest, 0) + kitchen.preheating
  var found = List<List<Bake>>(), busy_until = 0
  for booking in bookings.sorted_by(booking => booking.start) {
    bake = Bake.of(booking, kitchen) else continue
    if found.is_empty() or booking.start - busy_until >= long_idle {
      found.push([])
      busy_until = bake.end
    }

    found[found.size - 1].push(bake)
    busy_until = max(busy_until, bake.end)
  }

  found.map(spell => spell.sorted_by(bake => bake.start))
}

// The heat is changed as late and as little as it can be. If the bakes clash, no settings suit them
// all, and the oven goes to whichever needs it next.
fn holds(bakes: [Bake], kitchen: Kitchen) -> List<Hold> {
  spec is_clear = every a in bakes {
    every b in bakes { get_along(kitchen, a, b) }
  }

  claim if is_clear {
    every hold in result { suits(hold, bakes, kitchen) }
  }

  claim follow_on(result, kitchen)
  claim every bake in bakes {
    not result.is_empty()
      and result[0].start <= bake.start
      and bake.end <= result[result.size - 1].end
  }

  var found = List<Hold>()
  first_in = bakes.map(bake => bake.start).min() else return found
  last_out = bakes.map(bake => bake.end).max() else return found
  var heat = opening_heat(bakes)
  var now = first_in
  if most_urgent(bakes, kitchen, heat, first_in - 1) is some(next) {
    now = min(now, turn_by(next, kitchen, heat))
  }

  while most_urgent(bakes, kitchen, heat, now) is some(next) {
    invariant if is_clear {
      every hold in found { suits(hold, bakes, kitchen) }
    }

    invariant if is_clear { suits(Hold { start: now, end: now, heat }, bakes, kitchen) }
    invariant follow_on(found, kitchen)
    invariant if found.last() is some(last) {
      last.end + kitchen.minutes_to_change(last.heat, heat) == now
    }

    invariant (if found.is_empty() { now } else { found[0].start }) <= first_in

    end = max(now, turn_by(next, kitchen, heat))
    found.push(Hold { start: now, end, heat })
    wanted = next.range.nearest(heat)
    now = end + kitchen.minutes_to_change(heat, wanted)
    heat = wanted
  }

  found.push(Hold { start: now, end: max(now, last_out), heat })
  found
}

// The heat that suits the first bake and is nearest to what the later ones will want.
fn opening_heat(bakes: [Bake]) -> Heat {
  last = bakes.last() else return 0
  var heat: Heat = (last.range.low + last.range.high) / 2
  for bake in reverse bakes { heat = bake.range.nearest(heat) }
  heat
}

// The last minute at which the dial can leave `heat`, if the oven is to be ready for this bake.
fn turn_by(bake: Bake, kitchen: Kitchen, heat: Heat) -> Int {
  bake.start - kitchen.minutes_to_change(heat, bake.range.nearest(heat))
}

fn needs_a_turn(bake: Bake, heat: Heat, now: Int) -> Bool {
  bake.start > now and not bake.range.has(heat)
}

fn most_urgent(bakes: [Bake], kitchen: Kitchen, heat: Heat, now: Int) -> Bake? {
  claim if result is some(next) { bakes.has(next) and needs_a_turn(next, heat, now) }
  claim every bake in bakes {
    if needs_a_turn(bake, heat, now) {
      result is some(next) and turn_by(next, kitchen, heat) <= turn_by(bake, kitchen, heat)
    }
  }

  bakes.filter(bake => needs_a_turn(bake, heat, now)).min_by(bake => turn_by(bake, kitchen, heat))
}

// A hold suits a bake if it's within that bake's range, or is far enough off to change in between.
spec fn suits(hold: Hold, bakes: [Bake], kitchen: Kitchen) -> Bool {
  held = Bake { start: hold.start, end: hold.end, range: Range { low: hold.heat, high: hold.heat } }
  every bake in bakes { get_along(kitchen, held, bake) }
}

// Between two holds there's just the time that the oven takes to get from one to the other.
spec fn follow_on(all: [Hold], kitchen: Kitchen) -> Bool {
  every i in 1..all.size {
    all[i].start - all[i - 1].end == kitchen.minutes_to_change(all[i - 1].heat, all[i].heat)
  }
}
