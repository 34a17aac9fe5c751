import ./examples { at, chore, church, lunch, single }
import ./shorthand { oven_at }

test "an all-clear plan has nothing left over" {
  expect Leftovers.of(lunch([chore(-10, 0)], [church])) == Leftovers {}
}

test "a dish that's too big isn't put down to the week, or to an away time" {
  dishes = [chore(-10, 0), single(-60, 0, oven_at(350, 350, :three_shelves))]
  expect Leftovers.of(lunch(dishes, [church])) == Leftovers { too_big: 1 }
}

test "steps that still clash are put down to an away time only if they'd fit in a week" {
  expect Leftovers.of(lunch([chore(-10, 0), chore(-10, 0)], [church]))
    == Leftovers { is_away_time_in_the_way: true }
  smoking = single(-6000, 0, oven_at(200, 200, :two_shelves))
  expect Leftovers.of(lunch([smoking, smoking], [church])) == Leftovers { is_week_full: true }
}

test "a step that needs the cook while she's out is put down to the away time" {
  expect Leftovers.of(lunch([chore(at(9, 30), at(9, 40))], [church]))
    == Leftovers { is_away_time_in_the_way: true }
}
