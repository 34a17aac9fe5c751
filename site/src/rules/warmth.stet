// How warm the oven is for a cook who does what the list says. This is the oven that the claims
// speak of. It reads only the list's lines and the kitchen's speeds, and none of the plan.
import ./dial { Firing, Hold, are_right_for, can_be_followed }
import ./heat { Heat, Range, hottest }
import ./instructions { Instruction, are_in_order, is_a_turn, turn }
import ./kitchen { Kitchen }
import ./meal { Booking }
import ./oven { Bake }
import ./plates { plates_heat }

part proofs/warmth

// In these units the oven gains `cooling` a minute, or loses `warming`, with no fractions.
spec fn level(heat: Heat, kitchen: Kitchen) -> Int { heat * kitchen.warming * kitchen.cooling }

// It's none while the oven is off or still preheating, and after a line that makes no sense, such
// as one that turns it up to a lower heat.
pub spec fn warmth_at(lines: [Instruction], kitchen: Kitchen, moment: Int) -> Int? {
  decreases max(0, moment - Int.min_value())

  line = last_turn(lines, moment) else return none
  minutes = moment - line.at
  if line.action is :preheat(heat) {
    is_ready = is_cold(lines, kitchen, line.at) and minutes >= kitchen.preheating
    return if is_ready { level(heat, kitchen) } else { none }
  }

  from = warmth_at(lines, kitchen, line.at) else return none
  match line.action {
    :turn_up(heat) if from < level(heat, kitchen) =>
      min(from + minutes * kitchen.cooling, level(heat, kitchen))
    :turn_down(heat) if from > level(heat, kitchen) =>
      max(from - minutes * kitchen.warming, level(heat, kitchen))
    :warm_plates => max(from - minutes * kitchen.warming, level(plates_heat, kitchen))
    else => none
  }
}

pub spec fn is_in_range(lines: [Instruction], kitchen: Kitchen, range: Range, moment: Int) -> Bool {
  warmth_at(lines, kitchen, moment) is some(warmth)
    and level(range.low, kitchen) <= warmth <= level(range.high, kitchen)
}

// It hasn't been on yet, or it has been off for long enough to go right down.
spec fn is_cold(lines: [Instruction], kitchen: Kitchen, moment: Int) -> Bool {
  line = last_turn(lines, moment) else return true
  line.action is :switch_off and line.at + hottest * kitchen.cooling <= moment
}

spec fn last_turn(lines: [Instruction], moment: Int) -> Instruction? {
  lines.last_where(line => line.action.is_for_the_dial() and line.at < moment)
}
