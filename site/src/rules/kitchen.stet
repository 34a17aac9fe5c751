// What the dishes have to share: one cook, a hob and one oven.
import json { Json }
import ./heat { Heat, Scale, hottest }

pub type Shelves = Int where 1 <= it <= 6, "Enter from 1 to 6 shelves."
pub type Burners = Int where 1 <= it <= 8, "Enter from 1 to 8 burners."
pub type Delay = Int where 1 <= it <= 60, "Enter from 1 to 60 minutes."

// `warming` and `cooling` are the minutes that the oven takes to go up or down by one mark.
pub data Kitchen {
  shelves: Shelves = 2,
  burners: Burners = 4,
  preheating: Delay = 15,
  warming: Delay = 3,
  cooling: Delay = 5,
  scale: Scale = :fahrenheit,
  warms_plates: Bool = false,
}

pub Kitchen is Json

pub type Resource = hands | burners | shelves

// Hands are counted in pairs, and shelves in halves.
pub fn Kitchen.capacity(self, resource: Resource) -> Int {
  match resource {
    :hands => 1
    :burners => @burners
    :shelves => 2 * @shelves
  }
}

pub fn Kitchen.minutes_to_change(self, from: Heat, to: Heat) -> Int {
  if to > from { (to - from) * @warming } else { (from - to) * @cooling }
}

// From one end of the dial to the other, whichever way is slower.
pub fn Kitchen.longest_change(self) -> Int { hottest * max(@warming, @cooling) }

expect Kitchen {}.minutes_to_change(5, 9) == 12
expect Kitchen {}.minutes_to_change(9, 5) == 20
expect Kitchen {}.minutes_to_change(5, 5) == 0
