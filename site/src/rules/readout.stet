// What the oven's display shows at any minute of the rehearsal.
import ./dial { Firing }
import ./heat { Heat }

pub type Reading = off | warming(to: Heat) | cooling(to: Heat) | steady(at: Heat)

pub fn reading(all: [Firing], minute: Int) -> Reading {
  firing = all.first_where(it => it.on_at <= minute < it.off_at) else return :off
  index = firing.holds.find_where(hold => minute < hold.end) else return :off
  hold = firing.holds[index]
  if hold.start <= minute { return :steady(hold.heat) }
  is_cooling = index > 0 and firing.holds[index - 1].heat > hold.heat
  if is_cooling { :cooling(hold.heat) } else { :warming(hold.heat) }
}
