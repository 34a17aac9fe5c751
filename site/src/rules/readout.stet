// What the oven's display shows at any minute of the rehearsal.
import ./heat { Heat }
import ./oven_plan { OvenPlan }
import ./plates { plates_heat }

pub type Reading = off | warming(to: Heat) | cooling(to: Heat) | steady(at: Heat)

pub fn reading(oven: OvenPlan, minute: Int) -> Reading {
  firing = oven.firings.first_where(it => it.on_at <= minute < it.off_at)
    else return with_no_firing(oven, minute)
  index = firing.holds.find_where(hold => minute < hold.end) else return :off
  hold = firing.holds[index]
  if hold.start <= minute { return :steady(hold.heat) }
  is_cooling = index > 0 and firing.holds[index - 1].heat > hold.heat
  if is_cooling { :cooling(hold.heat) } else { :warming(hold.heat) }
}

// The oven is off, unless the plates are in it.
fn with_no_firing(oven: OvenPlan, minute: Int) -> Reading {
  :warmed(warming) = oven.plates else return :off
  if not (warming.in_at <= minute < 0) { return :off }
  if minute < warming.cooled_at { :cooling(plates_heat) } else { :steady(plates_heat) }
}
