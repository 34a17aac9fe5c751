import ./examples { single }
import ./meal { Meal }
import ./shorthand { oven_at }

test "the reading says where the oven is heading" {
  dishes = [single(-60, -40, oven_at(400, 400)), single(-20, 0, oven_at(350, 350))]
  oven = OvenPlan.of(Meal { dishes })
  expect [-76, -75, -60, -31, -30, -20, 0].map(minute => reading(oven, minute))
    == [:off, :warming(8), :steady(8), :steady(8), :cooling(6), :steady(6), :off]
}
