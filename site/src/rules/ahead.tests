import ./away { Away }
import ./dish { Step }
import ./examples { church, dish_of, lunch, single }
import ./shorthand { oven_at }

test "a dish that keeps is made early enough for the oven to go off while the cook is out" {
  souffle = Step { name: "Bake", minutes: 10, place: oven_at(350, 350), can_wait: 0 }
  out = Away {
    ..church,
    leaves_at: 12 * 60 + 30,
    returns_at: 12 * 60 + 35,
    oven_may_stay_on: false,
  }

  meal =
    lunch([single(-10, 0, oven_at(350, 350, :two_shelves)), dish_of("Souffle", [souffle])], [out])
  starts = keepers_first(meal, 0, 0) else panic("there's room")
  expect starts.map(it => it[0]) == [-95, -10]
}
