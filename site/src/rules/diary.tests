import ./clashes
import ./examples { FewDishes, Outing, sketched, with_outings }

test "the search finds fault with a layout just when it clashes with an away time" (
  dishes: FewDishes,
  outings: List<Outing>,
  kitchen: Kitchen,
) {
  meal = with_outings(Meal { ..sketched(dishes), kitchen }, outings)
  expect (Diary.of(meal).faults(meal.bookings(), kitchen) > 0)
    == clashes.in_meal(meal).any(clash => clash.cause is :away(_))
}
