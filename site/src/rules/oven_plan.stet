// All that the cook does with the oven, which is what the list, the heat lane and the rehearsal
// show.
import ./dial { Firing }
import ./meal { Meal }
import ./plates { Plates }

// If the plates are warmed, the oven is turned down for them where the last firing would go off.
pub data OvenPlan { firings: List<Firing>, plates: Plates }

pub fn OvenPlan.of(meal: Meal) -> OvenPlan {
  spec bookings = meal.bookings()
  claim meal.bookings() returns _ and dial.firings(bookings, meal.kitchen) returns _
  claim result.firings == dial.firings(bookings, meal.kitchen)
  claim result.plates.are_warmed_when_due(bookings, meal)
  claim if result.plates is :warmed(warming) {
    result.firings.last() is some(last) and warming.goes_on_from(last, meal.kitchen)
  }

  firings = dial.firings(meal.bookings(), meal.kitchen)
  plates = if firings.last() is some(last) { Plates.after(last, meal) } else { :not_due }
  OvenPlan { firings, plates }
}
