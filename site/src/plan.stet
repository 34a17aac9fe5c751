// The plan that's on the page. It's saved in the browser, and only `change` alters it.
import storage
import ./recipes
import ./rules/clashes { find }
import ./rules/dial
import ./rules/meal { Meal }

live store = storage.slot("meal", recipes.sample_meal())

pub live shown: Meal = @store.value
pub live bookings = @shown.bookings()
pub live clashes = find(@bookings, @shown.kitchen)
pub live going_cold = @shown.going_cold()
pub live firings = dial.firings(@bookings, @shown.kitchen)

pub fn change(make_change: fn(edit Meal)) {
  // A tab that was asleep may have missed another tab's work, and mustn't save over it.
  @store.read_again()
  var next = copy @store.value
  make_change(edit next)
  @store.set(next)
}
