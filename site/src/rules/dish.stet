// A dish, its steps and their times. Every time is in minutes from dinner, so dinner is at 0 and
// half an hour before it is -30. Changing the time of dinner then moves the whole plan.
import json { Json }
import ./heat { Range }

part proofs/dish

// A plan reaches back a week at most, which is enough to thaw a turkey.
pub const longest_plan = 7 * 24 * 60

pub type Minutes = Int where 1 <= it <= longest_plan, "Enter whole minutes, from 1 up to a week."
pub type Wait = Int where 0 <= it <= longest_plan

// Room in the oven is counted in half shelves, since two small dishes can sit side by side.
pub table Room  | halves: Size | label: Str {
  half_shelf    | 1            | "half a shelf"
  one_shelf     | 2            | "one shelf"
  two_shelves   | 4            | "two shelves"
  three_shelves | 6            | "three shelves"
}

pub type Place = counter | burner | oven(range: Range, room: Room)

// `can_wait` is how long the result keeps before the next step, or before dinner if this is the
// last. It's none for something that keeps as long as you like.
pub data Step {
  name: Text,
  minutes: Minutes,
  needs_hands: Bool = false,
  place: Place = :counter,
  can_wait: Wait? = none,
}

pub type Dish {
  pub readonly name: Text,
  pub readonly emoji: Text,
  pub readonly steps: List<Step>,
  pub readonly starts: List<Int>,
}
  claim not @steps.is_empty() and are_in_order(@steps, @starts)

pub Room is Json
pub Place is Json
pub Step is Json
pub Dish is Json

// Each step ends before any later one starts, and all of them end by dinner.
fn are_in_order(steps: [Step], starts: [Int]) -> Bool {
  claim result
    == (starts.size == steps.size and every i in 0..steps.size {
      -longest_plan <= starts[i]
        and starts[i] + steps[i].minutes <= 0
        and every later in i + 1..steps.size { starts[i] + steps[i].minutes <= starts[later] }
    })

  if starts.size != steps.size { return false }
  for i, step in steps {
    if not (-longest_plan <= starts[i] <= -step.minutes) { return false }
    if i > 0 and starts[i] < starts[i - 1] + steps[i - 1].minutes { return false }
  }

  true
}

// Lays the steps out backward from dinner. Returns none if there are no steps, or if they take
// longer than a plan can be.
pub fn Dish.new(name: Str, emoji: Str, steps: [Step]) -> Dish? {
  claim if result is some(dish) {
    dish.steps == steps and dish.work_before(steps.size) <= longest_plan
  }

  starts = pulled_back(steps, List.filled(steps.size, 0))
  if steps.is_empty() or not are_in_order(steps, starts) { return none }
  dish = Dish { name, emoji, steps, starts }
  proof work_fits(dish, steps.size)
  dish
}

// Works back from dinner, and starts each step earlier than was wished if it wouldn't end in time.
fn pulled_back(steps: [Step], take starts: List<Int>) -> List<Int> {
  require starts.size == steps.size
  claim result.size == steps.size
  claim every i, step in steps {
    result[i] == min(old starts[i], (result.get(i + 1) else 0) - step.minutes)
  }

  var deadline = 0
  for i in reverse 0..steps.size {
    invariant deadline == (starts.get(i) else 0) and starts[..i] == (old starts)[..i]

    starts[i] = min(starts[i], deadline - steps[i].minutes)
    deadline = starts[i]
  }

  starts
}

pub fn Dish.end(self, index: Size) -> Int { @starts[index] + @steps[index].minutes }

// How long a step's result sits before the next step, or before dinner.
pub fn Dish.wait_after(self, index: Size) -> Int {
  claim result >= 0

  (@starts.get(index + 1) else 0) - @end(index)
}

// The range of the step before, if that's in the oven and goes straight on to this one.
pub fn Dish.straight_from(self, index: Size) -> Range? {
  if index == 0 or @wait_after(index - 1) > 0 { return none }
  :oven(range, _) = @steps[index - 1].place else return none
  range
}

// By how many minutes a step's result outstays the time that it can wait.
pub fn Dish.overdue(self, index: Size) -> Int {
  limit = @steps[index].can_wait else return 0
  max(0, @wait_after(index) - limit)
}

pub spec fn Dish.is_retiming_of(self, other: Dish) -> Bool {
  @steps == other.steps and identical(self, Dish { ..other, starts: @starts })
}

// Gives the steps new times, unless those would put them out of order.
pub fn Dish.retime(edit self, starts: [Int]) -> ignorable Bool {
  claim result == are_in_order(@steps, starts)
  claim @is_retiming_of(old self)
  claim @starts == if result { starts } else { old @starts }

  if not are_in_order(@steps, starts) { return false }
  @starts = starts
  true
}

// Moves a step as near to `start` as dinner allows, pushing along any steps in its way. A move
// that would reach back further than a plan can is ignored.
pub fn Dish.move_step(edit self, index: Size, start: Int) {
  require index < @steps.size
  claim @is_retiming_of(old self)
  claim is_dragged(self, old self, index, start)

  var wished = copy @starts
  wished[index] = start
  for later in index + 1..@steps.size {
    invariant wished[index] == start and every i in 0..index { wished[i] == @starts[i] }
    invariant every i in later..@steps.size { wished[i] == @starts[i] }
    invariant every i in index + 1..later { wished[i] == @start_after(i, wished[i - 1]) }

    ready = wished[later - 1] + @steps[later - 1].minutes
    wished[later] = if @is_coupled(later - 1) { ready } else { max(wished[later], ready) }
  }

  // A step that wishes to start at dinner is pulled back until it just meets the next.
  for earlier in 0..index {
    if @is_coupled(earlier) { wished[earlier] = 0 }
  }

  spec wishes = wished
  starts = pulled_back(@steps, wished)
  proof lands(self, index, start, wishes, starts)
  @retime(starts)
}

// Where a drag leaves every step. The one that's dragged lands where it's put, or else as late as
// the rest of the dish allows, and each of the others goes by its neighbor on that side.
pub spec fn is_dragged(after: Dish, before: Dish, moved: Size, start: Int) -> Bool {
  require moved < before.steps.size and after.steps == before.steps

  if start - before.work_before(moved) < -longest_plan { return after.starts == before.starts }
  before.is_laid_around(after.starts, moved, start)
}

spec fn Dish.is_laid_around(self, starts: [Int], moved: Size, start: Int) -> Bool {
  require moved < @steps.size and starts.size == @steps.size

  starts[moved] == min(start, @work_before(moved) - @work_before(@steps.size))
    and every i in 0..moved { starts[i] == @start_before(i, starts[i + 1]) }
    and every i in moved + 1..@steps.size { starts[i] == @start_after(i, starts[i - 1]) }
}

// A step stays where it was, unless the next one runs into it or it's coupled to that.
spec fn Dish.start_before(self, index: Size, next_start: Int) -> Int {
  require index < @steps.size

  touching = next_start - @steps[index].minutes
  if @is_coupled(index) { touching } else { min(@starts[index], touching) }
}

spec fn Dish.start_after(self, index: Size, last_start: Int) -> Int {
  require 0 < index < @steps.size

  touching = last_start + @steps[index - 1].minutes
  if @is_coupled(index - 1) { touching } else { max(@starts[index], touching) }
}

// A step that's moved ahead of its whole dish takes along those before it and those coupled to it.
pub spec fn Dish.is_taken_along(self, moved: Size, other: Int) -> Bool {
  require other < @steps.size

  every i in moved..other { @is_coupled(i) }
}

// Where that leaves another step. Those that are taken along have no waits between them.
pub spec fn Dish.start_ahead(self, moved: Size, start: Int, other: Int) -> Int {
  require moved < @steps.size and 0 <= other < @steps.size

  if @is_taken_along(moved, other) {
    start + @work_before(other) - @work_before(moved)
  } else {
    @starts[other]
  }
}

pub spec fn Dish.work_before(self, index: Int) -> Int {
  require 0 <= index <= @steps.size

  @steps[..index].sum(step => step.minutes)
}

pub spec fn is_taken_ahead(after: Dish, before: Dish, moved: Size, start: Int) -> Bool {
  require moved < before.steps.size and after.steps == before.steps

  if start - before.work_before(moved) < -longest_plan { return after.starts == before.starts }
  every i in 0..before.steps.size { after.starts[i] == before.start_ahead(moved, start, i) }
}

// A step whose result can't wait at all moves as one with the next, unless they're apart already.
pub fn Dish.is_coupled(self, index: Size) -> Bool {
  claim result == (@steps[index].can_wait == 0 and @overdue(index) == 0)

  @steps[index].can_wait == 0 and @wait_after(index) == 0
}

// Takes out every wait, so that the dish is ready just as dinner is served.
pub fn Dish.close_up(edit self) {
  claim @is_retiming_of(old self)
  claim every i in 0..@steps.size { @wait_after(i) == 0 }

  @move_step(0, 0)
}
