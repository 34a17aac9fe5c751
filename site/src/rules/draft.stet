// A dish while it's being edited, when it may be half filled in.
import ./dish { Dish, Minutes, Place, Room, Step, Wait, longest_plan }
import ./heat { Heat, Range }

pub table Spot | label: Str {
  counter      | "On the counter"
  burner       | "On a burner"
  oven         | "In the oven"
}

// The oven's fields are kept whatever the spot, so that trying another spot doesn't lose them.
// `origin` isn't edited. It's the step's position in the original dish, or none if it's new.
pub data DraftStep {
  key id: Int,
  name: Text = "",
  minutes: Minutes? = 10,
  needs_hands: Bool = false,
  spot: Spot = :counter,
  low: Heat = 6,
  high: Heat = 7,
  room: Room = :one_shelf,
  can_wait: Wait? = 15,
  origin: Size? = none,
}

pub data Draft { name: Text, emoji: Text, steps: List<DraftStep>, original: Dish? = none }

pub type Mistake =
  | no_name
  | name_taken
  | no_steps
  | unfinished_step(number: Int)
  | backward_range(number: Int)
  | too_long

pub fn Draft.blank() -> Draft {
  Draft { name: "", emoji: "🍲", steps: [DraftStep { id: 0 }] }
}

pub fn Draft.of(dish: Dish) -> Draft {
  steps = List.filled_by(dish.steps.size, index => draft_step(dish, index))
  Draft { name: dish.name, emoji: dish.emoji, steps, original: dish }
}

fn draft_step(dish: Dish, index: Size) -> DraftStep {
  Step { name, minutes, needs_hands, place, can_wait } = dish.steps[index]
  plain = DraftStep { id: index, name, minutes, needs_hands, can_wait, origin: index }
  match place {
    :counter => plain
    :burner => DraftStep { ..plain, spot: :burner }
    :oven(range, room) => DraftStep { ..plain, spot: :oven, low: range.low, high: range.high, room }
  }
}

// Returns the new step's id.
pub fn Draft.add_step(edit self) -> Int {
  id = (@steps.map(step => step.id).max() else 0) + 1
  @steps.push(DraftStep { id })
  id
}

// The list tells dishes apart by name, so this one's can't be among `other_names`.
pub fn Draft.finish(self, other_names: [Text]) -> Dish fails Mistake {
  claim if succeeds {
    result.steps.size == @steps.size
      and every i, step in @steps { step.is_saved_as(result.steps[i]) }
  }

  claim if succeeds {
    result.steps.size == @steps.size
      and every i in 0..@steps.size { @is_in_place(result.steps, result.starts, i) }
  }

  name = @name.trim()
  if name.is_empty() { fail Mistake.no_name }
  if other_names.has(name) { fail Mistake.name_taken }
  if @steps.is_empty() { fail Mistake.no_steps }

  var steps = List<Step>()
  for i, step in @steps { steps.push(step.finish(i + 1)) }

  var dish = Dish(name, @emoji, steps) else fail Mistake.too_long
  dish.retime(@kept_starts(steps))
  dish
}

// Nothing that the cook entered has been changed for her, but for spaces around the name.
spec fn DraftStep.is_saved_as(self, step: Step) -> Bool {
  step.name == @name.trim()
    and step.minutes == @minutes
    and step.needs_hands == @needs_hands
    and step.can_wait == @can_wait
    and match step.place {
      :counter => @spot is :counter
      :burner => @spot is :burner
      :oven(range, room) =>
        @spot is :oven and range.low == @low and range.high == @high and room == @room
    }
}

// A step is where the rules for changing a dish put it. It ends later than it did only to go
// straight on, or because the steps before it fill the week right from its start.
spec fn Draft.is_in_place(self, steps: [Step], starts: [Int], index: Size) -> Bool {
  require index < @steps.size and @steps.size == steps.size == starts.size

  (end, next_start) = (starts[index] + steps[index].minutes, starts.get(index + 1) else 0)
  old_end = @end_to_keep(index) else return end == next_start
  is_pushed = starts[index] == steps[..index].sum(it => it.minutes) - longest_plan
  end == min(old_end, next_start) or (end > old_end and is_pushed)
}

// Works back from dinner. A step goes straight on to the next unless it keeps its old end, and
// always leaves room in the week for those before it.
fn Draft.kept_starts(self, steps: [Step]) -> List<Int> {
  proved require steps.size == @steps.size and steps.sum(it => it.minutes) <= longest_plan
  claim result.size == steps.size and fit_from(steps, result, 0)
  claim every i in 0..steps.size { @is_in_place(steps, result, i) }

  var starts = List.filled(steps.size, 0)
  for i, step in reverse steps {
    invariant starts.size == steps.size and fit_from(steps, starts, i)
    invariant (starts.get(i) else 0) >= steps[..i].sum(it => it.minutes) - longest_plan

    deadline = starts.get(i + 1) else 0
    end = min(@end_to_keep(i) else deadline, deadline)
    starts[i] = max(end - step.minutes, steps[..i].sum(it => it.minutes) - longest_plan)
  }

  starts
}

// From this one on, the steps are in order, and within the week before dinner.
spec fn fit_from(steps: [Step], starts: [Int], first: Int) -> Bool {
  require 0 <= first and starts.size == steps.size

  every i in first..steps.size {
    -longest_plan <= starts[i] <= -steps[i].minutes
      and every later in i + 1..steps.size { starts[i] + steps[i].minutes <= starts[later] }
  }
}

// When a step used to end, unless it's new, or led to what now follows it with no waiting.
fn Draft.end_to_keep(self, index: Size) -> Int? {
  (dish, origin) = (try @original, try @steps[index].origin)
  had_no_wait = match @follower(index) {
    :dinner => every i in origin..dish.steps.size { dish.wait_after(i) == 0 }
    :old_step(next) => origin < next and every i in origin..next { dish.wait_after(i) == 0 }
    :new_step => false
  }

  if had_no_wait { none } else { dish.end(origin) }
}

// What comes after a step now. An old step is known by its position in the original dish.
type Follower = dinner | old_step(Size) | new_step

fn Draft.follower(self, index: Size) -> Follower {
  next = @steps.get(index + 1) else return :dinner
  if next.origin is some(origin) { :old_step(origin) } else { :new_step }
}

fn DraftStep.finish(self, number: Int) -> Step fails Mistake {
  if @name.is_blank() { fail Mistake.unfinished_step(number) }
  minutes = @minutes else fail Mistake.unfinished_step(number)
  place: Place = match @spot {
    :counter => :counter
    :burner => :burner
    :oven if @low > @high => fail Mistake.backward_range(number)
    :oven => :oven(Range { low: @low, high: @high }, @room)
  }

  Step { name: @name.trim(), minutes, needs_hands: @needs_hands, place, can_wait: @can_wait }
}
