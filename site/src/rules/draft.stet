// A dish while it's being edited, when it may be half filled in.
import ./dish { Dish, Minutes, Place, Room, Step, Wait }
import ./heat { Heat, Range }

pub table Spot | label: Str {
  counter      | "On the counter"
  burner       | "On a burner"
  oven         | "In the oven"
}

// The oven's fields are kept whatever the spot, so that trying another spot doesn't lose them.
// `wait` isn't edited. It carries the cook's layout through an edit.
pub data DraftStep {
  key id: Int,
  name: Text = "",
  minutes: Minutes? = 10,
  needs_hands: Bool = false,
  spot: Spot = :counter,
  low: Heat = 6,
  high: Heat = 7,
  room: Room = :one_shelf,
  can_wait: Wait? = 15,
  wait: Int = 0,
}

pub data Draft { name: Text, emoji: Text, steps: List<DraftStep> }

pub type Mistake = no_name | name_taken | no_steps | unfinished_step(number: Int) | too_long

pub fn Draft.blank() -> Draft {
  Draft { name: "", emoji: "🍲", steps: [DraftStep { id: 0 }] }
}

pub fn Draft.of(dish: Dish) -> Draft {
  steps = List.filled_by(dish.steps.size, index => draft_step(dish, index))
  Draft { name: dish.name, emoji: dish.emoji, steps }
}

fn draft_step(dish: Dish, index: Size) -> DraftStep {
  Step { name, minutes, needs_hands, place, can_wait } = dish.steps[index]
  plain = DraftStep {
    id: index,
    name,
    minutes,
    needs_hands,
    can_wait,
    wait: dish.wait_after(index),
  }

  match place {
    :counter => plain
    :burner => DraftStep { ..plain, spot: :burner }
    :oven(range, room) => DraftStep { ..plain, spot: :oven, low: range.low, high: range.high, room }
  }
}

// Returns the new step's id.
pub fn Draft.add_step(edit self) -> Int {
  id = (@steps.map(step => step.id).max() else 0) + 1
  @steps.push(DraftStep { id })
  id
}

// The list tells dishes apart by name, so this one's can't be among `other_names`.
pub fn Draft.finish(self, other_names: [Text]) -> Dish fails Mistake {
  name = @name.trim()
  if name.is_empty() { fail Mistake.no_name }
  if other_names.has(name) { fail Mistake.name_taken }
  if @steps.is_empty() { fail Mistake.no_steps }

  var steps = List<Step>()
  for i, step in @steps {
    steps.push(step.finish() else fail Mistake.unfinished_step(i + 1))
  }

  var dish = Dish(name, @emoji, steps) else fail Mistake.too_long

  // If the old waits no longer fit in a week, the dish goes without them.
  starts = List.filled_by(steps.size, i => dish.starts[i] - @steps[i..].sum(step => step.wait))
  dish.retime(starts)
  dish
}

fn DraftStep.finish(self) -> Step? {
  if @name.is_blank() { return none }
  place: Place = match @spot {
    :counter => :counter
    :burner => :burner
    :oven => :oven(Range { low: min(@low, @high), high: max(@low, @high) }, @room)
  }

  Step {
    name: @name.trim(),
    minutes: try @minutes,
    needs_hands: @needs_hands,
    place,
    can_wait: @can_wait,
  }
}
