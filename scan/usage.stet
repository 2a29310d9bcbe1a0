// Puts frequent choices within quicker reach.
import ./tree { Group, Item }

// Puts the most used item first in every group. No other order of the same groups takes fewer steps
// on average. Items that are used equally often stay in the order that they had.
pub fn reorder(item: Item) -> Item {
  :group(group) = item else return item
  items = group.items.map(inner => reorder(inner))
  :group(Frozen.of(Group { items: items.sorted_by(inner => -uses(inner)) }))
}

fn uses(item: Item) -> i128 {
  match item {
    :control(control) => control.uses
    :group(group) => group.items.sum(inner => uses(inner))
  }
}

// The mean number of turns of the highlight that it takes to choose a control, if each is chosen
// as often as it has been. There's no mean until something has been used.
pub fn expected_steps(whole: Item) -> F64? {
  total = uses(whole)
  if total == 0 { return none }

  // A lone control is in no group, but it still takes a turn.
  if whole is :control(_) { 1.0 } else { steps_for_all_uses(whole) / F64(total) }
}

fn steps_for_all_uses(item: Item) -> F64 {
  :group(group) = item else return 0.0
  var steps = 0.0
  for at, inner in group.items {
    steps += F64(at + 1) * F64(uses(inner)) + steps_for_all_uses(inner)
  }

  steps
}
