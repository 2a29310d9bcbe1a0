// Puts frequent choices within quicker reach.
part proofs/weighting

import ./controls { Control }
import ./tree { Group, Item }

// Puts the most used item first in every group. No other order of the same groups takes fewer steps
// on average. Items that are used equally often stay in the order that they had.
pub fn reorder(item: Item) -> Item {
  claim has_same_groups(result, item)
  claim is_most_used_first(result)
  claim total_steps(result) <= total_steps(item)
  claim total_uses(result) == total_uses(item)
  claim every id: Text { result.copies(id) == item.copies(id) }
  claim is_permutation(result.controls(), item.controls())

  :group(group) = item else return item
  items = group.items.map(inner => reorder(inner))
  prove items.map(inner => total_uses(inner)) == group.items.map(inner => total_uses(inner))
  sorted = most_used_first(items)
  proof permutation_flat_map(items, group.items, inner => inner.controls())
  proof tree.shuffling_keeps_controls(sorted, items)
  :group(Frozen.of(Group { items: sorted }))
}

fn most_used_first(items: [Item]) -> List<Item> {
  claim is_permutation(result, items)
  claim has_falling_uses(result)
  claim turns_among(result.map(item => total_uses(item)))
    <= turns_among(items.map(item => total_uses(item)))

  // Each item's uses are added up once, and not for each comparison.
  counted = items.map(item => (uses(item), item))
  spec unsorted = counted
  ranked = counted.sorted_by(pair => -pair.0)
  prove every pair in unsorted { pair.0 == total_uses(pair.1) }
  prove every pair in ranked { pair.0 == total_uses(pair.1) }

  prove identical(unsorted.map(pair => pair.1), items)
  sorted = ranked.map(pair => pair.1)
  proof most_used_first_is_best(
    sorted.map(item => total_uses(item)),
    items.map(item => total_uses(item)),
  )
  sorted
}

fn uses(item: Item) -> i128 {
  claim result == total_uses(item)

  match item {
    :control(control) => control.uses
    :group(group) => group.items.sum(inner => uses(inner))
  }
}

// The mean number of turns of the highlight that it takes to choose a control, if each is chosen
// as often as it has been. There's no mean until something has been used.
pub fn expected_steps(whole: Item) -> F64? {
  total = uses(whole)
  if total == 0 { return none }

  // A lone control is in no group, but it still takes a turn.
  if whole is :control(_) { 1.0 } else { F64(steps_for_all_uses(whole)) / F64(total) }
}

fn steps_for_all_uses(item: Item) -> i128 {
  claim result == total_steps(item)

  :group(group) = item else return 0
  var steps: i128 = 0
  for at, inner in group.items {
    invariant steps
      == turns_among(group.items[..at].map(each => total_uses(each)))
        + group.items[..at].sum(each => total_steps(each))

    steps += (at + 1) * uses(inner) + steps_for_all_uses(inner)
  }

  steps
}

// Whether two items differ only in the order inside their groups.
pub spec fn has_same_groups(item: Item, other: Item) -> Bool {
  :group(group) = item else return identical(item, other)
  other is :group(theirs) and theirs.items.size == group.items.size and every inner in group.items {
    any twin in theirs.items { has_same_groups(inner, twin) }
  }
}

// Whether no item comes before one that's used more, in this group or in any inside it.
pub spec fn is_most_used_first(item: Item) -> Bool {
  :group(group) = item else return true
  has_falling_uses(group.items) and every inner in group.items { is_most_used_first(inner) }
}

spec fn has_falling_uses(items: [Item]) -> Bool {
  every j in 0..items.size {
    every i in 0..j { total_uses(items[i]) >= total_uses(items[j]) }
  }
}

spec fn total_uses(item: Item) -> Int {
  match item {
    :control(control) => control.uses
    :group(group) => group.items.sum(inner => total_uses(inner))
  }
}

// The steps that it would take inside this item to repeat every past use of its controls. Divided
// by the uses, which reordering doesn't change, it's the expected number of steps.
pub spec fn total_steps(item: Item) -> Int {
  match item {
    :control(_) => 0
    :group(group) => turns_among(group.items.map(inner => total_uses(inner)))
      + group.items.sum(inner => total_steps(inner))
  }
}

// The steps that it takes inside this item to choose one control.
pub spec fn steps_to(item: Item, id: Str) -> Int {
  claim result >= 0

  :group(group) = item else return 0
  place = place_of(group.items, id) else return 0
  place + 1 + steps_to(group.items[place], id)
}

pub spec fn weighted_steps(whole: Item, all: [Control]) -> Int {
  all.sum(control => control.uses * steps_to(whole, control.id))
}

pub spec fn place_of(items: [Item], id: Str) -> Int? {
  items.find_where(item => item.copies(id) > 0)
}

// In a group, each use of the nth item takes n turns.
spec fn turns_among(counts: [Int]) -> Int {
  last = counts.last() else return 0
  turns_among(counts[..counts.size - 1]) + counts.size * last
}

// Each item after one that's removed moves up a place.
proof fn turns_without(counts: [Int], at: Int, least: Int) {
  require 0 <= at < counts.size, counts[at] == least, every count in counts { count >= least }
  claim turns_among(counts) >= turns_among(counts.without(at)) + counts.size * least

  end = counts.size - 1
  if at < end { turns_without(counts[..end], at, least) }
}

// By induction: the least used item is last in `sorted`, and can do no better anywhere else.
proof fn most_used_first_is_best(sorted: [Int], other: [Int]) {
  require is_permutation(sorted, other)
  require every j in 0..sorted.size {
    every i in 0..j { sorted[i] >= sorted[j] }
  }

  claim turns_among(sorted) <= turns_among(other)

  if sorted.last() is some(least) {
    if other.find_where(count => count == least) is some(at) {
      turns_without(other, at, least)
      most_used_first_is_best(sorted[..sorted.size - 1], other.without(at))
    }
  }
}
