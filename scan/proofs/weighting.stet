// Why the steps to each control, weighted by its uses, add up to `total_steps`.
part of usage

pub proof fn steps_add_up(whole: Item, all: [Control]) {
  require is_permutation(whole.controls(), all), controls.has_distinct_ids(all)
  claim weighted_steps(whole, all) == total_steps(whole)

  prove every id: Text { whole.copies(id) <= 1 } by {
    tree.copies_are_counted(whole, id)
    distinct_ids_come_once(all, id)
  }

  steps_add_up_inside(whole)
}

proof fn distinct_ids_come_once(all: [Control], id: Text) {
  require controls.has_distinct_ids(all)
  claim controls.copies_in(all, id) <= 1

  if all.size > 0 { distinct_ids_come_once(all[..all.size - 1], id) }
}

proof fn steps_add_up_inside(item: Item) {
  require every id: Text { item.copies(id) <= 1 }
  claim weighted_steps(item, item.controls()) == total_steps(item)
  claim item.controls().sum(control => control.uses) == total_uses(item)

  if item is :group(group) {
    prove every inner in group.items {
      weighted_steps(inner, inner.controls()) == total_steps(inner)
        and inner.controls().sum(control => control.uses) == total_uses(inner)
    } by {
      steps_add_up_inside(inner)
    }

    steps_add_up_before(group, group.items.size)
  }
}

// By induction on the items of a group, each of which is known to add up inside.
proof fn steps_add_up_before(group: Frozen<Group>, end: Int) {
  require 0 <= end <= group.items.size
  require every id: Text { Item.group(group).copies(id) <= 1 }
  require every inner in group.items {
    weighted_steps(inner, inner.controls()) == total_steps(inner)
      and inner.controls().sum(control => control.uses) == total_uses(inner)
  }

  spec items = group.items[..end]
  spec inside = items.flat_map(inner => inner.controls())
  claim inside.sum(control => control.uses) == items.sum(inner => total_uses(inner))
  claim weighted_steps(Item.group(group), inside)
    == turns_among(items.map(inner => total_uses(inner))) + items.sum(inner => total_steps(inner))

  if end > 0 {
    last = group.items[end - 1]
    steps_add_up_before(group, end - 1)
    prove every control in last.controls() {
      steps_to(Item.group(group), control.id) == end + steps_to(last, control.id)
    } by {
      tree.copies_are_counted(last, control.id)
      only_place(group.items, end - 1, control.id)
    }

    each_use_waits(Item.group(group), last, last.controls(), end)
  }
}

proof fn only_place(items: [Item], at: Int, id: Text) {
  require 0 <= at < items.size, items[at].copies(id) > 0, items.sum(item => item.copies(id)) <= 1
  claim place_of(items, id) == at
}

proof fn each_use_waits(outer: Item, inner: Item, all: [Control], turns: Int) {
  require every control in all {
    steps_to(outer, control.id) == turns + steps_to(inner, control.id)
  }

  claim weighted_steps(outer, all)
    == turns * all.sum(control => control.uses) + weighted_steps(inner, all)

  if all.size > 0 { each_use_waits(outer, inner, all[..all.size - 1], turns) }
}
