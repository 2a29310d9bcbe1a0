// Rules about several calls. Each function plays a person's part, and is only here for its claims.
part of switchscan

// Someone who selects whenever their control is lit, and otherwise waits or steps, activates it.
fn choose(edit scanner: Scanner, id: Text, now: MonotonicTime) -> Text? {
  claim terminates
  claim if old scanner.enabled.has(id) { result == id }

  if not scanner.enabled.has(id) { return none }
  _ = scanner.start(now)
  loop {
    invariant scanner.enabled.has(id)
    invariant scanner.cursor is some(here)
      and here.first == 0
      and here.group.items[here.at..].sum(item => item.copies(id)) > 0
    decreases items_ahead(scanner.cursor)

    if scanner.highlight().has(id) {
      if scanner.press(scanner.grace_end()).activated is some(activated) { return activated }
    } else if scanner.deadline() is some(deadline) {
      _ = scanner.tick(deadline)
    } else {
      _ = scanner.press(scanner.since, :next)
    }
  }
}

spec fn items_ahead(position: Cursor?) -> Int {
  claim result >= 0

  here = position else return 0
  here.group.items[here.at..].sum(item => item_count(item))
}

spec fn item_count(item: Item) -> Int {
  claim result >= 1

  match item {
    :control(_) => 1
    :group(group) => 1 + group.items.sum(inner => item_count(inner))
  }
}
