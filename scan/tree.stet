// The groups that a scan goes through, in the order that it visits them.
import ./controls { Control, copies_in }

// Groups are frozen so that a scan can share them, and keep them when the controls change.
pub type Item = control(Control) | group(Frozen<Group>)

pub data Group { items: List<Item> } where items.size > 0

// Makes one item of several. A group of one would only cost a press, so its item stands in for it.
pub fn Item.of(take items: List<Item>) -> Item {
  require items.size > 0
  claim identical(result.controls(), items.flat_map(item => item.controls()))

  if items.size == 1 { items[0] } else { :group(Frozen.of(Group { items })) }
}

// The controls in this item, in the order that they're scanned.
pub fn Item.ids(self) -> List<Text> {
  claim every id: Text { result.has(id) == (@copies(id) > 0) }

  match self {
    :control(control) => [control.id]
    :group(group) => {
      var ids = List<Text>()
      for done, item in group.items {
        invariant every id: Text {
          ids.has(id) == (group.items[..done].sum(inner => inner.copies(id)) > 0)
        }

        ids.append(item.ids())
      }

      ids
    }
  }
}

// The ids of a scan, in their groups and order. It leaves out places and counts.
pub spec type Outline = control(Text) | group(List<Outline>)

pub spec fn Item.outline(self) -> Outline {
  match self {
    :control(control) => :control(control.id)
    :group(group) => :group(group.items.map(item => item.outline()))
  }
}

// Compares the outlines of two groups, without making them.
pub fn Group.has_same_outline(self, other: Group) -> Bool {
  claim result == (@items.map(item => item.outline()) == other.items.map(item => item.outline()))

  if @items.size != other.items.size { return false }
  for at, item in @items {
    is_same = match item {
      :control(control) => other.items[at] is :control(twin) and control.id == twin.id
      :group(group) => other.items[at] is :group(twin) and group.has_same_outline(twin)
    }

    if not is_same { return false }
  }

  true
}

// How many times a control is in this item.
pub spec fn Item.copies(self, id: Str) -> Int {
  claim result >= 0

  match self {
    :control(control) => if control.id == id { 1 } else { 0 }
    :group(group) => group.items.sum(item => item.copies(id))
  }
}

// The controls in this item, with their counts, in the order that they're scanned.
pub spec fn Item.controls(self) -> [Control] {
  match self {
    :control(control) => [control]
    :group(group) => group.items.flat_map(item => item.controls())
  }
}

pub proof fn copies_are_counted(item: Item, id: Text) {
  claim item.copies(id) == copies_in(item.controls(), id)

  if item is :group(group) {
    prove every inner in group.items { inner.copies(id) == copies_in(inner.controls(), id) } by {
      copies_are_counted(inner, id)
    }

    copies_add_up(group.items, id)
  }
}

proof fn copies_add_up(items: [Item], id: Text) {
  claim copies_in(items.flat_map(item => item.controls()), id)
    == items.sum(item => copies_in(item.controls(), id))

  if items.size > 0 { copies_add_up(items[..items.size - 1], id) }
}

// Putting the items in another order only puts their controls in another order.
pub proof fn shuffling_keeps_controls(items: [Item], others: [Item]) {
  require is_permutation(items, others)
  claim is_permutation(
    items.flat_map(item => item.controls()),
    others.flat_map(item => item.controls()),
  )

  prove every control: Control {
    items.flat_map(item => item.controls()).count_of(control)
      == others.flat_map(item => item.controls()).count_of(control)
  } by {
    // Each side is a sum over its items, and a sum doesn't depend on their order.
    counts_add_up(items, control)

    // The prover can do without this half, but a reader would miss it.
    counts_add_up(others, control)
  }
}

proof fn counts_add_up(items: [Item], control: Control) {
  claim items.flat_map(item => item.controls()).count_of(control)
    == items.sum(item => item.controls().count_of(control))

  if items.size > 0 { counts_add_up(items[..items.size - 1], control) }
}
