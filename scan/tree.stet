// The groups that a scan goes through, in the order that it visits them.
import ./controls { Control }

// Groups are frozen so that a scan can share them, and keep them when the controls change.
pub type Item = control(Control) | group(Frozen<Group>)

pub data Group { items: List<Item> } where items.size > 0

// Makes one item of several. A group of one would only cost a press, so its item stands in for it.
pub fn Item.of(take items: List<Item>) -> Item {
  require items.size > 0
  claim every id: Text { result.copies(id) == items.sum(item => item.copies(id)) }

  if items.size == 1 { items[0] } else { :group(Frozen.of(Group { items })) }
}

// The controls in this item, in the order that they're scanned.
pub fn Item.ids(self) -> List<Text> {
  claim every id: Text { result.has(id) == (@copies(id) > 0) }

  match self {
    :control(control) => [control.id]
    :group(group) => {
      var ids = List<Text>()
      for done, item in group.items {
        invariant every id: Text {
          ids.has(id) == (group.items[..done].sum(inner => inner.copies(id)) > 0)
        }

        ids.append(item.ids())
      }

      ids
    }
  }
}

// How many times a control is in this item.
pub spec fn Item.copies(self, id: Str) -> Int {
  claim result >= 0

  match self {
    :control(control) => if control.id == id { 1 } else { 0 }
    :group(group) => group.items.sum(item => item.copies(id))
  }
}
