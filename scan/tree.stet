// The groups that a scan goes through, in the order that it visits them.
import ./controls { Control }

// Groups are frozen so that a scan can share them, and keep them when the controls change.
pub type Item = control(Control) | group(Frozen<Group>)

pub data Group { items: List<Item> } where items.size > 0

// Makes one item of several. A group of one would only cost a press, so its item stands in for it.
pub fn Item.of(take items: List<Item>) -> Item {
  require items.size > 0

  if items.size == 1 { items[0] } else { :group(Frozen.of(Group { items })) }
}

// The controls in this item, in the order that they're scanned.
pub fn Item.ids(self) -> List<Text> {
  match self {
    :control(control) => [control.id]
    :group(group) => group.items.flat_map(item => item.ids())
  }
}
