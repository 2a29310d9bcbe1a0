// Where a scan is among the groups, and how it moves. Nothing here knows about time or switches.
import ./tree { Group, Item, Outline }

pub type Passes = Int where it >= 1

pub type Cursor {
  pub readonly group: Frozen<Group>,
  pub readonly at: Size,
  // Each pass over the group begins at this item, and wraps around to the one before it.
  pub readonly first: Size,
  pub readonly passes_done: Int,
  // Where the scan resumes when it leaves this group. The outermost group has none.
  pub readonly outer: Frozen<Cursor>?,
} where at < group.items.size and first < group.items.size and passes_done >= 0
  // Backing out always lands on the group that was left, where a stray press activates nothing.
  claim if @outer is some(around) { identical(around.item(), Item.group(@group)) }
  // From there, every item around it comes up again, for all of the passes.
  claim if @outer is some(around) { around.first == around.at and around.passes_done == 0 }

// Begins a scan of everything in an item.
pub fn Cursor.new(whole: Item) -> Cursor {
  group = match whole {
    :group(group) => group
    :control(_) => Frozen.of(Group { items: [whole] })
  }

  Cursor { group, at: 0, first: 0, passes_done: 0, outer: none }
}

pub fn Cursor.item(self) -> read Item { @group.items[@at] }

// Whether the highlight has just jumped here, and so the person needs time to find it.
pub fn Cursor.is_at_first_item(self) -> Bool { @at == 0 or (@at == @first and @passes_done == 0) }

// Goes into the highlighted group, or returns none if the highlight is on a control.
pub fn Cursor.enter(self) -> Cursor? {
  :group(group) = @item() else return none

  // Someone who backs out picked the wrong group, so they get all their passes again.
  resume = Cursor { ..self, first: @at, passes_done: 0 }
  Cursor { group, at: 0, first: 0, passes_done: 0, outer: Frozen.of(resume) }
}

// Backs out of this group, which is then highlighted as a whole. Returns none if that ends the
// scan.
pub fn Cursor.leave(self) -> Cursor? {
  claim (result is none) == (@outer is none)
  claim if result is some(around) { identical(around.item(), Item.group(@group)) }

  outer = try @outer
  outer.value
}

// Moves to the next item, or backs out after the last pass.
pub fn Cursor.next(self, passes: Passes) -> Cursor? {
  at = if @at + 1 < @group.items.size { @at + 1 } else { 0 }
  if at != @first { return Cursor { ..self, at } }
  if @passes_done >= passes - 1 { return @leave() }
  Cursor { ..self, at, passes_done: @passes_done + 1 }
}

// The outermost group, which holds the whole order of this scan.
pub fn Cursor.whole(self) -> Frozen<Group> {
  if @outer is some(around) { around.whole() } else { @group }
}

// The outline of this whole scan, wherever in it the highlight is.
pub spec fn Cursor.scan_outline(self) -> Outline { Item.group(@whole()).outline() }

// How many groups the scan is in.
pub spec fn Cursor.depth(self) -> Int {
  claim result >= 1

  if @outer is some(around) { around.depth() + 1 } else { 1 }
}
