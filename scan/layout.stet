// Puts controls into groups by where they are on the screen.
import ./controls { Control, copies_in }
import ./tree { Item }

pub type Layout =
  | linear       // One control at a time, in reading order.
  | rows         // A row, and then a control in it.
  | groups(Int)  // Smaller and smaller patches of the screen, with at most this many at each level.

type Axis = down | across

// Returns one item that holds all the controls.
pub fn arrange(controls: [Control], layout: Layout) -> Item {
  require controls.size > 0
  claim is_permutation(result.controls(), controls)
  claim every id: Text { result.copies(id) == copies_in(controls, id) } by {
    tree.copies_are_counted(result, id)
  }

  match layout {
    :linear => in_reading_order(controls)
    :rows => row_by_row(controls)
    :groups(most) => patches(controls, most)
  }
}

fn patches(controls: [Control], most: Int) -> Item {
  require controls.size > 0, most >= 2
  claim terminates
  decreases controls.size
  claim is_permutation(result.controls(), controls)

  if controls.size <= most { return in_reading_order(controls) }
  pieces = strips(controls)
  per_patch = pieces.size.ceil_div(most)
  var items = List<Item>(), from: Size = 0
  while from < pieces.size {
    invariant is_permutation(
      items.flat_map(item => item.controls()),
      pieces[..from].flat_map(part => part),
    )
    decreases pieces.size - from

    to = min(from + per_patch, pieces.size)
    patch = joined(pieces[from..to])
    proof some_parts_are_smaller(pieces, from, to)

    // allow(deep-input): Each level about halves the rows, the columns or a pile, and adds to none.
    items.push(patches(patch, most))
    from = to
  }

  Item.of(items)
}

// The pieces that a patch can be cut between. These are its rows or its columns, whichever there
// are more of, so that patches stay compact. Controls that are all in one pile come apart singly,
// in reading order.
fn strips(controls: [Control]) -> List<List<Control>> {
  claim is_split_of(result, controls)
  claim if controls.size > 1 { result.size > 1 }

  (down, across) = (lines(controls, :down), lines(controls, :across))
  if across.size > down.size { return across }
  if down.size > 1 { down } else { singly(joined(rows(controls))) }
}

fn singly(controls: [Control]) -> List<List<Control>> {
  claim is_split_of(result, controls) and result.size == controls.size

  controls.map(control => [control])
}

fn row_by_row(controls: [Control]) -> Item {
  require controls.size > 0
  claim is_permutation(result.controls(), controls)

  parts = rows(controls)
  items = parts.map(row => one_by_one(row))
  proof flat_map_same(items, item => item.controls(), parts, part => part)
  Item.of(items)
}

fn in_reading_order(controls: [Control]) -> Item {
  require controls.size > 0
  claim is_permutation(result.controls(), controls)

  one_by_one(joined(rows(controls)))
}

fn one_by_one(controls: [Control]) -> Item {
  require controls.size > 0
  claim identical(result.controls(), controls)

  Item.of(controls.map(control => Item.control(control)))
}

// The rows from top to bottom, each from left to right.
fn rows(controls: [Control]) -> List<List<Control>> {
  claim is_split_of(result, controls)

  unsorted = lines(controls, :down)
  sorted = unsorted.map(row => row.sorted_by(control => control.bounds.x))
  proof permutation_flat_map(sorted, unsorted, part => part)

  sorted
}

// The rows going down, or the columns going across.
//
// A control begins a new line if it starts past the middle of any control in the current one. So a
// line may be a little uneven, or overlap the next, and one long control doesn't join two lines.
fn lines(controls: [Control], axis: Axis) -> List<List<Control>> {
  claim is_split_of(result, controls)

  var found = List<List<Control>>(), nearest_middle: i128 = 0
  sorted = controls.sorted_by(control => span(control, axis).0)
  for done, control in sorted {
    invariant is_split_of(found, sorted[..done])

    (start, length) = span(control, axis)
    middle = i128(start) + length / 2
    if found.is_empty() or start > nearest_middle {
      found.push([control])
      nearest_middle = middle
    } else {
      found[found.size - 1].push(control)
      nearest_middle = min(nearest_middle, middle)
    }
  }

  found
}

fn joined(parts: [List<Control>]) -> List<Control> {
  claim result.size == parts.sum(part => part.size)
  claim identical(result, parts.flat_map(part => part))

  parts.flat_map(part => part)
}

// Where a control starts along an axis, and how long it is.
fn span(control: Control, axis: Axis) -> (Int, Size) {
  match axis {
    :down => (control.bounds.y, control.bounds.height)
    :across => (control.bounds.x, control.bounds.width)
  }
}

// Whether the parts hold just these controls between them, and none is empty.
spec fn is_split_of(parts: [List<Control>], controls: [Control]) -> Bool {
  (every part in parts { part.size > 0 })
    and parts.sum(part => part.size) == controls.size
    and is_permutation(parts.flat_map(part => part), controls)
}

proof fn some_parts_are_smaller(parts: [List<Control>], from: Int, to: Int) {
  require 0 <= from < to <= parts.size, to - from < parts.size
  require every part in parts { part.size > 0 }
  claim 0 < parts[from..to].sum(part => part.size) < parts.sum(part => part.size)
}
