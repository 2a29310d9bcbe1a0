// Puts controls into groups by where they are on the screen.
import ./controls { Control }
import ./tree { Item }

pub type Layout =
  | linear       // One control at a time, in reading order.
  | rows         // A row, and then a control in it.
  | groups(Int)  // Smaller and smaller patches of the screen, with at most this many at each level.

type Axis = down | across

// Returns one item that holds all the controls.
pub fn arrange(controls: [Control], layout: Layout) -> Item {
  require controls.size > 0

  match layout {
    :linear => in_reading_order(controls)
    :rows => Item.of(rows(controls).map(row => one_by_one(row)))
    :groups(most) => patches(controls, most)
  }
}

fn patches(controls: [Control], most: Int) -> Item {
  require controls.size > 0, most >= 2

  if controls.size <= most { return in_reading_order(controls) }
  pieces = strips(controls)
  parts = pieces.chunks(pieces.size.ceil_div(most)).map(run => run.flat_map(strip => strip))
  Item.of(parts.map(part => patches(part, most)))
}

// The pieces that a patch can be cut between. These are its rows or its columns, whichever there
// are more of, so that patches stay compact. Controls that are all in one pile come apart singly.
fn strips(controls: [Control]) -> List<List<Control>> {
  (down, across) = (lines(controls, :down), lines(controls, :across))
  if across.size > down.size { return across }
  if down.size > 1 { down } else { controls.map(control => [control]) }
}

fn in_reading_order(controls: [Control]) -> Item {
  require controls.size > 0

  one_by_one(rows(controls).flat_map(row => row))
}

fn one_by_one(controls: [Control]) -> Item {
  require controls.size > 0

  Item.of(controls.map(control => Item.control(control)))
}

// The rows from top to bottom, each from left to right.
fn rows(controls: [Control]) -> List<List<Control>> {
  lines(controls, :down).map(row => row.sorted_by(control => control.bounds.x))
}

// The rows going down, or the columns going across.
//
// A control begins a new line if it starts past the middle of any control in the current one. So a
// line may be a little uneven, or overlap the next, and one long control doesn't join two lines.
fn lines(controls: [Control], axis: Axis) -> List<List<Control>> {
  var found = List<List<Control>>(), nearest_middle: i128 = 0
  for control in controls.sorted_by(control => span(control, axis).0) {
    (start, length) = span(control, axis)
    middle = i128(start) + length / 2
    if found.is_empty() or start > nearest_middle {
      found.push([control])
      nearest_middle = middle
    } else {
      found[found.size - 1].push(control)
      nearest_middle = min(nearest_middle, middle)
    }
  }

  found
}

// Where a control starts along an axis, and how long it is.
fn span(control: Control, axis: Axis) -> (Int, Size) {
  match axis {
    :down => (control.bounds.y, control.bounds.height)
    :across => (control.bounds.x, control.bounds.width)
  }
}
