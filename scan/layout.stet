// Puts controls into groups by where they are on the screen.
import ./controls { Control }
import ./tree { Item }

pub type Layout =
  | linear  // One control at a time, in reading order.
  | rows    // A row, and then a control in it.

// Returns one item that holds all the controls.
pub fn arrange(controls: [Control], layout: Layout) -> Item {
  require controls.size > 0

  match layout {
    :linear => one_by_one(rows(controls).flat_map(row => row))
    :rows => Item.of(rows(controls).map(row => one_by_one(row)))
  }
}

fn one_by_one(controls: [Control]) -> Item {
  require controls.size > 0

  Item.of(controls.map(control => Item.control(control)))
}

// The rows from top to bottom, each from left to right.
fn rows(controls: [Control]) -> List<List<Control>> {
  lines(controls).map(row => row.sorted_by(control => control.bounds.x))
}

// A control begins a new line if it starts past the middle of any control in the current one. So a
// line may be a little uneven, or overlap the next, and one long control doesn't join two lines.
fn lines(controls: [Control]) -> List<List<Control>> {
  var found = List<List<Control>>(), nearest_middle: i128 = 0
  for control in controls.sorted_by(control => control.bounds.y) {
    start = control.bounds.y
    middle = i128(start) + control.bounds.height / 2
    if found.is_empty() or start > nearest_middle {
      found.push([control])
      nearest_middle = middle
    } else {
      found[found.size - 1].push(control)
      nearest_middle = min(nearest_middle, middle)
    }
  }

  found
}
