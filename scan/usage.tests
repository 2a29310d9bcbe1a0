import ./screens { grid, outline, used }
import ./layout { arrange }

test "the most used rows come first, and so do the most used controls in each" {
  whole = arrange(used(grid("abc/def"), [0, 5, 0, 1, 2, 3]), :rows)
  expect outline(reorder(whole)) == "((f e d) (b a c))"
  expect expected_steps(whole) == F64(5 * 3 + 1 * 3 + 2 * 4 + 3 * 5) / 11.0
  expect expected_steps(reorder(whole)) == F64(5 * 3 + 1 * 4 + 2 * 3 + 3 * 2) / 11.0
}

test "controls that are used equally stay in reading order" {
  count = each(0, 7, 1 << 56)
  whole = arrange(used(grid("ab/cd"), [count; 4]), :rows)
  expect outline(reorder(whole)) == "((a b) (c d))"
  expect expected_steps(whole) == if count == 0 { none } else { some(3.0) }
}

test "a lone control takes one step" {
  expect expected_steps(arrange(used(grid("a"), [9]), :rows)) == 1.0
}

// Gives an item the order that some other counts would, while its controls keep their own counts.
fn with_counts(item: Item, controls: [Control]) -> Item {
  match item {
    :control(control) =>
      :control(controls.first_where(other => other.id == control.id) else panic("same ids"))
    :group(group) => Item.of(group.items.map(inner => with_counts(inner, controls)))
  }
}

test "new counts give an order that's no worse than any earlier one" (
  before: [u8; 9],
  after: [u8; 9],
) {
  shape = each(layout.Layout.linear, layout.Layout.rows, layout.Layout.groups(2))
  was = used(grid("abcd/ef/g/hi"), before.map(count => Size(count)))
  now = used(was, after.map(count => Size(count)))
  kept = expected_steps(with_counts(reorder(arrange(was, shape)), now)) else return
  expect expected_steps(reorder(arrange(now, shape))) is some(steps) and steps <= kept
}
