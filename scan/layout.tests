import ./controls { Rect }
import ./screens { at, grid, outline }

fn by_rows(controls: [Control]) -> Text { outline(arrange(controls, :rows)) }

test "controls are scanned in reading order, however they were listed" {
  controls = grid("abc/def").reversed()
  expect outline(arrange(controls, :linear)) == "(a b c d e f)"
  expect by_rows(controls) == "((a b c) (d e f))"
}

test "there's no group of one" {
  expect by_rows(grid("ab/c/de")) == "((a b) c (d e))"
  expect by_rows(grid("abc")) == "(a b c)"
  expect by_rows(grid("a")) == "a"
}

test "a row may be uneven, and may overlap the next" {
  controls = [at("a", 0, 3), at("b", 10, 0), at("c", 20, 5), at("d", 0, 9), at("e", 10, 9)]
  expect by_rows(controls) == "((a b c) (d e))"
}

test "a tall control doesn't join the rows beside it" {
  expect by_rows([at("tall", -10, 0, height: 100)] + grid("ab/cd")) == "((tall a b) (c d))"
}

test "controls may be points, and those in the same place keep their order" {
  points = [at("b", 0, 0, 0, 0), at("a", 0, 0, 0, 0), at("c", 0, 1, 0, 0)]
  expect by_rows(points) == "((b a) c)"
}

test "controls may be as far apart as an Int allows" {
  (low, high) = (Int.min_value(), Int.max_value())
  expect by_rows([at("c", high, high), at("b", low, high), at("a", 0, low)]) == "(a (b c))"
}

test "a layout has each control once" (first: Rect, others: List<Rect>) {
  places = [first] + others
  controls = List.filled_by(places.size, i => Control { id: "{i}", bounds: places[i] })
  arranged = arrange(controls, each(Layout.linear, Layout.rows, Layout.groups(2), Layout.groups(5)))
  expect arranged.ids().sorted() == controls.map(control => control.id).sorted()
}

type Small = Int where 0 <= it <= 9
type Spot { x: Small, y: Small, width: Small, height: Small }

fn numbered(spots: [Spot]) -> List<Control> {
  List.filled_by(
    spots.size,
    i => at("{i}", spots[i].x, spots[i].y, spots[i].width, spots[i].height),
  )
}

fn ids_by_line(parts: [List<Control>]) -> List<List<Text>> {
  parts.map(line => line.map(control => control.id))
}

test "a row ends at a control whose top is below the middle of any in it" (spots: List<Spot>) {
  var expected = List<List<Control>>(), row = List<Control>()
  for control in numbered(spots).sorted_by(control => control.bounds.y) {
    top = F64(control.bounds.y)
    if row.any(other => top > F64(other.bounds.y) + F64(other.bounds.height) / 2.0) {
      expected.push(replace(edit row, []))
    }

    row.insert(row.count(other => other.bounds.x <= control.bounds.x), control)
  }

  if not row.is_empty() { expected.push(row) }
  expect ids_by_line(rows(numbered(spots))) == ids_by_line(expected)
}

test "columns are found in the same way as rows" (spots: List<Spot>) {
  turned = spots.map(spot => Spot { x: spot.y, y: spot.x, width: spot.height, height: spot.width })
  expect ids_by_line(lines(numbered(spots), :across)) == ids_by_line(lines(numbered(turned), :down))
}

test "a layout depends on where controls are, and not on their counts or how they were listed" (
  spots: List<(Spot, u8)>,
) {
  // With the margin, they're all in one pile.
  margin = each(0, 20)
  var controls = List<Control>()
  for i, (spot, uses) in spots {
    control = at("{i}", spot.x, spot.y, spot.width + margin, spot.height + margin)
    controls.push(Control { ..control, uses: Size(uses) })
  }

  if controls.is_empty() { return }

  // Only controls with the same top left corner depend on their order, and this sort keeps theirs.
  relisted = controls
    .sorted_by(control => (-control.bounds.x, -control.bounds.y))
    .map(control => Control { ..control, uses: 0 })
  shape = each(Layout.linear, Layout.rows, Layout.groups(2), Layout.groups(3))
  expect outline(arrange(relisted, shape)) == outline(arrange(controls, shape))
}

test "groups are compact patches of the screen" {
  expect outline(arrange(grid("abcd/efgh"), :groups(2))) == "(((a b) (e f)) ((c d) (g h)))"
  expect outline(arrange(grid("abcdef/ghijkl"), :groups(4))) == "((a b g h) (c d i j) (e f k l))"
  expect outline(arrange(grid("ab/cd"), :groups(each(4, Int.max_value())))) == "(a b c d)"
}

test "controls in one pile are still split into groups" {
  pile = ["a", "b", "c", "d", "e"].map(id => at(id, 0, 0))
  expect outline(arrange(pile, :groups(3))) == "((a b) (c d) e)"
}

test "a fan of cards is grouped from left to right, whatever order it was dealt in" {
  fan = [at("c", 30, 0, 100), at("a", 0, 0, 100), at("d", 45, 0, 100), at("b", 15, 0, 100)]
  expect outline(arrange(fan, :groups(2))) == "((a b) (c d))"
}

fn has_groups_within(item: Item, most: Int) -> Bool {
  :group(group) = item else return true
  2 <= group.items.size <= most and group.items.all(inner => has_groups_within(inner, most))
}

test "no group is larger than was asked for" (first: Rect, others: List<Rect>) {
  most = each(2, 3, 4)
  controls = ([first] + others).map(bounds => Control { id: "", bounds })
  expect has_groups_within(arrange(controls, :groups(most)), most)
}
