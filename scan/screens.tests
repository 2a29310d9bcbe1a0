// Short ways to write a screen, and its groups.
import ./controls { Control, Rect }
import ./tree { Item }

pub fn at(id: Str, x: Int, y: Int, width: Size = 10, height: Size = 10) -> Control {
  Control { id, bounds: Rect { x, y, width, height } }
}

// Makes a control of each letter in a picture such as "abc/d.e", where a dot is a gap.
pub fn grid(picture: Str) -> List<Control> {
  var controls = List<Control>()
  for y, row in picture.split('/').list() {
    for x, letter in row.char_list() {
      if letter != '.' { controls.push(at("{letter}", x * 10, y * 10)) }
    }
  }

  controls
}

pub fn used(controls: [Control], counts: [Size]) -> List<Control> {
  List.filled_by(controls.size, i => Control { ..controls[i], uses: counts[i] })
}

// Writes an item with each group in parentheses, as in "((a b) c)".
pub fn outline(item: Item) -> Text {
  match item {
    :control(control) => control.id
    :group(group) => "({group.items.map(inner => outline(inner)).join(" ")})"
  }
}
