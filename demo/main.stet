// A keyboard for one switch, which is the Enter key. Press it to start, again when your letter's
// row is in brackets, and again on the letter. Letters that you use move earlier in the scan.
import io
import switchscan { Control, Highlight, Rect, Scanner }
import tasks

const keyboard: List<Text> = ["abcdef", "ghijkl", "mnopqr", "stuvwx", "yz_.,?"]

type Input = press | deadline | ended

fn main() {
  var keys = List<Control>(), typed = ""
  for y, row in keyboard {
    for x, letter in row.char_list() {
      keys.push(Control { id: "{letter}", bounds: Rect { x, y, width: 1, height: 1 } })
    }
  }

  var scanner = Scanner(keys)
  loop {
    draw(scanner.highlight(), typed)
    outcome = match wait_until(scanner.deadline()) {
      :press => scanner.press(Clock.monotonic())
      :deadline => scanner.tick(Clock.monotonic())
      :ended => return
    }

    if outcome.activated is some(letter) {
      typed.add(letter)
      for edit key in keys {
        if key.id == letter { key.uses += 1 }
      }

      _ = scanner.update(keys)
      _ = scanner.start(Clock.monotonic())  // This saves a press for the next letter.
    }
  }
}

fn wait_until(deadline: MonotonicTime?) -> Input {
  wait = (deadline else MonotonicTime.distant_future()) - Clock.monotonic()
  :whole(input) = tasks.within(wait, () => {
    line = io.read_stdin_line(1024) catch io.Error { reason: :busy | :canceled, .. } {
      return Input.deadline
    }

    if line is none { Input.ended } else { Input.press }
  }) else return :deadline

  input
}

fn draw(highlight: Highlight, typed: Str) {
  Console.print("\u{1b}[H\u{1b}[2JEnter is your switch, and Ctrl-D quits.\n")
  for row in keyboard {
    cells = row.char_list().map(key => if highlight.has("{key}") { "[{key}]" } else { " {key} " })
    Console.print(cells.join(""))
  }

  Console.print("\n> {typed}")
}
