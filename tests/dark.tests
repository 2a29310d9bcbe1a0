// How a scan gets out of a group that has no enabled control left.
import switchscan { Outcome, Scanner }
import ../scan/screens { grid }
import ./drawn { Setup, Step }
import ./examples { in_top_row, lit, ms, plain }

fn Scanner.move(edit self, now: Int, by_timer: Bool) -> Outcome {
  if by_timer { @tick(ms(now)) } else { @press(ms(now), :next) }
}

test "with everything disabled, each move backs out of a group, and the last ends the scan" {
  by_timer = each(true, false)
  var scanner = in_top_row(plain, entered: 300), all = grid("abc/def/g")
  for edit control in all { control.is_enabled = control.id == "g" }
  _ = scanner.update(all)
  expect scanner.move(1800, by_timer) == lit("", 3300)
  expect scanner.move(3300, by_timer) == lit("", none) and not scanner.is_scanning()
  expect scanner.press(ms(4000)) == lit("g", 5500)
}

test "the next move backs out of a row that's disabled" {
  by_timer = each(true, false)
  var scanner = in_top_row(plain, entered: 300)
  _ = scanner.update(grid(".../def"))
  expect scanner.move(1800, by_timer) == lit("", 3300)
  expect scanner.move(3300, by_timer) == lit("def", 4300)
}

test "dark items keep their turns while their row has an enabled control" {
  by_timer = each(true, false)
  var scanner = in_top_row(plain, entered: 300)
  _ = scanner.update(grid("..c/def"))
  expect scanner.move(1800, by_timer) == lit("", 2800)
  expect scanner.move(2800, by_timer) == lit("c", 3800)
}

test "a late step doesn't back out of two dark groups" {
  var scanner = in_top_row(plain, entered: 300)
  _ = scanner.update([])
  _ = scanner.tick(ms(1800))
  expect scanner.press(ms(1850), :next) == lit("", 3350)
}

test "however deep a group is, one move leaves it once all of it is disabled" (
  setup: Setup,
  steps: List<Step>,
  is_entering: List<Bool>,
) {
  var person = setup.person()
  person.settle_after(steps)
  person.watch_start()
  for enters in is_entering {
    if enters and person.scanner.highlight() is :group(_) {
      _ = person.press_or_hold(40, :select, none)
    } else {
      person.wait_or_step()
    }
  }

  if not person.scanner.is_scanning() { return }

  // The back switch shows which group this is. It lights nothing for the outermost.
  var twin = copy person
  group = twin.press_or_hold(40, :back, none).highlight
  others = person.controls.filter(control => group is not :nothing and not group.has(control.id))
  _ = person.scanner.update(others)
  if each(true, false) {
    person.wait_or_step()
  } else {
    _ = person.press_or_hold(40, :next, each(none, some(0)))
  }

  expect person.scanner.is_scanning() == twin.scanner.is_scanning()
  expect person.scanner.update(person.controls).highlight == group
}
