// What a start by the caller does to the presses and holds around it.
import switchscan { Scanner, Settings, Switch }
import ../scan/screens { grid, used }
import ./drawn { Event, Grip, Pace, Pause, Setup, Step }
import ./examples { chose, lit, ms, plain, started }

// The timer has just ended the scan: at 7000 for "abc", and at 5000 for "abc/def".
fn run_out(picture: Str, chosen: Settings = plain) -> Scanner {
  var scanner = started(picture, chosen)
  while scanner.deadline() is some(due) { _ = scanner.tick(due) }
  scanner
}

test "a late press or hold gets the item just left, though the caller has restarted" {
  (made, expected) = each((7050, "c"), (7149, "c"), (7150, "a"))
  var scanner = run_out("abc")
  expect scanner.start(ms(7000)) == lit("a", 8500)
  if each(false, true) {
    _ = scanner.down(ms(made))
    expect scanner.up(ms(made + 70)) == chose(expected)
  } else {
    expect scanner.press(ms(made)) == chose(expected)
  }
}

test "a restart cancels a late hold that's under way, but not one that begins after it" {
  var scanner = run_out("abc")
  if each(false, true) {
    _ = scanner.down(ms(7010))
    _ = scanner.start(ms(7020))
    expect scanner.up(ms(7100)) == lit("a", 8520)
  } else {
    _ = scanner.start(ms(7005))
    _ = scanner.down(ms(7010))
    expect scanner.up(ms(7100)) == chose("c")
  }
}

test "a late step ends the scan again, though the caller has restarted" {
  var scanner = run_out("abc")
  _ = scanner.start(ms(7000))
  expect scanner.press(ms(7050), :next) == lit("", none) and not scanner.is_scanning()
  expect scanner.press(ms(7100)) == lit("a", 8600)
}

test "a grace period outlasts a restart that comes a moment later, to its own end" {
  (made, expected) = each((5050, lit("d", 6550)), (5170, lit("a", 6670)))
  var scanner = run_out("abc/def")
  expect scanner.start(ms(5020)) == lit("abc", 6520)
  expect scanner.press(ms(made)) == expected
}

test "a grace period outlasts starts in mid-scan" {
  var scanner = started("abc", plain)
  for due in [1500, 2500] { _ = scanner.tick(ms(due)) }
  for now in [2510, 2520] { expect scanner.start(ms(now)) == lit("a", now + 1500) }
  expect scanner.press(ms(2649)) == chose("b")
}

test "a screen is the same if its groups and order are, whatever its places and counts" {
  var scanner = run_out("abc", Settings { order: each(:by_position, :by_usage) })
  _ = scanner.update(each(grid("abc"), grid("/a.b.c"), used(grid("abc"), [3, 2, 1])))
  expect scanner.start(ms(7000)) == lit("a", 8500)
  expect scanner.press(ms(7050)) == chose("c")
}

test "a press that waited in a queue during a restart still gets the item just left" {
  var scanner = run_out("abc")
  _ = scanner.start(ms(each(7120, 7200)))
  expect scanner.press(ms(each(6900, 7100))) == chose("c")
}

test "a new screen ignores a press or hold that begins in the grace of its start" {
  var scanner = started("abc", plain)
  _ = scanner.update(grid("xyz"))
  waiting = lit("x", 2200)
  switch = each(Switch.all)
  expect scanner.start(ms(700)) == waiting
  expect scanner.press(ms(each(700, 701, 849)), switch) == waiting
  if each(false, true) {
    expect scanner.down(ms(800), switch) == waiting
    expect scanner.up(ms(1000), switch) == waiting
  } else {
    expect scanner.press(ms(850)) == chose("x")
  }
}

test "a restart's own grace goes on after that of the item just left" {
  var scanner = run_out("abc/def")
  _ = scanner.start(ms(5020))
  expect scanner.press(ms(each(5150, 5160, 5169))) == lit("abc", 6520)
}

test "a late press does nothing once other controls, groups or order have been started" {
  (picture, first) = each(("bca", "b"), ("ab/c", "ab"), ("ac", "a"), ("abcd", "a"))
  var scanner = run_out("abc")
  _ = scanner.update(grid(picture))
  expect scanner.start(ms(7000)) == lit(first, 8500)
  expect scanner.press(ms(7050)) == lit(first, 8500)
}

test "a start that finds nothing to scan has a grace period too" {
  var scanner = started("", plain)
  _ = scanner.update(grid("abc"))
  expect scanner.press(ms(149)) == lit("", none) and not scanner.is_scanning()
  expect scanner.press(ms(150)) == lit("a", 1650)
}

test "a scan has no grace of its own if a press starts it, or there's no timer" {
  var scanner = Scanner(grid("abc"))
  _ = scanner.press(ms(0))
  expect scanner.press(ms(0)) == chose("a")
  scanner = started("abc", Settings { timing: none })
  expect scanner.press(ms(0)) == chose("a")
}

test "a start's grace ends at a stop, or a press that takes effect" {
  var scanner = run_out("abc/def")
  _ = scanner.start(ms(5020))
  if each(false, true) {
    _ = scanner.stop()
    expect scanner.press(ms(5160)) == lit("abc", 6660)
  } else {
    _ = scanner.press(ms(5050))
    expect scanner.press(ms(5160)) == chose("d")
  }
}

// A hold of select from 200 has just ended the scan, at 2200, and the switch is still down.
fn backed_out(quiet_time: Duration = 300ms) -> Scanner {
  var scanner = started("abc", Settings { ..plain, quiet_time, back_hold: 2s })
  _ = scanner.down(ms(200))
  expect scanner.tick(ms(2200)) == lit("", none)
  scanner
}

test "a hold that has backed out outlasts a start, so its bounce activates nothing" {
  var scanner = backed_out()
  expect scanner.start(ms(2200)) == lit("a", none)
  expect scanner.up(ms(2500)) == lit("a", 4300)
  expect scanner.down(ms(2505)) == lit("a", 4300) and scanner.up(ms(2510)) == lit("a", 4300)
  expect scanner.press(ms(2800)) == chose("a")
}

test "a hold that has backed out outlasts a stop, so its bounce starts no scan" {
  var scanner = backed_out()
  _ = scanner.stop()
  expect scanner.press(ms(2400)) == lit("", none) and scanner.up(ms(2500)) == lit("", none)
  expect scanner.press(ms(2799)) == lit("", none)
  expect scanner.press(ms(2800)) == lit("a", 4600)
}

test "the up of a hold that has backed out doesn't cut short the grace of a start" {
  var scanner = backed_out(quiet_time: 0s)
  _ = scanner.start(ms(2200))
  expect scanner.up(ms(2250)) == lit("a", 3750)
  expect scanner.press(ms(2349)) == lit("a", 3750)
  expect scanner.press(ms(2350)) == chose("a")
}

test "a long hold is still cancelled if it has had no tick, or found no group to leave" {
  var scanner = Scanner(grid("abc"), Settings { ..plain, quiet_time: 300ms, back_hold: 2s })
  is_scanning = each(false, true)
  if is_scanning { _ = scanner.start(ms(0)) }
  _ = scanner.down(ms(200))
  if not is_scanning { _ = scanner.tick(ms(2200)) }
  expect scanner.start(ms(2300)) == lit("a", 3800) and scanner.up(ms(2500)) == lit("a", 3800)
}

test "restarts of the same screen make no difference to any late press or hold" (
  setup: Setup,
  pace: Pace,
  earlier: List<(Pause, Bool, Switch)>,
  restarts: List<Pause>,
  late: Pause,
  switch: Switch,
  extra: Pause?,
) {
  var steady = Setup { ..setup, pace }.person()
  for (pause, is_press, pressed) in earlier {
    _ = steady.after(pause, if is_press { :press(pressed) } else { :tick })
  }

  if not steady.scanner.is_scanning() { _ = steady.scanner.start(steady.now) }
  if steady.enabled().is_empty() or pace.grace == 0 { return }
  steady.wait_or_step()

  // These changes keep the groups and their order.
  var restarted = copy steady
  for edit control in restarted.controls {
    control.bounds.x += 100
    control.uses *= 2
  }

  _ = restarted.scanner.update(restarted.controls)
  delay = late % pace.grace
  for pause in restarts {
    _ = restarted.scanner.start(restarted.now + pause % (delay + 1) * 1ms)
  }

  expect restarted.press_or_hold(delay, switch, extra) == steady.press_or_hold(delay, switch, extra)
}

test "nothing that begins in the grace of a start has any effect, if no item was just left" (
  setup: Setup,
  pace: Pace,
  steps: List<Step>,
  slider: List<Pace?>,
  late: Pause,
  switch: Switch,
  length: Pause,
) {
  if pace.grace == 0 { return }
  var person = setup.person()
  person.settle_after(steps)
  _ = person.after(0, :retime(pace, none))

  // Either the last grace period is over, or it has just begun but the screen is new.
  if each(false, true) {
    person.wait_or_step()
    for edit control in person.controls { control.id += " again" }
    _ = person.scanner.update(person.controls)
  }

  _ = person.scanner.start(person.now)
  for position in slider { _ = person.after(0, :retime(position, none)) }
  waiting = person.after(late % pace.grace, :tick)
  expect person.scanner.press(person.now, switch) == waiting
  expect person.down(0, switch) == waiting
  expect person.up(length, switch) == waiting
}

test "whatever happens before a person who has backed out lets go, a bounce does nothing" (
  setup: Setup,
  grip: Grip,
  steps: List<Step>,
  meanwhile: List<(Pause, Event, Bool?)>,
  bounce: Pause,
  switch: Switch,
) {
  var person =
    Setup { ..setup, grip: Grip { ..grip, back_margin: grip.back_margin else 0 } }.person()
  person.settle_after(steps)
  if not person.scanner.is_scanning() { person.watch_start() }
  if not person.scanner.is_scanning() { return }
  _ = person.down(0, :select)
  _ = person.after(0, :wait)

  for (pause, event, is_start) in meanwhile {
    outcome = match is_start {
      some(true) => person.scanner.start(person.now)
      some(false) => person.scanner.stop()
      none => person.after(pause, event)
    }

    expect outcome.activated is none and outcome.deadline is none
  }

  seen = person.scanner.highlight()
  released = person.up(0, :select)
  expect released.highlight == seen and released.activated is none
  if grip.quiet_time == 0 { return }
  expect person.down(bounce % grip.quiet_time, switch) == released
  expect person.up(grip.least_hold, switch) == released
}
