// Examples of changing the speed.
import switchscan { Scanner, Settings, Switch, Timing }
import ../scan/screens { grid }
import ./examples { careful, chose, lit, ms, plain, started, two_rows }

const usual = Timing { dwell: 1s, first_pause: 500ms, grace: 150ms }
const slow = Timing { dwell: 2s, first_pause: 800ms, grace: 400ms }
const fast = Timing { dwell: 400ms, first_pause: 100ms, grace: 50ms }

test "a slower speed gives the lit item a full turn, and the next move a longer grace" {
  (pressed, expected) = each((3899, lit("a", 6699)), (3900, lit("d", 6700)))
  var scanner = started(two_rows, plain)
  expect scanner.set_timing(ms(700), slow) == lit("abc", 3500)
  expect scanner.tick(ms(1500)) == lit("abc", 3500)
  expect scanner.tick(ms(3500)) == lit("def", 5500)
  expect scanner.press(ms(pressed)) == expected
}

test "a faster speed applies inside a row, and to the next scan" {
  var scanner = started(two_rows, plain)
  expect scanner.press(ms(300)) == lit("a", 1800)
  expect scanner.tick(ms(1800)) == lit("b", 2800)
  expect scanner.set_timing(ms(2500), fast) == lit("b", 2900)
  expect scanner.tick(ms(2900)) == lit("c", 3300)
  expect scanner.press(ms(3000)) == chose("c")
  expect scanner.start(ms(3000)) == lit("abc", 3500)
}

test "the passes go on through a change" {
  var scanner = started(two_rows, plain)
  _ = scanner.press(ms(300))
  for due in [1800, 2800, 3800, 5300] { _ = scanner.tick(ms(due)) }
  expect scanner.tick(ms(6300)) == lit("c", 7300)
  expect scanner.set_timing(ms(7000), fast) == lit("c", 7400)
  expect scanner.tick(ms(7400)) == lit("abc", 7900)
}

test "the timer can go off, and on again" {
  (changed, deadline) = each((60_000, 61_000), (4000, 6000))
  var scanner = started(two_rows, plain)
  expect scanner.set_timing(ms(700), none) == lit("abc", none)
  expect scanner.tick(ms(1500)) == lit("abc", none)
  expect scanner.press(ms(5000), :next) == lit("def", none)
  expect scanner.set_timing(ms(changed), usual) == lit("def", deadline)
}

test "a key for slower starts no scan, and keeps its own quiet time" {
  var scanner = started(two_rows, Settings { ..plain, quiet_time: 300ms })
  expect scanner.press(ms(300)) == lit("a", 2100)
  expect scanner.press(ms(1000)) == chose("a")
  expect scanner.set_timing(ms(1000), slow) == lit("", none)
  expect scanner.press(ms(1100)) == lit("", none)
  expect scanner.press(ms(1300)) == lit("abc", 4400)
}

test "a timing that's refused, or already in force, changes nothing" {
  var scanner = started(two_rows, plain)
  expect scanner.set_timing(ms(700), Timing { dwell: 0s }) fails :dwell
  expect scanner.set_timing(ms(700), Timing { dwell: 100ms, grace: 100ms }) fails :grace
  expect scanner.set_timing(ms(700), Timing { first_pause: -1ms }) fails :first_pause
  expect scanner.set_timing(ms(900), usual) == lit("abc", 1500)
  expect scanner.tick(ms(1500)) == lit("def", 2500)
}

test "a change after a missed deadline still gives a full turn" {
  var scanner = started(two_rows, plain)
  expect scanner.set_timing(ms(9000), fast) == lit("abc", 9500)
  expect scanner.tick(ms(9000)) == lit("abc", 9500)
}

test "a group that was just left gets the new first pause" {
  var scanner = started(two_rows, plain)
  for switch in [Switch.next, Switch.select, Switch.back] { _ = scanner.press(ms(200), switch) }
  expect scanner.set_timing(ms(700), slow) == lit("def", 3500)
}

test "a change that's stamped before an earlier one counts from that" {
  var scanner = started(two_rows, plain)
  _ = scanner.set_timing(ms(700), slow)
  expect scanner.set_timing(ms(600), fast) == lit("abc", 1200)
}

test "quiet time isn't taken out of a turn at the new speed" {
  var scanner = started(two_rows, Settings { ..plain, quiet_time: 300ms })
  _ = scanner.press(ms(300))
  expect scanner.set_timing(ms(400), fast) == lit("a", 1100)
  expect scanner.press(ms(599)) == lit("a", 1100)
}

test "a change doesn't shorten, lengthen or reopen a grace period" {
  (pressed, expected) = each((1649, "a"), (1650, "d"))
  var scanner = started(two_rows, plain)
  _ = scanner.tick(ms(1500))
  _ = scanner.set_timing(ms(each(1500, 1600, 1650, 1700)), each(some(slow), some(fast), none))
  expect scanner.press(ms(pressed)).highlight == :control(expected)
}

test "a grace period that outlasts the scan outlasts a change too" {
  var scanner = started(two_rows, Settings { ..plain, passes: 1 })
  for due in [1500, 2500] { _ = scanner.tick(ms(due)) }
  expect scanner.set_timing(ms(2550), fast) == lit("", none)
  expect scanner.press(ms(2649)) == lit("d", 3149)
}

// The timer has just moved to the bottom row, at 2800, and the grace period runs until 3200.
fn in_slow_grace() -> Scanner {
  var scanner = started(two_rows, Settings { ..plain, timing: slow })
  _ = scanner.tick(ms(2800))
  scanner
}

test "after a change in a grace period, the turn is counted from the end of that period" {
  (changed, dwell, grace) = each((2800, 100, 0s), (2800, 400, 0s), (2801, 400, 50ms))
  due = 3200 + dwell
  (pressed, expected) = each((3199, "a"), (3200, "d"), (due - 1, "d"))
  var scanner = in_slow_grace()
  if each(false, true) {
    _ = scanner.set_timing(ms(2800), Timing { ..fast, dwell: 100ms })
  }

  timing = Timing { ..fast, dwell: dwell * 1ms, grace }
  expect scanner.set_timing(ms(changed), timing) == lit("def", due)
  expect scanner.tick(ms(pressed)) == lit("def", due)
  expect scanner.press(ms(pressed)) == lit(expected, pressed + dwell + 100)
}

test "a change after the grace period is counted from the change" {
  var scanner = in_slow_grace()
  expect scanner.set_timing(ms(3300), fast) == lit("def", 3700)
  expect scanner.start(ms(3300)) == lit("abc", 3800)
}

test "a change in the grace of a start is counted from the end of that, or of quiet time" {
  (quiet_time, deadline) = each((0s, 3450), (300ms, 3600))
  var scanner = started(two_rows, Settings { ..plain, quiet_time })
  _ = scanner.press(ms(500))
  _ = scanner.start(ms(500))
  expect scanner.set_timing(ms(510), slow) == lit("abc", deadline)
}

test "a scan that's started in the grace period of a change gets a full turn" {
  // A new screen ends that period, so only the start's own grace is left.
  (picture, first, opens) = each(("abc/def", "abc", 3200), ("xyz", "x", 2950))
  var scanner = in_slow_grace()
  _ = scanner.set_timing(ms(2801), fast)
  _ = scanner.update(grid(picture))
  expect scanner.start(ms(2900)) == lit(first, opens + 500)
}

test "a restart's deadline is put off only until the grace period of the change is over" {
  var scanner = in_slow_grace()
  _ = scanner.set_timing(ms(2801), fast)
  for (now, deadline) in [(2900, 3700), (3190, 3740), (3200, 3700)] {
    expect scanner.start(ms(now)) == lit("abc", deadline)
  }
}

test "the grace of a slow start outlasts a fast restart" {
  var scanner = started(two_rows, Settings { ..plain, timing: slow })
  _ = scanner.set_timing(ms(10), fast)
  expect scanner.start(ms(20)) == lit("abc", 900)
  expect scanner.press(ms(399)) == lit("abc", 900)
  expect scanner.press(ms(400)) == lit("a", 900)
}

test "letting go of a long hold doesn't take away the full turn that a change gave" {
  var scanner = started(two_rows, Settings { ..plain, timing: slow, back_hold: 2s })
  _ = scanner.down(ms(500))
  _ = scanner.tick(ms(2500))
  _ = scanner.start(ms(2500))
  _ = scanner.set_timing(ms(2510), fast)
  expect scanner.up(ms(2520)) == lit("abc", 3400)
}

test "a press that's passed after a later change still counts, from its own stamp" {
  var scanner = started(two_rows, plain)
  _ = scanner.set_timing(ms(700), slow)
  expect scanner.press(ms(600)) == lit("a", 3400)
}

const never_quiet = Settings { ..careful, quiet_time: 0s }

test "a hold keeps its aim and its back hold through a change" {
  (down, expected) = each((1649, "a"), (1650, "d"))
  var scanner = started(two_rows, never_quiet)
  _ = scanner.tick(ms(1500))
  _ = scanner.down(ms(down))
  timing = each(some(slow), some(fast), none)
  expect scanner.set_timing(ms(1700), timing) == lit("def", down + 2000)
  expect scanner.tick(ms(2500)) == lit("def", down + 2000)
  expect scanner.up(ms(2600)).highlight == :control(expected)
}

test "after a brush, the turn is counted from a change that came during it" {
  var scanner = started(two_rows, never_quiet)
  _ = scanner.down(ms(600))
  _ = scanner.set_timing(ms(700), slow)
  expect scanner.up(ms(750)) == lit("abc", 3500)
}

test "a group that a long hold left waits for the up, and then gets the new speed" {
  var scanner = started(two_rows, never_quiet)
  _ = scanner.press(ms(300))
  _ = scanner.down(ms(500))
  _ = scanner.tick(ms(2500))
  expect scanner.set_timing(ms(2600), fast) == lit("abc", none)
  expect scanner.up(ms(4000)) == lit("abc", 4500)
}
