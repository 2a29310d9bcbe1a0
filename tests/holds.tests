// Examples of holds and quiet time.
import switchscan { Outcome, Scanner, Settings }
import ../scan/screens { grid }
import ./examples { careful, chose, in_top_row, lit, ms, plain, started, two_rows }

test "a tremor of three presses only starts a scan" {
  var scanner = Scanner(grid(two_rows), careful)
  for made in [0, 40, 80] { expect scanner.press(ms(made)) == lit("abc", 1800) }
}

test "quiet time includes its start but not its end, and an ignored press doesn't lengthen it" {
  var scanner = started(two_rows, careful)
  expect scanner.press(ms(500)) == lit("a", 2300)
  expect scanner.press(ms(each(500, 799)), each(:select, :next, :back)) == lit("a", 2300)
  expect scanner.press(ms(800)) == chose("a")
}

test "quiet time outlasts a scan, and isn't taken out of the next one" {
  var scanner = started(two_rows, careful)
  expect scanner.press(ms(500), :back) == lit("", none)
  _ = scanner.stop()
  expect scanner.press(ms(600)) == lit("", none)
  expect scanner.start(ms(700)) == lit("abc", 2300)
  expect scanner.start(ms(900)) == lit("abc", 2400)
}

test "a press that has no effect begins no quiet time" {
  var scanner = Scanner([], careful)
  expect scanner.press(ms(0), each(:select, :back)) == lit("", none)
  _ = scanner.update(grid("abc/def"))
  expect scanner.press(ms(10)) == lit("abc", 1810)
  _ = scanner.update(grid("def"))
  expect scanner.press(ms(500)) == lit("", 1810)
  expect scanner.press(ms(510), :next) == lit("def", 1810)
}

test "a press from an earlier quiet time starts no scan, however late it's passed" {
  var scanner = started(two_rows, careful)
  _ = scanner.press(ms(500))
  expect scanner.press(ms(1000)) == chose("a")
  expect scanner.press(ms(600)) == lit("", none)
}

test "with no quiet time, a press from before the last one still starts a scan" {
  var scanner = started(two_rows, Settings {})
  _ = scanner.press(ms(500))
  expect scanner.press(ms(1000)) == chose("a")
  expect scanner.press(ms(600)) == lit("abc", 2500)
}

test "a slow press is for the item that was lit at the down" {
  var scanner = started(two_rows, careful)
  expect scanner.down(ms(1400)) == lit("abc", 3400)
  expect scanner.tick(ms(1500)) == lit("abc", 3400)
  expect scanner.up(ms(1700)) == lit("a", 3500)
}

test "a brush leaves the old deadline, even if that's past" {
  var scanner = started(two_rows, careful)
  _ = scanner.down(ms(400))
  expect scanner.up(ms(599)) == lit("abc", 1500)
  _ = scanner.down(ms(1400))
  expect scanner.up(ms(1550)) == lit("abc", 1500)
  expect scanner.tick(ms(1550)) == lit("def", 2550)
}

test "a hold of just the least hold is a press" {
  var scanner = started(two_rows, careful)
  _ = scanner.down(ms(400))
  expect scanner.up(ms(600)) == lit("a", 2400)
}

test "the grace period goes by the down, and outlasts a brush" {
  (down, expected) = each((1649, "a"), (1650, "d"))
  var scanner = started(two_rows, careful)
  expect scanner.tick(ms(1500)) == lit("def", 2500)
  _ = scanner.down(ms(1510))
  expect scanner.up(ms(1530)) == lit("def", 2500)
  _ = scanner.down(ms(down))
  expect scanner.up(ms(2000)) == lit(expected, 3800)
}

test "a hold that begins in quiet time is ignored whole" {
  var scanner = in_top_row(careful, entered: 1700)
  expect scanner.down(ms(1999)) == lit("a", 3500)
  expect scanner.down(ms(2100)) == lit("a", 3500)
  expect scanner.tick(ms(3500)) == lit("b", 4500)
  expect scanner.up(ms(4000)) == lit("b", 4500)
}

test "a hold that begins as quiet time ends counts" {
  var scanner = in_top_row(careful, entered: 1700)
  _ = scanner.down(ms(2000))
  expect scanner.up(ms(2200)) == chose("a")
  expect scanner.start(ms(2200)) == lit("abc", 4000)
}

test "the tick backs out of a long hold, and the group's turn dates from the up" {
  var scanner = in_top_row(careful, entered: 1700)
  expect scanner.down(ms(2500)) == lit("a", 4500)
  expect scanner.tick(ms(4499)) == lit("a", 4500)
  expect scanner.tick(ms(4500)) == lit("abc", none)
  expect scanner.tick(ms(8000)) == lit("abc", none)
  expect scanner.press(ms(8500)) == lit("abc", none)
  expect scanner.up(ms(9000)) == lit("abc", 10_800)
}

test "without a tick at the back hold, the up backs out" {
  (up, expected) = each((4500, lit("abc", 6300)), (4499, chose("a")))
  var scanner = in_top_row(careful, entered: 1700)
  _ = scanner.down(ms(2500))
  expect scanner.up(ms(up)) == expected
}

test "once a tick has backed out, an up with an earlier stamp doesn't select too" {
  var scanner = in_top_row(careful, entered: 1700)
  _ = scanner.down(ms(2500))
  _ = scanner.tick(ms(4500))
  expect scanner.up(ms(3000)) == lit("abc", 6000)
}

test "a long hold ends a scan from the outermost group, and then it's quiet" {
  var scanner = started(two_rows, careful)
  _ = scanner.down(ms(500))
  if each(false, true) { expect scanner.tick(ms(2500)) == lit("", none) }
  expect scanner.up(ms(3000)) == lit("", none)
  expect scanner.press(ms(3299)) == lit("", none)
  expect scanner.press(ms(3300)) == lit("abc", 5100)
}

test "between scans, a long hold starts no scan and no quiet time" {
  var scanner = Scanner(grid(two_rows), careful)
  expect scanner.down(ms(0)) == lit("", 2000)
  if each(false, true) { expect scanner.tick(ms(2000)) == lit("", none) }
  expect scanner.up(ms(2500)) == lit("", none)
  expect scanner.press(ms(2500)) == lit("abc", 4300)
}

test "a long hold that's a little late doesn't leave two groups" {
  var scanner = started(two_rows, Settings { ..careful, passes: 1 })
  _ = scanner.press(ms(200))
  for due in [2000, 3000] { _ = scanner.tick(ms(due)) }
  expect scanner.tick(ms(4000)) == lit("abc", 5500)
  _ = scanner.down(ms(4100))
  if each(false, true) { expect scanner.tick(ms(6100)) == lit("abc", none) }
  expect scanner.up(ms(6200)) == lit("abc", 8000)
}

test "the back hold needs no timer, and is only for select" {
  var scanner = started(two_rows, Settings { ..careful, timing: none })
  _ = scanner.press(ms(0))
  expect scanner.down(ms(500), :next) == lit("a", none)
  expect scanner.up(ms(5000), :next) == lit("b", none)
  expect scanner.down(ms(6000)) == lit("b", 8000)
  expect scanner.tick(ms(8000)) == lit("abc", none)
}

test "a hold that has backed out of a row goes on when the caller starts a scan" {
  var scanner = in_top_row(careful, entered: 1700)
  _ = scanner.down(ms(2500))
  _ = scanner.tick(ms(4500))
  expect scanner.start(ms(4600)) == lit("abc", none)
  expect scanner.up(ms(5000)) == lit("abc", 6800)
  expect scanner.press(ms(5299)) == lit("abc", 6800)
  expect scanner.press(ms(5300)) == lit("a", 7100)
}

test "a control that's disabled during a hold isn't activated" {
  var scanner = in_top_row(careful, entered: 1700), all = grid("abc/def")
  _ = scanner.down(ms(2500))
  all[0].is_enabled = false
  _ = scanner.update(all)
  expect scanner.up(ms(2800)) == lit("", 3500)
}

test "a hold is ignored once the caller starts a scan" {
  var scanner = in_top_row(careful, entered: 1700)
  _ = scanner.down(ms(2500))
  expect scanner.start(ms(2600)) == lit("abc", 4100)
  expect scanner.down(ms(each(2650, 2800))) == lit("abc", 4100)
  expect scanner.up(ms(2900)) == lit("abc", 4100)
}

test "a hold starts a scan at its up, unless it's a brush or the caller has stopped" {
  var scanner = Scanner(grid(two_rows), careful)
  _ = scanner.down(ms(0))
  expect scanner.up(ms(199)) == lit("", none)
  _ = scanner.down(ms(200))
  _ = scanner.stop()
  expect scanner.up(ms(500)) == lit("", none)
  _ = scanner.down(ms(600))
  expect scanner.up(ms(800)) == lit("abc", 2600)
}

test "a hold doesn't select what was dark at the down, even if it's enabled again" {
  var scanner = in_top_row(careful, entered: 1700), down = 2500, unchanged = lit("a", 3500)
  _ = scanner.update(grid(".bc/def"))
  if each(false, true) {
    _ = scanner.tick(ms(3500))
    (down, unchanged) = (3600, lit("b", 4500))
  }

  _ = scanner.down(ms(down))
  _ = scanner.update(grid("abc/def"))
  expect scanner.up(ms(down + 300)) == unchanged
}

test "a hold enters a group that was lit at the down and is enabled at the up, and no other" {
  (at_down, at_up, expected) = each(
    (".../def", "abc/def", lit("abc", 1500)),
    ("abc/def", ".../def", lit("", 1500)),
    ("abc/def", "a../...", lit("a", 2600)),
  )

  var scanner = started(two_rows, careful)
  _ = scanner.update(grid(at_down))
  _ = scanner.down(ms(500))
  _ = scanner.update([])
  _ = scanner.update(grid(at_up))
  expect scanner.up(ms(800)) == expected
}

test "a late step begins the quiet time, though the highlight has already moved" {
  var scanner = started(two_rows, careful)
  _ = scanner.tick(ms(1500))
  expect scanner.press(ms(1600), :next) == lit("def", 2900)
  expect scanner.press(ms(1899)) == lit("def", 2900)
}

test "the longest hold settings work too" {
  forever = Duration.from_ms(Int.max_value())
  var scanner =
    started(two_rows, Settings { least_hold: 24h, quiet_time: forever, back_hold: forever })
  end = MonotonicTime.distant_future()
  expect scanner.down(ms(150)).deadline == end
  expect scanner.up(ms(150) + 24h) == Outcome { ..lit("a", none), deadline: end }
  expect scanner.press(end) == chose("a")
}

test "a hold that begins during another is ignored, and single presses keep the quiet time" {
  var scanner = started(two_rows, Settings { ..careful, timing: none })
  expect scanner.down(ms(100), :next) == lit("abc", none)
  expect scanner.down(ms(150)) == lit("abc", none)
  expect scanner.up(ms(400), :next) == lit("def", none)
  expect scanner.up(ms(900)) == lit("def", none)
  for made in [1000, 1040, 1080] { expect scanner.press(ms(made)) == lit("d", none) }
  expect scanner.press(ms(1300)) == chose("d")
}

test "a hold blocks a single press, and an ignored hold blocks nothing" {
  var scanner = in_top_row(careful, entered: 1700)
  _ = scanner.down(ms(1800), :back)
  _ = scanner.down(ms(2000), :next)
  expect scanner.press(ms(2100)) == lit("a", none)
  expect scanner.up(ms(2200), :next) == lit("b", 3500)
  expect scanner.press(ms(2500)) == chose("b")
}

test "an up ends a hold however short the gap, so chatter in a long hold activates" {
  var scanner = started(two_rows, careful)
  expect scanner.press(ms(200)) == lit("a", 2000)
  _ = scanner.down(ms(600))
  expect scanner.up(ms(1600)) == chose("a")
  _ = scanner.down(ms(1605))
  expect scanner.up(ms(3000)) == lit("", none) and not scanner.is_scanning()
}

test "a brush of one switch blocks a hold of another" {
  var scanner = started(two_rows, careful)
  _ = scanner.down(ms(400), :next)
  _ = scanner.down(ms(420))
  _ = scanner.up(ms(450), :next)
  expect scanner.up(ms(900)) == lit("abc", 1500)
}

test "a switch whose up is lost blocks the others, until the caller stops" {
  var scanner = started(two_rows, careful)
  _ = scanner.down(ms(200), :next)
  expect scanner.press(ms(60_000)) == lit("abc", none)
  _ = scanner.stop()
  expect scanner.up(ms(60_100), :next) == lit("", none) and not scanner.is_scanning()
  expect scanner.press(ms(60_200)) == lit("abc", 62_000)
}

test "key repeat doesn't restart a hold, and an up with no down doesn't end one" {
  var scanner = started(two_rows, careful)
  expect scanner.up(ms(300)) == lit("abc", 1500)
  holding = scanner.down(ms(400))
  expect scanner.up(ms(500), :next) == holding and scanner.down(ms(550)) == holding
  expect scanner.up(ms(600)) == lit("a", 2400)
  expect scanner.up(ms(1000)) == lit("a", 2400)
}

test "an up that's stamped before its down counts as stamped at the down" {
  (least_hold, expected) = each((0s, lit("a", 2300)), (1us, lit("abc", 1500)))
  var scanner = started(two_rows, Settings { ..careful, least_hold })
  _ = scanner.down(ms(500))
  expect scanner.up(ms(100)) == expected
}

test "by default, any hold is a press" {
  var scanner = started(two_rows, plain)
  expect scanner.down(ms(200)) == lit("abc", none)
  expect scanner.up(ms(200)) == lit("a", 1700)
}

test "bad settings are refused, with or without a timer" {
  chosen = Settings { ..careful, timing: each(careful.timing, none) }
  expect Scanner([], Settings { ..chosen, least_hold: -1ms }) fails :least_hold
  expect Scanner([], Settings { ..chosen, quiet_time: -1ms }) fails :quiet_time
  expect Scanner([], Settings { ..chosen, back_hold: each(-1ms, 200ms) }) fails :back_hold
  expect Scanner([], Settings { ..chosen, back_hold: 201ms }) succeeds
}
