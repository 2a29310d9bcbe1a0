import ./scan/screens { grid, used }
import ./tests/examples { highlight_of, lit, ms, started }

fn highlights(turns: [Str]) -> List<Highlight> { turns.map(letters => highlight_of(letters)) }

test "one switch starts a scan, picks a row and picks a control" {
  var scanner = Scanner(grid("ab/cd"))
  expect scanner.tick(ms(0)) == Outcome { highlight: :nothing, activated: none, deadline: none }
  expect scanner.press(ms(0))
    == Outcome { highlight: :group(["a", "b"]), activated: none, deadline: ms(1500) }
  expect scanner.tick(ms(1500))
    == Outcome { highlight: :group(["c", "d"]), activated: none, deadline: ms(2500) }
  expect scanner.press(ms(2000))
    == Outcome { highlight: :control("c"), activated: none, deadline: ms(3500) }
  expect scanner.tick(ms(3500))
    == Outcome { highlight: :control("d"), activated: none, deadline: ms(4500) }
  expect scanner.press(ms(4000)) == Outcome { highlight: :nothing, activated: "d", deadline: none }
  expect scanner.tick(ms(4500)).activated is none and not scanner.is_scanning()
}

test "an early tick changes nothing, and a late one skips nothing" {
  var scanner = started("abc")
  expect scanner.tick(ms(1499)) == lit("a", 1500) and scanner.deadline() == ms(1500)
  expect scanner.tick(ms(60_000)) == lit("b", 61_000) and scanner.deadline() == ms(61_000)
}

test "if the program misses a deadline, a press is for what's still on the screen" {
  var scanner = started("abc")
  expect scanner.press(ms(9000)).activated == "a"
}

test "waiting backs out of a group, and then ends the scan" {
  var scanner = started("ab/cd", Settings { passes: 1 }), seen = List<Highlight>()
  _ = scanner.press(ms(500))
  while scanner.deadline() is some(deadline) {
    outcome = scanner.tick(deadline)
    expect outcome.activated is none
    seen.push(outcome.highlight)
  }

  expect seen == highlights(["b", "ab", "cd", ""])
}

test "a stopped scan activates nothing" {
  var scanner = started("ab")
  expect scanner.stop() == Outcome { highlight: :nothing, activated: none, deadline: none }
  expect scanner.press(ms(500)).activated is none
}

test "disabled controls are left out" {
  var all = grid("ab/cd")
  all[0].is_enabled = false
  var scanner = Scanner(all)
  expect scanner.start(ms(0)).highlight == :control("b")
}

test "with nothing enabled, there's nothing to scan" {
  var scanner =
    Scanner(grid(each("", "ab")).map(control => Control { ..control, is_enabled: false }))
  expect scanner.press(ms(0)) == Outcome { highlight: :nothing, activated: none, deadline: none }
}

test "bad settings and repeated ids are refused" {
  expect Scanner([], Settings { layout: :groups(1) }) fails :group_size
  expect Scanner([], Settings { passes: each(0, -1) }) fails :passes
  expect Scanner([], Settings { timing: Timing { dwell: 0s } }) fails :dwell
  expect Scanner([], Settings { timing: Timing { first_pause: -1ms } }) fails :first_pause
  expect Scanner([], Settings { timing: Timing { grace: each(-1ms, 1s) } }) fails :grace
  expect Scanner(grid("ab/ca")) fails DuplicateId { id: "a" }
}

// Lets this many deadlines pass, and returns the time of the last.
fn Scanner.wait(edit self, turns: Int) -> MonotonicTime {
  var now = @timeline.since
  for _ in 0..turns {
    now = @deadline() else panic("the scan ended early")
    _ = @tick(now)
  }

  now
}

test "a press within the grace period is for the item just left" {
  (late, expected) = each((0us, "a"), (150ms - 1us, "a"), (150ms, "b"))
  var scanner = started("abc")
  moved = scanner.wait(1)
  expect scanner.press(moved + late).activated == expected
}

test "the longest times and the most passes work too" {
  forever = Duration.from_ms(Int.max_value())
  timing = Timing { dwell: forever, first_pause: forever, grace: forever - 1us }
  var scanner = started("ab/cd", Settings { timing, passes: Int.max_value() })
  expect scanner.deadline() == MonotonicTime.distant_future()

  // That start's grace is all but endless, and a scan that a press starts has none.
  expect scanner.press(ms(0), :next).highlight == highlight_of("ab")
  _ = scanner.stop()
  expect scanner.press(ms(0)).deadline == MonotonicTime.distant_future()
  expect scanner.press(ms(1), :next).highlight == highlight_of("cd")
    and scanner.press(ms(2), :next).highlight == highlight_of("ab")
  expect scanner.press(ms(3)).highlight == highlight_of("a")
    and scanner.press(ms(4)).activated == "a"
}

test "with no grace, a press is for the item that's lit" {
  var scanner = started("abc", Settings { timing: Timing { grace: 0s } })
  moved = scanner.wait(1)
  expect scanner.press(moved).activated == "b"
}

test "a late press enters the row just left, and the next press isn't counted as late" {
  var scanner = started("ab/cd")
  moved = scanner.wait(1)
  expect scanner.press(moved + 50ms) == lit("a", 3050)
  expect scanner.press(moved + 60ms).activated == "a"
}

test "the grace period outlasts backing out of a group" {
  var scanner = started("ab/cd", Settings { passes: 1 })
  _ = scanner.press(ms(500))
  moved = scanner.wait(2)
  expect scanner.highlight() == :group(["a", "b"])
  expect scanner.press(moved + 100ms).activated == "b"
}

test "the grace period outlasts the scan, and activates only once" {
  var scanner = started("ab", Settings { passes: 1 })
  moved = scanner.wait(2)
  expect not scanner.is_scanning()
  expect scanner.press(moved + 100ms).activated == "b"
  expect scanner.press(moved + 110ms).activated is none
}

test "stopping ends the grace period" {
  var scanner = started("ab")
  moved = scanner.wait(1)
  _ = scanner.stop()
  expect scanner.press(moved + 50ms).activated is none
}

test "a press that waited in a queue is for the item that was lit when it was made" {
  var scanner = started("ab/cd")
  expect scanner.wait(1) == ms(1500)
  expect scanner.press(ms(700))
    == Outcome { highlight: :control("a"), activated: none, deadline: ms(3000) }

  // This one was made before anyone could have seen "a".
  expect scanner.press(ms(800)).activated is none
}

test "a press for an item that's been forgotten is ignored" {
  var scanner = started("abc")
  expect scanner.wait(2) == ms(2500)
  expect scanner.press(ms(each(1000, 1649)))
    == Outcome { highlight: :control("c"), activated: none, deadline: ms(3500) }
}

test "a scan that a queued press starts isn't backdated" {
  var scanner = started("abc", Settings { passes: 1 })
  expect scanner.wait(3) == ms(3500) and not scanner.is_scanning()

  // Both presses were made while "b" was lit, so neither can be for "a".
  first_turn = Outcome { highlight: :control("a"), activated: none, deadline: ms(5000) }
  began = if each(true, false) { scanner.press(ms(1700)) } else { scanner.start(ms(1700)) }
  expect began == first_turn
  expect scanner.press(ms(1800)) == first_turn
}

test "presses that piled up count as if each had been handled at once" {
  var scanner = started("ab/cd")
  expect scanner.press(ms(500)).deadline == ms(2000)
  expect scanner.press(ms(2500)).activated == "a"
}

test "after a time from the future, a scan waits for the clock to catch up" {
  var scanner = Scanner(grid("ab"))
  _ = scanner.press(ms(60_000))
  _ = scanner.stop()
  waiting = Outcome { highlight: :control("a"), activated: none, deadline: ms(61_500) }
  expect scanner.start(ms(0)) == waiting and scanner.press(ms(500)) == waiting
  expect scanner.press(ms(60_149)) == waiting
  expect scanner.press(ms(60_150)).activated == "a"
}

test "two switches need no timer, and have no grace period" {
  var scanner = Scanner(grid("ab/cd"), Settings { timing: none })
  expect scanner.press(ms(0), :next)
    == Outcome { highlight: :group(["a", "b"]), activated: none, deadline: none }
  expect scanner.tick(ms(60_000)) == lit("ab", none)
  switches: List<Switch> = [:next, :select, :next]
  expect switches.map(switch => scanner.press(ms(60_000), switch).highlight)
    == highlights(["cd", "c", "d"])
  expect scanner.press(ms(60_000)).activated == "d"
}

test "stepping past the last pass backs out of a group" {
  var scanner = started("ab/cd", Settings { timing: none, passes: 1 })
  switches: List<Switch> = [:select, :next, :next, :next, :next]
  expect switches.map(switch => scanner.press(ms(0), switch).highlight)
    == highlights(["a", "b", "ab", "cd", ""])
}

test "a second switch can hurry the timer" {
  var scanner = started("abc")
  expect scanner.press(ms(200), :next).deadline == ms(1200)
  expect scanner.press(ms(210)).activated == "b"
}

test "the back switch leaves a group, then ends the scan, and doesn't start one" {
  var scanner = started("ab/cd")
  switches: List<Switch> = [:select, :back, :back, :back]
  expect switches.map(switch => scanner.press(ms(150), switch).highlight)
    == highlights(["a", "ab", "", ""])
}

test "a late press of the back switch doesn't leave two groups" {
  var scanner = started("ab/cd", Settings { passes: 1 })
  _ = scanner.press(ms(500))
  moved = scanner.wait(2)
  expect scanner.press(moved + 100ms, :back) == lit("ab", 4600)
}

test "frequent choices come first, unless the person wants a fixed order" {
  (order, first, steps) = each((Order.by_usage, "dc", 2.25), (Order.by_position, "ab", 3.5))
  var scanner = Scanner(used(grid("ab/cd"), [1, 0, 0, 3]), Settings { order })
  expect scanner.start(ms(0)) == lit(first, 1500)
  expect scanner.expected_steps() == steps
}

// Everything that's lit in a new scan, until the highlight has been once round the outermost group.
fn Scanner.first_pass(edit self) -> List<Highlight> {
  var seen: List<Highlight> = [@start(ms(0)).highlight]
  while @press(ms(150), :next).highlight != seen[0] { seen.push(@highlight()) }
  seen
}

test "the person's layout and order apply from the start, and after an update" {
  (chosen, expected) = each(
    (Settings { layout: :linear, order: :by_usage }, "h a b c d e f g"),
    (Settings { layout: :linear, order: :by_position }, "a b c d e f g h"),
    (Settings { layout: :rows, order: :by_usage }, "hefg abcd"),
    (Settings { layout: :rows, order: :by_position }, "abcd efgh"),
    (Settings { layout: :groups(2), order: :by_usage }, "hgcd abef"),
    (Settings { layout: :groups(2), order: :by_position }, "abef cdgh"),
  )

  all = used(grid("abcd/efgh"), [0, 0, 0, 0, 0, 0, 0, 1])
  var made = Scanner(all, chosen), updated = Scanner(grid("xy"), chosen)
  _ = updated.update(all)
  turns = highlights(expected.words().list())
  expect made.first_pass() == turns
  expect updated.first_pass() == turns
}

test "new counts wait for the next scan" {
  var scanner = started("ab/cd", Settings { passes: 1 })
  expect scanner.update(used(grid("ab/cd"), [0, 0, 0, 9]))
    == Outcome { highlight: :group(["a", "b"]), activated: none, deadline: ms(1500) }
  expect scanner.tick(ms(1500)) == lit("cd", 2500)

  // The scan ends, but a late press carries it on in the same order.
  expect scanner.tick(ms(2500)) == lit("", none)
  expect scanner.press(ms(2600)) == lit("c", 4100)
  expect scanner.press(ms(3000)).activated == "c"
  expect scanner.press(ms(4000)) == lit("dc", 5500)
}

test "a control that's disabled during a scan keeps its turn, but can't be chosen" {
  var all = grid("abc"), scanner = started("abc")
  all[0].is_enabled = false
  dark = Outcome { highlight: :nothing, activated: none, deadline: ms(1500) }
  expect scanner.update(all) == dark
  expect scanner.press(ms(500)) == dark
  expect scanner.tick(ms(1500)) == lit("b", 2500)
  expect scanner.press(ms(1550)).activated is none
  expect scanner.press(ms(2000)).activated == "b"
}

test "a control that's enabled again in its turn can be chosen, on time or late" {
  var scanner = started("abc")
  _ = scanner.update(grid("bc"))
  expect scanner.update(grid("abc")) == lit("a", 1500)
  made = if each(false, true) { scanner.wait(1) + 50ms } else { ms(500) }
  expect scanner.press(made).activated == "a"
}

test "a late press doesn't select what had its turn in the dark, even if it's enabled again" {
  (picture, without_first) = each(("abc", "bc"), ("ab/cd", "cd"))
  var scanner = started(picture)
  expect scanner.update(grid(without_first)).highlight == :nothing
  moved = scanner.wait(1)
  unchanged = scanner.update(grid(picture))
  expect scanner.press(moved + each(-500ms, 50ms)) == unchanged
}

test "a group lights only what's left of it, and can't be entered once that's nothing" {
  var scanner = started("ab/cd")
  expect scanner.update(grid("bx/cd")).highlight == :group(["b"])
  expect scanner.update(grid("yx/cd")).highlight == :nothing
  _ = scanner.press(ms(500))
  expect scanner.tick(ms(1500)) == lit("cd", 2500)
  expect scanner.start(ms(1600)) == lit("yx", 3100)
}

test "an update that's refused changes nothing" {
  var scanner = started("ab")
  expect scanner.update(grid("xx")) fails DuplicateId { id: "x" }
  expect scanner.start(ms(0)) == lit("a", 1500)
}
