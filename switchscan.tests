import ./scan/helpers { grid, ms }

fn Outcome.lit(self) -> Text {
  match @highlight {
    :nothing => ""
    :control(id) => id
    :group(ids) => ids.join("")
  }
}

fn started(picture: Str, chosen: Settings = Settings {}) -> Scanner {
  var scanner = Scanner(grid(picture), chosen)
  _ = scanner.start(ms(0))
  scanner
}

test "one switch starts a scan, picks a row and picks a control" {
  var scanner = Scanner(grid("ab/cd"))
  expect scanner.tick(ms(0)) == Outcome { highlight: :nothing, activated: none, deadline: none }
  expect scanner.press(ms(0))
    == Outcome { highlight: :group(["a", "b"]), activated: none, deadline: ms(1500) }
  expect scanner.tick(ms(1500))
    == Outcome { highlight: :group(["c", "d"]), activated: none, deadline: ms(2500) }
  expect scanner.press(ms(2000))
    == Outcome { highlight: :control("c"), activated: none, deadline: ms(3500) }
  expect scanner.tick(ms(3500))
    == Outcome { highlight: :control("d"), activated: none, deadline: ms(4500) }
  expect scanner.press(ms(4000)) == Outcome { highlight: :nothing, activated: "d", deadline: none }
  expect scanner.tick(ms(4500)).activated is none and not scanner.is_scanning()
}

test "an early tick changes nothing, and a late one skips nothing" {
  var scanner = started("abc")
  expect scanner.tick(ms(1499)).lit() == "a" and scanner.deadline() == ms(1500)
  expect scanner.tick(ms(60_000)).lit() == "b" and scanner.deadline() == ms(61_000)
}

test "if the program misses a deadline, a press is for what's still on the screen" {
  var scanner = started("abc")
  expect scanner.press(ms(9000)).activated == "a"
}

test "waiting backs out of a group, and then ends the scan" {
  var scanner = started("ab/cd", Settings { passes: 1 }), seen = List<Text>()
  _ = scanner.press(ms(500))
  while scanner.deadline() is some(deadline) {
    outcome = scanner.tick(deadline)
    expect outcome.activated is none
    seen.push(outcome.lit())
  }

  expect seen == ["b", "ab", "cd", ""]
}

test "a stopped scan activates nothing" {
  var scanner = started("ab")
  expect scanner.stop() == Outcome { highlight: :nothing, activated: none, deadline: none }
  expect scanner.press(ms(500)).activated is none
}

test "disabled controls are left out" {
  var all = grid("ab/cd")
  all[0].is_enabled = false
  var scanner = Scanner(all)
  expect scanner.start(ms(0)).highlight == :control("b")
}

test "with nothing enabled, there's nothing to scan" {
  var scanner =
    Scanner(grid(each("", "ab")).map(control => Control { ..control, is_enabled: false }))
  expect scanner.press(ms(0)) == Outcome { highlight: :nothing, activated: none, deadline: none }
}

test "bad settings and repeated ids are refused" {
  expect Scanner([], Settings { passes: 0 }) fails :passes
  expect Scanner([], Settings { timing: Timing { dwell: 0s } }) fails :dwell
  expect Scanner([], Settings { timing: Timing { first_pause: -1ms } }) fails :first_pause
  expect Scanner(grid("ab/ca")) fails DuplicateId { id: "a" }
}
