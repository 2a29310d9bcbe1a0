// Examples of holds and quiet time. The numbered tests are the cases that the owner gave.
import switchscan { Highlight, Outcome, Scanner, Settings }
import ../scan/helpers { grid, ms }

const careful = Settings { order: :by_position, quiet_time: 300ms }

// The top row is lit, with deadline 1500.
fn started(chosen: Settings = careful) -> Scanner {
  var scanner = Scanner(grid("abc/def"), chosen)
  _ = scanner.start(ms(0))
  scanner
}

// These letters are lit, and nothing is activated.
fn lit(letters: Str, deadline: Int?) -> Outcome {
  ids = letters.char_list().map(letter => "{letter}")
  highlight: Highlight = match ids.size {
    0 => :nothing
    1 => :control(ids[0])
    else => :group(ids)
  }

  Outcome { highlight, activated: none, deadline: deadline.map(due => ms(due)) }
}

fn chose(id: Str) -> Outcome {
  Outcome { highlight: :nothing, activated: id, deadline: none }
}

test "a tremor of three presses only starts a scan" {
  var scanner = Scanner(grid("abc/def"), careful)
  for made in [0, 40, 80] { expect scanner.press(ms(made)) == lit("abc", 1800) }
}

test "quiet time includes its start but not its end, and an ignored press doesn't lengthen it" {
  var scanner = started()
  expect scanner.press(ms(500)) == lit("a", 2300)
  expect scanner.press(ms(each(500, 799)), each(:select, :next, :back)) == lit("a", 2300)
  expect scanner.press(ms(800)) == chose("a")
}

test "quiet time outlasts a scan, and isn't taken out of the next one" {
  var scanner = started()
  expect scanner.press(ms(500), :back) == lit("", none)
  _ = scanner.stop()
  expect scanner.press(ms(600)) == lit("", none)
  expect scanner.start(ms(700)) == lit("abc", 2300)
  expect scanner.start(ms(900)) == lit("abc", 2400)
}

test "a press that has no effect begins no quiet time" {
  var scanner = Scanner([], careful)
  expect scanner.press(ms(0), each(:select, :back)) == lit("", none)
  _ = scanner.update(grid("abc/def"))
  expect scanner.press(ms(10)) == lit("abc", 1810)
  _ = scanner.update(grid("def"))
  expect scanner.press(ms(500)) == lit("", 1810)
  expect scanner.press(ms(510), :next) == lit("def", 1810)
}

test "a press from an earlier quiet time starts no scan, however late it's passed" {
  var scanner = started()
  _ = scanner.press(ms(500))
  expect scanner.press(ms(1000)) == chose("a")
  expect scanner.press(ms(600)) == lit("", none)
}

test "with no quiet time, a press from before the last one still starts a scan" {
  var scanner = started(Settings {})
  _ = scanner.press(ms(500))
  expect scanner.press(ms(1000)) == chose("a")
  expect scanner.press(ms(600)) == lit("abc", 2500)
}

test "8: bad settings are refused, with or without a timer" {
  chosen = Settings { ..careful, timing: each(careful.timing, none) }
  expect Scanner([], Settings { ..chosen, quiet_time: -1ms }) fails :quiet_time
}
