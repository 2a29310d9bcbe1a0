// What the examples share: settings, scanners to begin from, and short ways to write an outcome.
import switchscan { Highlight, Outcome, Scanner, Settings }
import ../scan/screens { grid }

// These have the default timing: a dwell of 1000 ms, a first pause of 500 and a grace of 150.
pub const plain = Settings { order: :by_position }
pub const careful = Settings { ..plain, least_hold: 200ms, quiet_time: 300ms, back_hold: 2s }

pub const two_rows = "abc/def"

// The time that's this long after a test began.
pub fn ms(n: Int) -> MonotonicTime { MonotonicTime.distant_past() + 24h + Duration.from_ms(n) }

// The caller has started a scan at 0. With the default timing, its deadline is 1500.
pub fn started(picture: Str, chosen: Settings = Settings {}) -> Scanner {
  var scanner = Scanner(grid(picture), chosen)
  _ = scanner.start(ms(0))
  scanner
}

// A press at `entered` has gone into the top of two rows, so "a" is lit, and any quiet time runs.
pub fn in_top_row(chosen: Settings, entered: Int) -> Scanner {
  var scanner = started(two_rows, chosen)
  expect scanner.press(ms(entered)) == lit("a", entered + chosen.quiet_time.ms() + 1500)
  scanner
}

// One letter is a control, and several are a group.
pub fn highlight_of(letters: Str) -> Highlight {
  ids = letters.char_list().map(letter => "{letter}")
  match ids.size {
    0 => :nothing
    1 => :control(ids[0])
    else => :group(ids)
  }
}

// These letters are lit, and nothing is activated.
pub fn lit(letters: Str, deadline: Int?) -> Outcome {
  Outcome {
    highlight: highlight_of(letters),
    activated: none,
    deadline: deadline.map(due => ms(due)),
  }
}

pub fn chose(id: Str) -> Outcome {
  Outcome { highlight: :nothing, activated: id, deadline: none }
}
