// A scanner's calls as values, for the proofs about whatever may come in between.
part of switchscan

// What a scanner may be told, apart from `start` and `stop`.
type Call =
  | tick(MonotonicTime)
  | press(MonotonicTime, Switch)
  | down(MonotonicTime, Switch)
  | up(MonotonicTime, Switch)
  | update(List<Control>)
  | set_timing(MonotonicTime, Timing?)

fn Call.stamp(self) -> MonotonicTime? {
  match self {
    :tick(now) | :press(now, _) | :down(now, _) | :up(now, _) | :set_timing(now, _) => now
    :update(_) => none
  }
}

// Returns what the call activated.
fn Call.send_to(self, edit scanner: Scanner) -> Text? {
  match self {
    :tick(now) => scanner.tick(now).activated
    :press(now, switch) => scanner.press(now, switch).activated
    :down(now, switch) => scanner.down(now, switch).activated
    :up(now, switch) => scanner.up(now, switch).activated
    :update(all) => (scanner.update(all).activated) catch _ { none }
    :set_timing(now, timing) => (scanner.set_timing(now, timing).activated) catch _ { none }
  }
}
