// What a person does, for the proofs that play their part.
part of switchscan

// Whether the person is free to press. With `by_holds`, they're seen to press by downs and ups.
spec fn is_ready(scanner: Scanner, by_holds: Bool) -> Bool {
  if by_holds { scanner.is_released() } else { scanner.hold is none }
}

// Whatever is down, letting go of every switch frees the person.
fn let_go(edit scanner: Scanner, now: MonotonicTime) {
  claim scanner.is_released()

  _ = scanner.up(now, :select)
  _ = scanner.up(now, :next)
  _ = scanner.up(now, :back)
}

// Presses as soon as any grace period and quiet time are over. A hold lasts just the least hold,
// and needs the clock's range to have room for that.
fn press_when_heard(edit scanner: Scanner, switch: Switch, by_holds: Bool) -> Outcome {
  now = max(scanner.timeline.grace_end(), scanner.timeline.quiet_end)
  lifted = now + scanner.settings.least_hold
  if not by_holds or lifted == MonotonicTime.distant_future() { return scanner.press(now, switch) }
  _ = scanner.down(now, switch)
  scanner.up(lifted, switch)
}

// Lets the highlight move on, by the timer if there is one.
fn wait_or_step(edit scanner: Scanner, by_holds: Bool) -> Outcome {
  proved require is_ready(scanner, by_holds)
  claim if old scanner.cursor is some(from) {
    identical(scanner.cursor, from.next(scanner.settings.passes))
      or identical(scanner.cursor, from.leave())
  }

  if scanner.deadline() is some(deadline) {
    scanner.tick(deadline)
  } else {
    press_when_heard(edit scanner, :next, by_holds)
  }
}
