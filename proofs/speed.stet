// Rules about what follows a change of speed. Each function is only here for its claims.
part of switchscan

type Retiming { now: MonotonicTime, timing: Timing? }

// However the speed changes, and whatever the stamps are, a press or the up of a hold that's under
// way does what it would have done with no change. This changes the speed of `scanner` but not of
// its twin, and returns what each then activated.
fn speed_keeps_aim(
  edit scanner: Scanner,
  edit twin: Scanner,
  changes: [Retiming],
  now: MonotonicTime,
  switch: Switch,
  is_up: Bool,
) -> (Text?, Text?) {
  proved require identical(scanner, twin)
  claim result.0 == result.1 and identical(scanner.cursor, twin.cursor)
  claim scanner.since == twin.since and scanner.quiet_end == twin.quiet_end

  for change in changes {
    invariant identical(scanner, Scanner {
      ..twin,
      settings: Settings { ..twin.settings, timing: scanner.settings.timing },
      retimed: scanner.retimed,
    })

    _ = scanner.set_timing(change.now, change.timing) catch _ {}
  }

  if is_up {
    return (scanner.up(now, switch).activated, twin.up(now, switch).activated)
  }

  (scanner.press(now, switch).activated, twin.press(now, switch).activated)
}
