// Rules about what follows a change of speed. Each function is only here for its claims.
part of switchscan

type Retiming { now: MonotonicTime, timing: Timing? }

// However the speed changes, and whatever the stamps are, a press or the up of a hold that's under
// way does what it would have done with no change. This changes the speed of `scanner` but not of
// its twin, and returns what each then activated.
fn speed_keeps_aim(
  edit scanner: Scanner,
  edit twin: Scanner,
  changes: [Retiming],
  now: MonotonicTime,
  switch: Switch,
  is_up: Bool,
) -> (Text?, Text?) {
  proved require identical(scanner, twin)
  claim result.0 == result.1 and identical(scanner.cursor, twin.cursor)
  claim scanner.timeline.since == twin.timeline.since
    and scanner.timeline.quiet_end == twin.timeline.quiet_end

  for change in changes {
    invariant identical(scanner, Scanner {
      ..twin,
      settings: Settings { ..twin.settings, timing: scanner.settings.timing },
      timeline: scanner.timeline,
    })

    invariant scanner.timeline.is_same_but_for_speed(twin.timeline)

    _ = scanner.set_timing(change.now, change.timing) catch _ {}
  }

  if is_up {
    return (scanner.up(now, switch).activated, twin.up(now, switch).activated)
  }

  (scanner.press(now, switch).activated, twin.press(now, switch).activated)
}

// After a change of speed, there's a whole dwell before the deadline in which selecting activates
// the lit control. That goes for a scan that the caller starts in the same grace period too. This
// returns what the press activated, and sets `found` to the scanner just before it.
fn change_leaves_a_full_turn(
  edit scanner: Scanner,
  edit found: Scanner,
  changed: MonotonicTime,
  timing: Timing,
  restarted: MonotonicTime?,
  pressed: MonotonicTime,
) -> Text? {
  proved require scanner.hold is none

  // The timing is new, and isn't refused.
  proved require scanner.settings.timing != timing
  proved require Settings { ..scanner.settings, timing }.problem() is none
  proved require if restarted is some(now) {
    max(now, scanner.timeline.since) < scanner.timeline.grace_end()
  }

  claim if found.highlight() is :control(id) {
    found.deadline() is some(due)
      and if due < MonotonicTime.distant_future() and pressed >= due - timing.dwell {
        pressed >= (restarted else changed) and result == id
      }
  }

  _ = scanner.set_timing(changed, timing) catch _ {}
  if restarted is some(now) { _ = scanner.start(now) }
  found = copy scanner
  scanner.press(pressed).activated
}
