// Rules about what follows a change of speed. Each function is only here for its claims.
part of switchscan

type Retiming { now: MonotonicTime, timing: Timing? }

// However the speed changes, and whatever the stamps are, a press or the up of a hold that's under
// way does what it would have done with no change. This changes the speed of `scanner` but not of
// its twin, and returns what each then activated.
fn speed_keeps_aim(
  edit scanner: Scanner,
  edit twin: Scanner,
  changes: [Retiming],
  now: MonotonicTime,
  switch: Switch,
  is_up: Bool,
) -> (Text?, Text?) {
  proved require identical(scanner, twin)
  claim result.0 == result.1 and identical(scanner.cursor, twin.cursor)
  claim scanner.timeline.since == twin.timeline.since
    and scanner.timeline.quiet_end == twin.timeline.quiet_end

  for change in changes {
    invariant identical(scanner, Scanner {
      ..twin,
      settings: Settings { ..twin.settings, timing: scanner.settings.timing },
      timeline: scanner.timeline,
    })

    invariant scanner.timeline.is_same_but_for_speed(twin.timeline)

    _ = scanner.set_timing(change.now, change.timing) catch _ {}
  }

  if is_up {
    return (scanner.up(now, switch).activated, twin.up(now, switch).activated)
  }

  (scanner.press(now, switch).activated, twin.press(now, switch).activated)
}

// After a change of speed, there's a whole dwell before the deadline in which selecting activates
// the lit control. That goes for a scan that the caller starts in the same grace period too.
fn change_leaves_a_full_turn(
  edit scanner: Scanner,
  changed: MonotonicTime,
  timing: Timing,
  restarted: MonotonicTime?,
  pressed: MonotonicTime,
) -> Bool {
  claim result

  if scanner.hold is not none or scanner.settings.timing == timing { return true }
  _ = scanner.set_timing(changed, timing) catch _ { return true }
  var began = changed
  if restarted is some(now) and max(now, scanner.timeline.since) < scanner.timeline.grace_end() {
    _ = scanner.start(now)
    began = now
  }

  :control(id) = scanner.highlight() else return true
  due = scanner.deadline() else return false
  if due == MonotonicTime.distant_future() or pressed < due - timing.dwell { return true }
  pressed >= began and scanner.press(pressed).activated == id
}
