// Rules about what follows a start by the caller. Each function is only here for its claims.
part of switchscan

// However often the caller restarts the same screen, a press for the item just left does what it
// would have done with no restart. This restarts `scanner` but not its twin, and returns what the
// press activated in each. `hold_is_a_press` extends that to holds.
fn restart_keeps_aim(
  edit scanner: Scanner,
  edit twin: Scanner,
  restarts: [MonotonicTime],
  pressed: MonotonicTime,
  switch: Switch,
) -> (Text?, Text?) {
  proved require identical(scanner, twin)
    and scanner.hold is none
    and scanner.would_repeat_last_scan()
  proved require scanner.timeline.left is some(turn) and turn.span.from <= pressed < turn.span.until
  claim result.0 == result.1 and identical(scanner.timeline.left, twin.timeline.left)

  // A press that takes effect ends the grace period.
  claim if twin.timeline.left is none { identical(scanner.cursor, twin.cursor) }

  for now in restarts {
    invariant identical(scanner, Scanner {
      ..twin,
      cursor: scanner.cursor,
      timeline: scanner.timeline,
    })

    invariant identical(scanner.timeline.left, twin.timeline.left)
      and scanner.timeline.quiet_end == twin.timeline.quiet_end

    _ = scanner.start(now)
  }

  (scanner.press(pressed, switch).activated, twin.press(pressed, switch).activated)
}

// In the grace of a start, once that of any item just left is over, no call activates anything,
// moves the highlight or begins a hold that counts. Returns anything that was activated.
fn start_is_protected(edit scanner: Scanner, now: MonotonicTime, calls: [Call]) -> Text? {
  claim result is none and identical(scanner.cursor, (old scanner.plan).map(whole => Cursor(whole)))
  claim scanner.hold is none or scanner.has_backed_out()

  _ = scanner.start(now)
  from = max(scanner.timeline.since, scanner.timeline.left?.span.until else scanner.timeline.since)
  until = scanner.timeline.since + (scanner.settings.timing?.grace else 0s)
  for call in calls {
    invariant scanner.hold is none or scanner.has_backed_out()
    invariant scanner.timeline.start_grace is some(span)
      and span.from <= from
      and until <= span.until
    invariant if scanner.timeline.left is some(turn) { turn.span.until <= from }

    if call.stamp() is some(made) and not (from <= made < until) { continue }
    if call.send_to(edit scanner) is some(activated) { return activated }
  }

  none
}
