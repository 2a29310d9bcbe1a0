// Rules about a whole hold, from its down to its up. Each function is only here for its claims.
part of switchscan

// A hold makes the move that a single press at its down would have made, or if it's a long one, a
// press of `back`, whether or not a tick comes first. This holds a switch of `scanner`, presses one
// of its twin, and returns what each activated.
fn hold_is_a_press(
  edit scanner: Scanner,
  edit twin: Scanner,
  switch: Switch,
  down: MonotonicTime,
  ticked: MonotonicTime?,
  up: MonotonicTime,
) -> (Text?, Text?) {
  proved require identical(scanner, twin) and would_count(scanner, switch, down)
  proved require max(up, down) - down >= scanner.settings.least_hold
  proved require if ticked is some(time) { time <= up and time < MonotonicTime.distant_future() }
  claim result.0 == result.1 and identical(scanner.cursor, twin.cursor) and scanner.hold is none

  // If it moves the highlight or activates, its turn and its quiet time date from the up.
  spec before = old scanner
  spec quiet_time = before.settings.quiet_time
  claim if result.0 is not none or not identical(scanner.cursor, before.cursor) {
    scanner.timeline.since == max(max(up, down), before.timeline.since)
      and scanner.timeline.retimed is none
      and scanner.timeline.left is none
      and (quiet_time == 0s or scanner.timeline.quiet_end == max(up, down) + quiet_time)
  }

  // If the single press would have left the turn running, so does the hold.
  claim if down > before.timeline.since and twin.timeline.since == before.timeline.since {
    is_undisturbed(scanner, before) and scanner.timeline.retimed == before.timeline.retimed
  }

  length = max(up, down) - down
  is_long = switch is :select and scanner.settings.back_hold is some(long) and length >= long
  expected = twin.press(down, if is_long { :back } else { switch }).activated

  _ = scanner.down(down, switch)
  if ticked is some(time) { _ = scanner.tick(time) }
  (scanner.up(up, switch).activated, expected)
}

// Whatever else happens during a hold, nothing is activated before its up, and the highlight makes
// at most one move, from the item that the hold was aimed at. The up activates only that item, and
// only if it was seen lit and is still enabled. A brush changes nothing.
fn hold_does_one_thing(
  edit scanner: Scanner,
  switch: Switch,
  down: MonotonicTime,
  calls: [Call],
  up: MonotonicTime,
) -> Text? {
  proved require would_count(scanner, switch, down)

  spec before = old scanner
  spec aim = before.aimed_at(down)
  spec length = max(up, down) - down
  claim (is_undisturbed(scanner, before) and keeps_speed(scanner, before, calls))
    or if aim is some(from) {
      match switch {
        :select =>
          identical(scanner.cursor, from.enter()) or identical(scanner.cursor, from.leave())
        :next => identical(scanner.cursor, scanner.step_from(from))
        :back => identical(scanner.cursor, from.leave())
      }
    } else {
      before.cursor is none and identical(scanner.cursor, scanner.plan.map(whole => Cursor(whole)))
    }

  claim if result is some(id) {
    switch is :select
      and scanner.enabled.has(id)
      and length >= scanner.settings.least_hold
      and (if scanner.settings.back_hold is some(long) { length < long })
      and if down >= before.timeline.grace_end() {
        before.highlight() == :control(id)
      } else {
        before.timeline.left is some(turn)
          and not turn.was_dark
          and turn.cursor.item() is :control(control)
          and control.id == id
      }
  }

  claim if length < scanner.settings.least_hold and ticks_come_by(calls, up) {
    result is none
      and is_undisturbed(scanner, before)
      and keeps_speed(scanner, before, calls)
      and scanner.hold is none
  }

  _ = scanner.down(down, switch)
  spec began = scanner.hold
  for call in calls {
    invariant scanner.hold is some(hold)
      and identical(began, Hold { ..hold, stage: :aiming })
      and if hold.stage is :backed_out {
        switch is :select and aim is some(from) and identical(scanner.cursor, from.leave())
      } else {
        is_undisturbed(scanner, before) and keeps_speed(scanner, before, calls)
      }

    invariant if length < scanner.settings.least_hold and ticks_come_by(calls, up) {
      identical(scanner.hold, began)
    }

    _ = call_during(edit scanner, switch, call)
  }

  scanner.up(up, switch).activated
}

// Makes a call, unless it would end the hold, and returns what it activated.
fn call_during(edit scanner: Scanner, held: Switch, call: Call) -> Text? {
  claim if (old scanner.hold)?.switch == held { result is none }

  if call is :up(_, switch) and switch == held { none } else { call.send_to(edit scanner) }
}

// Whether a down would begin a hold that isn't ignored.
spec fn would_count(scanner: Scanner, switch: Switch, down: MonotonicTime) -> Bool {
  not scanner.held.has(switch)
    and scanner.hold is none
    and down >= scanner.timeline.quiet_end
    and scanner.timeline.target(down) is not :too_soon
}

// Whether the highlight, its turn, its grace period and the quiet time are as they were.
spec fn is_undisturbed(after: Scanner, before: Scanner) -> Bool {
  identical(after.cursor, before.cursor) and after.timeline.is_same_but_for_speed(before.timeline)
}

// Whether the turn is timed as it was, unless one of these calls gave a timing.
spec fn keeps_speed(after: Scanner, before: Scanner, calls: [Call]) -> Bool {
  (after.timeline.retimed == before.timeline.retimed
      and after.settings.timing == before.settings.timing)
    or any call in calls { call is :set_timing(_, _) }
}

// Whether the up was passed in order, before any tick that came after it.
spec fn ticks_come_by(calls: [Call], up: MonotonicTime) -> Bool {
  up < MonotonicTime.distant_future() and every call in calls {
    if call is :tick(now) { now <= up }
  }
}
