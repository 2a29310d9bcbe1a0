// A late press is for the item just left. The function is only here for its claims.
part of switchscan

// The timer moves the highlight at `moved`, the controls may change, and the person presses at
// `pressed`. This returns what the press activated, and sets `found` to the scanner just before it.
fn press_after_move(
  edit scanner: Scanner,
  edit found: Scanner,
  moved: MonotonicTime,
  changed: List<Control>?,
  pressed: MonotonicTime,
  switch: Switch,
) -> Text? {
  proved require scanner.hold is none
  proved require scanner.deadline() is some(due) and due <= moved
  proved require scanner.settings.timing is some(pace)
    and moved + pace.grace < MonotonicTime.distant_future()

  spec before = old scanner
  spec is_quiet = pressed < before.timeline.quiet_end
  spec opened = before.timeline.grace_end()
  spec closed = moved + (before.settings.timing?.grace else 0s)
  claim if is_quiet { result is none and identical(scanner.cursor, found.cursor) }

  // A press from before the earlier item's time is for nothing. It may still begin a scan.
  claim if pressed < opened {
    result is none and (identical(scanner.cursor, found.cursor) or not found.is_scanning())
  }

  // One from that item's time, or from the grace period, is for what was lit before the move.
  claim if before.highlight() returns seen {
    if not is_quiet and opened <= pressed < closed {
      is_press_on(before.cursor, seen, found, switch, scanner.cursor, result)
    }
  }

  // A later one is for what's lit now.
  claim if not is_quiet and pressed >= closed {
    is_press_on(found.cursor, found.highlight(), found, switch, scanner.cursor, result)
  }

  _ = scanner.tick(moved)
  if changed is some(all) {
    _ = scanner.update(all) catch _ {}
  }

  found = copy scanner
  scanner.press(pressed, switch).activated
}

// Whether a press that took the highlight from `found` to this cursor acted on the item at `aim`.
// A change to the controls can take away what was seen there, but can never add to it.
spec fn is_press_on(
  aim: Cursor?,
  seen: Highlight,
  found: Scanner,
  switch: Switch,
  cursor: Cursor?,
  activated: Text?,
) -> Bool {
  was = aim else return activated is none
  match switch {
    :next => activated is none and identical(cursor, found.step_from(was))
    :back => activated is none and identical(cursor, was.leave())
    :select => match seen {
      :control(id) if found.enabled.has(id) => activated == id
      :group(_) if found.offers(was.item()) => activated is none and identical(cursor, was.enter())
      else => activated is none and identical(cursor, found.cursor)
    }
  }
}
