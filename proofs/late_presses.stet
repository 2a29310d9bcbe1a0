// A late press is for the item just left. The function is only here for its claims.
part of switchscan

// The timer moves the highlight at `moved`, and the person presses at `pressed`. Within the grace
// period that's for the control or the group that was lit before, and after it for the one that's
// lit now. A press that waited in a queue counts like a late one if it was made in the earlier
// item's time, and is for nothing if it's older than that. The controls may change between the move
// and the press, but that can only take away what the person saw, and never add to it.
fn press_after_move(
  edit scanner: Scanner,
  moved: MonotonicTime,
  changed: List<Control>?,
  pressed: MonotonicTime,
  switch: Switch,
) -> Bool {
  claim result

  if scanner.hold is not none { return true }
  (timing, deadline) =
    (scanner.settings.timing else return true, scanner.deadline() else return true)
  if not (deadline <= moved and moved + timing.grace < MonotonicTime.distant_future()) {
    return true
  }

  before = copy scanner
  _ = scanner.tick(moved)
  if changed is some(all) {
    _ = scanner.update(all) catch _ {}
  }

  after = copy scanner
  seen = if pressed - moved < timing.grace { copy before } else { copy after }
  activated = scanner.press(pressed, switch).activated
  is_ignored = activated is none and scanner.cursor == after.cursor

  if pressed < before.timeline.quiet_end { return is_ignored }

  // A press that's for nothing may still begin a scan, if none is under way.
  if pressed < before.timeline.grace_end() {
    return if after.is_scanning() { is_ignored } else { activated is none }
  }

  was = seen.cursor else return activated is none
  match switch {
    :next => activated is none and scanner.cursor == after.step_from(was)
    :back => activated is none and scanner.cursor == was.leave()
    :select => match seen.highlight() {
      :control(id) if after.enabled.has(id) => activated == id
      :group(_) if after.offers(was.item()) => activated is none and scanner.cursor == was.enter()
      else => is_ignored
    }
  }
}
