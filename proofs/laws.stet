// Rules about several calls. Each function plays a person's part, and is only here for its claims.
part of switchscan

// Whether the person is free to press. With `by_holds`, they're seen to press by downs and ups.
spec fn is_ready(scanner: Scanner, by_holds: Bool) -> Bool {
  if by_holds { scanner.is_released() } else { scanner.hold is none }
}

// Whatever is down, letting go of every switch frees the person.
fn let_go(edit scanner: Scanner, now: MonotonicTime) {
  claim scanner.is_released()

  _ = scanner.up(now, :select)
  _ = scanner.up(now, :next)
  _ = scanner.up(now, :back)
}

// Wherever the highlight is, someone who selects whenever their control is lit, and otherwise waits
// or steps, activates it. If the scan ends first, they press to begin one more.
fn choose(edit scanner: Scanner, id: Text, by_holds: Bool) -> Text? {
  proved require is_ready(scanner, by_holds)
  claim terminates
  claim if old scanner.enabled.has(id) { result == id }

  if not scanner.enabled.has(id) { return none }
  if pass_until_lit(edit scanner, id, by_holds) is some(activated) { return activated }
  if work(edit scanner, :select, by_holds).activated is some(activated) { return activated }
  follow(edit scanner, id, by_holds).activated
}

// Passes until the control is lit or the scan ends, and returns anything that was activated.
fn pass_until_lit(edit scanner: Scanner, id: Text, by_holds: Bool) -> Text? {
  proved require scanner.enabled.has(id)
  proved require is_ready(scanner, by_holds)
  claim terminates
  claim result is none and (scanner.highlight().has(id) or not scanner.is_scanning())
  claim scanner.enabled.has(id) and is_ready(scanner, by_holds)

  // A wrong group never costs the scan: from inside one, or just out of it, every control comes up.
  claim if old scanner.cursor is some(from)
      and (from.outer is not none or from.at == from.first)
      and Item.group(from.whole()).copies(id) > 0 {
    scanner.highlight().has(id)
  }

  spec passes = scanner.settings.passes
  spec was_coming = is_coming(scanner.cursor, id)
  while scanner.is_scanning() and not scanner.highlight().has(id) {
    invariant is_ready(scanner, by_holds)
    invariant if was_coming { is_coming(scanner.cursor, id) }
    decreases (
      depth(scanner.cursor),
      if scanner.cursor is some(here) { turns_left(here, passes) } else { 0 },
    )

    here = copy scanner.cursor else return none
    if pass(edit scanner, by_holds).activated is some(activated) { return activated }
  }

  none
}

// Whether the control is sure to be lit before this scan ends.
spec fn is_coming(position: Cursor?, id: Str) -> Bool {
  here = position else return false
  if here.outer is not none { return Item.group(here.whole()).copies(id) > 0 }
  any i in 0..here.group.items.size {
    here.group.items[i].copies(id) > 0
      and if here.at < here.first {
        here.at <= i < here.first
      } else {
        i >= here.at or i < here.first
      }
  }
}

spec fn depth(position: Cursor?) -> Int {
  here = position else return 0
  here.depth()
}

type Choice { activated: Text?, turns: Int }

// Follows a control from the first turn in a group that holds it, and counts the turns.
fn follow(edit scanner: Scanner, id: Text, by_holds: Bool) -> Choice {
  proved require scanner.enabled.has(id)
  proved require scanner.cursor is some(here)
    and here.at == 0
    and here.first == 0
    and Item.group(here.group).copies(id) > 0
  proved require is_ready(scanner, by_holds)
  claim terminates
  claim result.activated == id
  claim identical(scanner.plan, old scanner.plan)
    and identical(scanner.enabled, old scanner.enabled)
  claim result.turns == steps_left(old scanner.cursor, id)

  spec steps = steps_left(scanner.cursor, id)
  var turns = 0
  loop {
    invariant scanner.enabled.has(id) and is_ready(scanner, by_holds)
    invariant scanner.cursor is some(here)
      and here.first == 0
      and usage.place_of(here.group.items, id) is some(place)
      and here.at <= place
    invariant turns + steps_left(scanner.cursor, id) == steps
    decreases steps_left(scanner.cursor, id)

    spec before = scanner.cursor
    turns += 1
    if scanner.highlight().has(id) {
      if work(edit scanner, :select, by_holds).activated is some(activated) {
        return Choice { activated, turns }
      }

      // A press that activates nothing goes into the group.
      prove before is some(was) and identical(scanner.cursor, was.enter())
    } else {
      if pass(edit scanner, by_holds).activated is some(activated) {
        return Choice { activated, turns }
      }

      // The control is further on in this group, so the highlight doesn't wrap around.
      prove before is some(was)
        and scanner.cursor is some(here)
        and identical(here.group, was.group)
        and here.at == was.at + 1
    }
  }
}

spec fn steps_left(position: Cursor?, id: Str) -> Int {
  here = position else return 0
  usage.steps_to(Item.group(here.group), id) - here.at
}

// Presses as soon as any grace period and quiet time are over. A hold lasts just the least hold,
// and needs the clock's range to have room for that.
fn work(edit scanner: Scanner, switch: Switch, by_holds: Bool) -> Outcome {
  now = max(scanner.timeline.grace_end(), scanner.timeline.quiet_end)
  lifted = now + scanner.settings.least_hold
  if not by_holds or lifted == MonotonicTime.distant_future() { return scanner.press(now, switch) }
  _ = scanner.down(now, switch)
  scanner.up(lifted, switch)
}

// Someone who only waits, or only steps, is back outside the group within their passes over it.
// Returns how many turns of the highlight that took, or none if something was activated.
fn pass_until_out(edit scanner: Scanner, by_holds: Bool) -> Int? {
  proved require is_ready(scanner, by_holds)
  claim terminates
  claim if old scanner.cursor is some(from) {
    identical(scanner.cursor, from.leave())
      and result is some(turns)
      and turns <= old scanner.settings.passes * from.group.items.size
  }

  from = copy scanner.cursor else return 0
  passes = scanner.settings.passes
  var turns = 0
  loop {
    invariant is_ready(scanner, by_holds)
    invariant scanner.cursor is some(here)
      and identical(here.outer, from.outer)
      and identical(here.group, from.group)
      and turns + turns_left(here, passes) <= passes * from.group.items.size
    decreases if scanner.cursor is some(here) { turns_left(here, passes) } else { 0 }

    here = copy scanner.cursor else return none

    // Each move uses up one turn. The last one backs out, and so does any in a group that's dark.
    proof next_takes_a_turn(here, passes)
    is_last = is_last_turn(here, passes) or not scanner.offers(:group(copy here.group))
    if pass(edit scanner, by_holds).activated is not none { return none }
    turns += 1
    if is_last { return turns }
    prove identical(scanner.cursor, here.next(passes))
  }
}

fn is_last_turn(here: Cursor, passes: Passes) -> Bool {
  before_first = if here.first > 0 { here.first - 1 } else { here.group.items.size - 1 }
  here.at == before_first and here.passes_done >= passes - 1
}

proof fn next_takes_a_turn(here: Cursor, passes: Passes) {
  claim 1 <= turns_left(here, passes) <= passes * here.group.items.size
  claim if is_last_turn(here, passes) {
    identical(here.next(passes), here.leave())
  } else {
    here.next(passes) is some(after) and turns_left(after, passes) == turns_left(here, passes) - 1
  }
}

spec fn turns_left(here: Cursor, passes: Int) -> Int {
  size = here.group.items.size
  in_this_pass = if here.at < here.first {
    here.first - here.at
  } else {
    size - here.at + here.first
  }

  in_this_pass + max(passes - 1 - here.passes_done, 0) * size
}

// Lets the highlight move on, by the timer if there is one.
fn pass(edit scanner: Scanner, by_holds: Bool) -> Outcome {
  proved require is_ready(scanner, by_holds)
  claim if old scanner.cursor is some(from) {
    identical(scanner.cursor, from.next(scanner.settings.passes))
      or identical(scanner.cursor, from.leave())
  }

  if scanner.deadline() is some(deadline) {
    scanner.tick(deadline)
  } else {
    work(edit scanner, :next, by_holds)
  }
}

// The timer moves the highlight at `moved`, and the person presses at `pressed`. Within the grace
// period that's for the control or the group that was lit before, and after it for the one that's
// lit now. A press that waited in a queue counts like a late one if it was made in the earlier
// item's time, and is for nothing if it's older than that. The controls may change between the move
// and the press, but that can only take away what the person saw, and never add to it.
fn press_after_move(
  edit scanner: Scanner,
  moved: MonotonicTime,
  changed: List<Control>?,
  pressed: MonotonicTime,
  switch: Switch,
) -> Bool {
  claim result

  if scanner.hold is not none { return true }
  (timing, deadline) =
    (scanner.settings.timing else return true, scanner.deadline() else return true)
  if not (deadline <= moved and moved + timing.grace < MonotonicTime.distant_future()) {
    return true
  }

  before = copy scanner
  _ = scanner.tick(moved)
  if changed is some(all) {
    _ = scanner.update(all) catch _ {}
  }

  after = copy scanner
  seen = if pressed - moved < timing.grace { copy before } else { copy after }
  activated = scanner.press(pressed, switch).activated
  is_ignored = activated is none and scanner.cursor == after.cursor

  if pressed < before.timeline.quiet_end { return is_ignored }

  // A press that's for nothing may still begin a scan, if none is under way.
  if pressed < before.timeline.grace_end() {
    return if after.is_scanning() { is_ignored } else { activated is none }
  }

  was = seen.cursor else return activated is none
  match switch {
    :next => activated is none and scanner.cursor == after.step_from(was)
    :back => activated is none and scanner.cursor == was.leave()
    :select => match seen.highlight() {
      :control(id) if after.enabled.has(id) => activated == id
      :group(_) if after.offers(was.item()) => activated is none and scanner.cursor == was.enter()
      else => is_ignored
    }
  }
}
