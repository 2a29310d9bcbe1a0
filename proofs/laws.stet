// Rules about several calls. Each function plays a person's part, and is only here for its claims.
part of switchscan

// Someone who selects whenever their control is lit, and otherwise waits or steps, activates it.
fn choose(edit scanner: Scanner, id: Text, now: MonotonicTime) -> Text? {
  claim terminates
  claim if old scanner.enabled.has(id) { result == id }

  if not scanner.enabled.has(id) { return none }
  _ = scanner.start(now)
  loop {
    invariant scanner.enabled.has(id)
    invariant scanner.cursor is some(here)
      and here.first == 0
      and here.group.items[here.at..].sum(item => item.copies(id)) > 0
    decreases items_ahead(scanner.cursor)

    spec before = scanner.cursor
    proof moving_on_leaves_fewer(before)
    if scanner.highlight().has(id) {
      if scanner.press(scanner.grace_end()).activated is some(activated) { return activated }

      // A press that activates nothing goes into the group.
      prove before is some(was) and identical(scanner.cursor, was.enter())
    } else {
      _ = pass(edit scanner)

      // The control is further on in this group, so the highlight doesn't wrap around.
      prove before is some(was)
        and scanner.cursor is some(here)
        and identical(here.group, was.group)
        and here.at == was.at + 1
    }
  }
}

spec fn items_ahead(position: Cursor?) -> Int {
  claim result >= 0

  here = position else return 0
  here.group.items[here.at..].sum(item => item_count(item))
}

proof fn moving_on_leaves_fewer(position: Cursor?) {
  claim if position is some(here) {
    items_ahead(position)
      == item_count(here.item()) + here.group.items[here.at + 1..].sum(item => item_count(item))
  }

  claim if position is some(here) and here.enter() is some(inside) {
    items_ahead(inside) < items_ahead(position)
  }
}

spec fn item_count(item: Item) -> Int {
  claim result >= 1

  match item {
    :control(_) => 1
    :group(group) => 1 + group.items.sum(inner => item_count(inner))
  }
}

// Someone who only waits, or only steps, is back outside the group within their passes over it.
// Returns how many turns of the highlight that took, or none if something was activated.
fn pass_until_out(edit scanner: Scanner) -> Int? {
  claim terminates
  claim if old scanner.cursor is some(from) {
    identical(scanner.cursor, from.leave())
      and result is some(turns)
      and turns <= old scanner.settings.passes * from.group.items.size
  }

  from = copy scanner.cursor else return 0
  passes = scanner.settings.passes
  var turns = 0
  loop {
    invariant scanner.cursor is some(here)
      and identical(here.outer, from.outer)
      and identical(here.group, from.group)
      and turns + turns_left(here, passes) <= passes * from.group.items.size
    decreases if scanner.cursor is some(here) { turns_left(here, passes) } else { 0 }

    here = copy scanner.cursor else return none
    is_last = is_last_turn(here, passes)

    // Each move uses up one turn, and the last one backs out.
    proof next_takes_a_turn(here, passes)
    if pass(edit scanner).activated is not none { return none }
    turns += 1
    if is_last { return turns }
  }
}

fn is_last_turn(here: Cursor, passes: Passes) -> Bool {
  before_first = if here.first > 0 { here.first - 1 } else { here.group.items.size - 1 }
  here.at == before_first and here.passes_done >= passes - 1
}

proof fn next_takes_a_turn(here: Cursor, passes: Passes) {
  claim 1 <= turns_left(here, passes) <= passes * here.group.items.size
  claim if is_last_turn(here, passes) {
    identical(here.next(passes), here.leave())
  } else {
    here.next(passes) is some(after) and turns_left(after, passes) == turns_left(here, passes) - 1
  }
}

spec fn turns_left(here: Cursor, passes: Int) -> Int {
  size = here.group.items.size
  in_this_pass = if here.at < here.first {
    here.first - here.at
  } else {
    size - here.at + here.first
  }

  in_this_pass + max(passes - 1 - here.passes_done, 0) * size
}

// Lets the highlight move on, by the timer if there is one.
fn pass(edit scanner: Scanner) -> Outcome {
  if scanner.deadline() is some(deadline) {
    scanner.tick(deadline)
  } else {
    scanner.press(scanner.since, :next)
  }
}

// The timer moves the highlight at `moved`, and the person selects at `pressed`. Within the grace
// period they get the control or the group that was lit before, and after it the one that's lit
// now.
fn press_after_move(edit scanner: Scanner, moved: MonotonicTime, pressed: MonotonicTime) -> Bool {
  claim result

  (timing, deadline) =
    (scanner.settings.timing else return true, scanner.deadline() else return true)
  if not (deadline <= moved <= pressed and moved + timing.grace < MonotonicTime.distant_future()) {
    return true
  }

  before = copy scanner
  _ = scanner.tick(moved)
  seen = if pressed - moved < timing.grace { before } else { copy scanner }
  activated = scanner.press(pressed).activated
  match seen.highlight() {
    :nothing => activated is none
    :control(id) => activated == id
    :group(_) => activated is none and seen.cursor is some(was) and scanner.cursor == was.enter()
  }
}
