// Every group can be left with nothing activated. Each function is only here for its claims.
part of switchscan

// Someone who only waits, or only steps, is back outside the group within their passes over it.
// Returns how many turns of the highlight that took, or none if something was activated.
fn wait_until_out(edit scanner: Scanner, by_holds: Bool) -> Int? {
  proved require is_ready(scanner, by_holds)
  claim terminates
  claim if old scanner.cursor is some(from) {
    identical(scanner.cursor, from.leave())
      and result is some(turns)
      and turns <= old scanner.settings.passes * from.group.items.size
  }

  from = copy scanner.cursor else return 0
  passes = scanner.settings.passes
  var turns = 0
  loop {
    invariant is_ready(scanner, by_holds)
    invariant scanner.cursor is some(here)
      and identical(here.outer, from.outer)
      and identical(here.group, from.group)
      and turns + turns_left(here, passes) <= passes * from.group.items.size
    decreases if scanner.cursor is some(here) { turns_left(here, passes) } else { 0 }

    here = copy scanner.cursor else return none

    // Each move uses up one turn. The last one backs out, and so does any in a group that's dark.
    proof next_takes_a_turn(here, passes)
    is_last = is_last_turn(here, passes) or not scanner.offers(:group(copy here.group))
    if wait_or_step(edit scanner, by_holds).activated is not none { return none }
    turns += 1
    if is_last { return turns }
    prove identical(scanner.cursor, here.next(passes))
  }
}

fn is_last_turn(here: Cursor, passes: Passes) -> Bool {
  before_first = if here.first > 0 { here.first - 1 } else { here.group.items.size - 1 }
  here.at == before_first and here.passes_done >= passes - 1
}

proof fn next_takes_a_turn(here: Cursor, passes: Passes) {
  claim 1 <= turns_left(here, passes) <= passes * here.group.items.size
  claim if is_last_turn(here, passes) {
    identical(here.next(passes), here.leave())
  } else {
    here.next(passes) is some(after) and turns_left(after, passes) == turns_left(here, passes) - 1
  }
}

spec fn turns_left(here: Cursor, passes: Int) -> Int {
  size = here.group.items.size
  in_this_pass = if here.at < here.first {
    here.first - here.at
  } else {
    size - here.at + here.first
  }

  in_this_pass + max(passes - 1 - here.passes_done, 0) * size
}
