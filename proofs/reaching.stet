// Every enabled control can be reached. Each function is only here for its claims.
part of switchscan

// Wherever the highlight is, someone who selects whenever their control is lit, and otherwise waits
// or steps, activates it. If the scan ends first, they press to begin one more.
fn choose(edit scanner: Scanner, id: Text, by_holds: Bool) -> Text? {
  proved require is_ready(scanner, by_holds)
  claim terminates
  claim if old scanner.enabled.has(id) { result == id }

  if not scanner.enabled.has(id) { return none }
  if wait_until_lit(edit scanner, id, by_holds) is some(activated) { return activated }
  if press_when_heard(edit scanner, :select, by_holds).activated is some(activated) {
    return activated
  }

  follow(edit scanner, id, by_holds).activated
}

// Waits or steps until the control is lit or the scan ends, and returns anything that was
// activated.
fn wait_until_lit(edit scanner: Scanner, id: Text, by_holds: Bool) -> Text? {
  proved require scanner.enabled.has(id)
  proved require is_ready(scanner, by_holds)
  claim terminates
  claim result is none and (scanner.highlight().has(id) or not scanner.is_scanning())
  claim scanner.enabled.has(id) and is_ready(scanner, by_holds)

  // A wrong group never costs the scan: from inside one, or just out of it, every control comes up.
  claim if old scanner.cursor is some(from)
      and (from.outer is not none or from.at == from.first)
      and Item.group(from.whole()).copies(id) > 0 {
    scanner.highlight().has(id)
  }

  spec passes = scanner.settings.passes
  spec was_coming = is_coming(scanner.cursor, id)
  while scanner.is_scanning() and not scanner.highlight().has(id) {
    invariant is_ready(scanner, by_holds)
    invariant if was_coming { is_coming(scanner.cursor, id) }
    decreases (
      depth(scanner.cursor),
      if scanner.cursor is some(here) { turns_left(here, passes) } else { 0 },
    )

    here = copy scanner.cursor else return none
    if wait_or_step(edit scanner, by_holds).activated is some(activated) { return activated }
  }

  none
}

// Whether the control is sure to be lit before this scan ends.
spec fn is_coming(position: Cursor?, id: Str) -> Bool {
  here = position else return false
  if here.outer is not none { return Item.group(here.whole()).copies(id) > 0 }
  any i in 0..here.group.items.size {
    here.group.items[i].copies(id) > 0
      and if here.at < here.first {
        here.at <= i < here.first
      } else {
        i >= here.at or i < here.first
      }
  }
}

spec fn depth(position: Cursor?) -> Int {
  here = position else return 0
  here.depth()
}

type Choice { activated: Text?, turns: Int }

// Follows a control from the first turn in a group that holds it, and counts the turns.
fn follow(edit scanner: Scanner, id: Text, by_holds: Bool) -> Choice {
  proved require scanner.enabled.has(id)
  proved require scanner.cursor is some(here)
    and here.at == 0
    and here.first == 0
    and Item.group(here.group).copies(id) > 0
  proved require is_ready(scanner, by_holds)
  claim terminates
  claim result.activated == id
  claim identical(scanner.plan, old scanner.plan)
    and identical(scanner.enabled, old scanner.enabled)
  claim result.turns == steps_left(old scanner.cursor, id)

  spec steps = steps_left(scanner.cursor, id)
  var turns = 0
  loop {
    invariant scanner.enabled.has(id) and is_ready(scanner, by_holds)
    invariant scanner.cursor is some(here)
      and here.first == 0
      and usage.place_of(here.group.items, id) is some(place)
      and here.at <= place
    invariant turns + steps_left(scanner.cursor, id) == steps
    decreases steps_left(scanner.cursor, id)

    spec before = scanner.cursor
    turns += 1
    if scanner.highlight().has(id) {
      if press_when_heard(edit scanner, :select, by_holds).activated is some(activated) {
        return Choice { activated, turns }
      }

      // A press that activates nothing goes into the group.
      prove before is some(was) and identical(scanner.cursor, was.enter())
    } else {
      if wait_or_step(edit scanner, by_holds).activated is some(activated) {
        return Choice { activated, turns }
      }

      // The control is further on in this group, so the highlight doesn't wrap around.
      prove before is some(was)
        and scanner.cursor is some(here)
        and identical(here.group, was.group)
        and here.at == was.at + 1
    }
  }
}

spec fn steps_left(position: Cursor?, id: Str) -> Int {
  here = position else return 0
  usage.steps_to(Item.group(here.group), id) - here.at
}
