// Reordering by usage never adds steps. Each function is only here for its claims.
part of switchscan

// Whether a scanner was made with these controls or given them later, it takes a person no more
// steps than one with the same settings that never reorders.
fn reordering_adds_no_steps(
  edit scanner: Scanner,
  all: [Control],
  is_new: Bool,
  now: MonotonicTime,
) -> Bool {
  claim if controls.has_distinct_ids(all) { succeeds and result }

  var fixed = Scanner(all, Settings { ..scanner.settings, order: :by_position })
  if is_new { scanner = Scanner(all, scanner.settings) } else { _ = scanner.update(all) }

  offered = all.filter(control => control.is_enabled)
  if offered.is_empty() { return true }
  repeat_every_use(edit scanner, offered, now) <= repeat_every_use(edit fixed, offered, now)
}

// Chooses each control in a new scan, and counts its turns once for each time that it's been used.
// Divided by the uses, that's the mean.
fn repeat_every_use(edit scanner: Scanner, offered: [Control], now: MonotonicTime) -> i128 {
  proved require controls.has_distinct_ids(offered)
  proved require every control in offered { scanner.enabled.has(control.id) }
  proved require scanner.plan is some(whole) and is_permutation(whole.controls(), offered)
  claim terminates
  claim old scanner.plan is some(whole) and result == usage.total_steps(outermost(whole))

  whole = copy scanner.plan else return 0
  let_go(edit scanner, now)
  var steps: i128 = 0
  for done, control in offered {
    invariant identical(scanner.plan, whole) and scanner.hold is none
    invariant steps == usage.weighted_steps(outermost(whole), offered[..done])

    // Choosing one control leaves all of them to be chosen.
    invariant every each in offered { scanner.enabled.has(each.id) }

    _ = scanner.start(now)
    steps += i128(control.uses) * follow(edit scanner, control.id, by_holds: false).turns
  }

  proof usage.steps_add_up(outermost(whole), offered)
  steps
}

// The group that a scan of this item begins in.
spec fn outermost(whole: Item) -> Item { Item.group(Cursor(whole).group) }
