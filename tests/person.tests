// Tries the rules in NOTES.md from a person's side: all that these tests see is the highlight.
import switchscan { Control, Highlight, Outcome, Rect, Settings, Switch }
import ../scan/screens { grid }
import ./drawn { Event, Grip, Key, Pace, Pause, Person, Setup, Step }

test "whatever came before, passing ends the scan, and then any control can be chosen" (
  setup: Setup,
  events: List<(Pause, Event)>,
) {
  is_late = each(false, true)
  var person = setup.person()
  for (pause, event) in events { _ = person.after(pause, event) }
  while person.scanner.is_scanning() { person.wait_or_step() }
  for control in person.enabled() { _ = person.choose(control.id, is_late) }
}

test "from the middle of a scan, any control can be chosen in that scan or the next" (
  setup: Setup,
  events: List<(Pause, Event)>,
) {
  is_late = each(false, true)
  var earlier = setup.person()
  for (pause, event) in events { _ = earlier.after(pause, event) }
  for control in earlier.enabled() {
    var person = copy earlier
    while person.scanner.is_scanning() and not person.scanner.highlight().has(control.id) {
      person.wait_or_step()
    }

    _ = if person.scanner.is_scanning() {
      person.follow(control.id, is_late)
    } else {
      person.choose(control.id, is_late)
    }
  }
}

test "after wrong groups, any control can be chosen in the same scan" {
  keys = List.filled_by(12, i => Key {
    x: i % 4,
    y: i / 4,
    width: 1,
    height: 1,
    uses: u8(i % 5),
    is_enabled: true,
  })

  pace = Pace { grace: 5, spare: 14, first_pause: 10 }
  setup = Setup { keys, layout: each(2, 3, 4), order: :by_usage, passes: 1, pace }
  var person = setup.person()
  _ = person.after(0, :press(:select))

  // With one pass, the group that's skipped on the way in comes up again only by backing out.
  for _ in 0..each(1, 2) {
    person.wait_or_step()
    if person.scanner.highlight() is :group(_) { _ = person.after(5, :press(:select)) }
  }

  if each(false, true) { _ = person.after(5, :press(:back)) }
  _ = person.follow("{each(0..12)}", each(false, true))
}

test "the expected steps are those that a person takes" (setup: Setup) {
  var person = setup.person(), steps = 0, uses = 0
  for control in person.enabled() {
    steps += control.uses * person.choose(control.id)
    uses += control.uses
  }

  expect person.scanner.expected_steps()
    == if uses == 0 { none } else { some(F64(steps) / F64(uses)) }
}

// How many steps each enabled control takes.
fn Person.steps(edit self) -> List<Int> { @enabled().map(control => @choose(control.id)) }

test "new counts never add steps, and move no key of someone who chose a fixed order" (
  setup: Setup,
  counts: [u8; 8],
) {
  var person = setup.person()
  before = person.steps()
  for i, edit control in person.controls { control.uses = Size(counts[i % counts.size]) }
  _ = person.scanner.update(person.controls)
  after = person.steps()

  var saved = 0
  for i, control in person.enabled() { saved += control.uses * (before[i] - after[i]) }
  expect saved >= 0
  if setup.order is :by_position { expect after == before }
}

test "only a press activates, and only what the person saw" (
  setup: Setup,
  events: List<(Pause, Bool, Switch)>,
) {
  var person = setup.person(), just_left: (Highlight, MonotonicTime)? = none
  var quiet_end = MonotonicTime.distant_past()
  for (pause, is_press, switch) in events {
    (lit, deadline) = (person.scanner.highlight(), person.scanner.deadline())
    outcome = person.after(pause, if is_press { :press(switch) } else { :tick })
    meant = if just_left is some((earlier, moved)) and person.now - moved < person.grace() {
      earlier
    } else {
      lit
    }

    is_heard = person.now >= quiet_end
    is_select = is_heard and is_press and switch is :select
    expected = if is_select and meant is :control(id) { some(id) } else { none }
    expect outcome.activated == expected
    expect setup.controls()
      .all(control => control.is_enabled or not outcome.highlight.has(control.id))

    if is_press {
      just_left = none
      has_effect =
        meant is not :nothing or (switch is not :back and not person.enabled().is_empty())
      if is_heard and has_effect { quiet_end = person.now + person.settings.quiet_time }
    } else if deadline is some(due) and person.now >= due {
      just_left = (lit, person.now)
    }
  }
}

// What was on the screen for a while, and the grace that was in force when that ended.
type Sight { from: MonotonicTime, until: MonotonicTime, lit: Highlight, grace: Duration }

test "however late a press is handled, it activates only a control that was lit in that turn" (
  setup: Setup,
  events: List<(Pause, Event)>,
) {
  var person = setup.person(), sights = List<Sight>(), from = MonotonicTime.distant_past()
  for (pause, event) in events {
    lit = person.scanner.highlight()
    outcome = person.after(pause, event)
    sights.push(Sight { from, until: person.now, lit, grace: person.grace() })

    // A scanner has no clock, so a turn that a press begins dates from that press's stamp. But it
    // can't date from before the turn that it follows.
    made = if event is :queued(_, age) { person.now - age * 1ms } else { person.now }
    if event is not :change(_) and outcome.highlight != lit { from = max(from, made) }

    id = outcome.activated else continue
    expect event is :press(:select) | :queued(:select, _)
    expect person.can_use(id)
    expect sights.any(
      sight => sight.lit == :control(id) and sight.from <= made <= sight.until + sight.grace
    )
  }
}

test "whatever came before, any control can be chosen by holds" (setup: Setup, steps: List<Step>) {
  is_late = each(false, true)
  var person = setup.person()
  person.settle_after(steps)
  while person.scanner.is_scanning() { person.wait_or_step() }
  for control in person.enabled() { _ = person.choose(control.id, is_late) }
}

test "a long hold leaves the group that a short one entered, and goes no further" (
  setup: Setup,
  grip: Grip,
  steps: List<Step>,
  extra: Pause,
) {
  var person =
    Setup { ..setup, grip: Grip { ..grip, back_margin: grip.back_margin else 0 } }.person()
  back_hold = person.settings.back_hold else panic("it was just set")
  person.settle_after(steps)
  if not person.scanner.is_scanning() { person.watch_start() }
  group = person.scanner.highlight()
  if group is not :group(_) { return }

  _ = person.scanner.down(person.now)
  expect person.lift_after(person.settings.least_hold, :select).activated is none
  person.now = person.ready
  _ = person.scanner.down(person.now)
  outcome = person.lift_after(back_hold + back_hold * extra, :select)
  expect outcome.activated is none and outcome.highlight == group
}

test "a hold activates only the control that was lit at its down, and only once" (
  setup: Setup,
  steps: List<Step>,
  during: List<(Pause, Event)>,
) {
  var person = setup.person()
  person.settle_after(steps)
  if not person.scanner.is_scanning() { person.watch_start() }
  seen = person.scanner.down(person.now).highlight
  for (pause, event) in during { expect person.after(pause, event).activated is none }

  outcome = person.up(0, :select)
  if outcome.activated is some(id) { expect seen == :control(id) and person.can_use(id) }
  again = person.up(40, :select)
  expect again == Outcome { ..outcome, activated: none }
}

test "a tremor of brushes, or of holds that begin in quiet time, changes nothing" (
  setup: Setup,
  steps: List<Step>,
  tremor: List<(Switch, Pause)>,
) {
  var person = setup.person()
  person.settle_after(steps)
  person.watch_start()
  before = person.scanner.press(person.now, :next)
  quiet_end = person.now + person.settings.quiet_time
  if person.enabled().is_empty() { return }

  for (switch, length) in tremor {
    if person.now >= quiet_end and length * 1ms >= person.settings.least_hold { continue }
    expect person.down(0, switch).highlight == before.highlight
    expect person.up(length, switch) == before
  }
}

test "new counts and new controls make no difference to a scan" (
  setup: Setup,
  events: List<(Pause, Event, Key)>,
) {
  var steady = setup.person(), disturbed = setup.person()
  begin = Event.press(:select)
  expect steady.after(0, begin) == disturbed.after(0, begin)
  for i, (pause, event, key) in events {
    if not steady.scanner.is_scanning() { return }
    disturbed.controls.push(key.control("new {i}"))
    disturbed.controls[pause % disturbed.controls.size].uses += 1000
    _ = disturbed.scanner.update(disturbed.controls)
    expect steady.after(pause, event) == disturbed.after(pause, event)
  }
}

test "a change of speed keeps the person's place, and the rest of the scan" (
  setup: Setup,
  steps: List<Step>,
  pace: Pace?,
  age: Pause?,
) {
  var steady = setup.person()
  steady.settle_after(steps)
  var changed = copy steady
  outcome = changed.after(0, :retime(pace, age))
  expect outcome.activated is none and outcome.highlight == steady.scanner.highlight()
  while steady.scanner.is_scanning() {
    steady.wait_or_step()
    changed.wait_or_step()
    expect changed.scanner.highlight() == steady.scanner.highlight()
  }

  expect not changed.scanner.is_scanning()
}

test "whatever a slider does in a grace period, the last item or the lit one can be chosen" (
  pace: Pace,
  slider: List<Pace?>,
) {
  var person = Person(grid("abc"), Settings { timing: pace.timing() })
  _ = person.scanner.start(person.now)
  person.wait_or_step()
  grace_end = person.now + person.grace()
  for position in slider { _ = person.after(0, :retime(position, none)) }

  // The program's timer runs until the press.
  (pressed, expected) = each((grace_end - 1us, "a"), (grace_end, "b"))
  while person.scanner.deadline() is some(due) and due <= pressed { _ = person.scanner.tick(due) }
  expect person.scanner.highlight() == :control("b")
  expect person.scanner.press(pressed).activated == expected
}

test "after a change of speed in a grace period, the lit item can be chosen for a full turn" (
  pace: Pace,
  changed: Pace,
  later: List<(Pause, Pace, Bool)>,
) {
  if pace.grace == 0 or changed == pace { return }
  var person = Person(grid("abc"), Settings { timing: pace.timing(), passes: 1 })
  _ = person.scanner.start(person.now)
  for _ in 0..each(0..4) { person.wait_or_step() }

  began = person.now
  _ = person.after(0, :retime(changed, none))
  for (pause, position, is_restart) in later {
    person.now = max(person.now, began + pause % pace.grace * 1ms)
    _ = if is_restart {
      person.scanner.start(person.now)
    } else {
      person.after(0, :retime(position, none))
    }
  }

  if each(false, true) {
    _ = person.scanner.update(grid("xyz"))
    _ = person.scanner.start(person.now)
  }

  :control(id) = person.scanner.highlight() else return
  timing = person.settings.timing else panic("every pace has a timer")
  due = person.scanner.deadline() else panic("a control is lit")
  from = due - timing.dwell - if id is "a" | "x" { timing.first_pause } else { 0s }
  expect from >= person.now
  expect person.scanner.press(each(from, due - 1us)).activated == id
}

test "every key of a full keyboard can be chosen, on time or late" {
  keys = List.filled_by(49, i => Key {
    x: i % 7,
    y: i / 7,
    width: 1,
    height: 1,
    uses: u8(i * 5 % 13),
    is_enabled: i % 10 != 3,
  })

  pace = Pace { grace: 5, spare: 14, first_pause: 10 }
  setup = Setup { keys, layout: each(1, 2, 3, 4), order: :by_usage, passes: each(1, 2), pace }
  is_late = each(false, true)
  var person = setup.person()
  for control in person.enabled() { _ = person.choose(control.id, is_late) }
}

test "the last of 20,000 controls can be chosen, whether they're spread out or in a pile" {
  spacing = each(0, 1)
  controls = List.filled_by(20_000, i => Control {
    id: "{i}",
    bounds: Rect { x: i % 200 * spacing, y: i / 200 * spacing, width: 1, height: 1 },
  })

  var person = Person(controls, Settings { layout: :groups(2) })
  expect person.choose("19999") <= 32
}
