// Tries the rules in NOTES.md from a person's side: all that these tests see is the highlight.
import switchscan { Control, Highlight, Layout, Rect, Scanner, Settings, Switch, Timing }

type Place = Int where 0 <= it <= 6
type Few = Int where 1 <= it <= 3
type Pause = Int where 0 <= it <= 40
type Key { x: Place, y: Place, width: Few, height: Few, uses: u8, is_enabled: Bool }
type Setup { keys: List<Key>, layout: Few, passes: Few }
type Event = tick | press(Switch)

const timing = Timing { dwell: 20ms, first_pause: 10ms, grace: 5ms }

fn Setup.controls(self) -> List<Control> {
  List.filled_by(@keys.size, i => {
    Key { x, y, width, height, uses, is_enabled } = @keys[i]
    Control { id: "{i}", bounds: Rect { x, y, width, height }, uses: Size(uses), is_enabled }
  })
}

fn Setup.enabled(self) -> List<Control> { @controls().filter(control => control.is_enabled) }

fn Setup.person(self, pace: Timing? = timing) -> Person {
  layout = [Layout.linear, Layout.rows, Layout.groups(2)][@layout - 1]
  scanner = Scanner(@controls(), Settings { layout, passes: @passes, timing: pace })
  Person { scanner, now: Clock.monotonic() }
}

type Person { scanner: Scanner, now: MonotonicTime }

fn Person.act(edit self, pause: Pause, event: Event) -> switchscan.Outcome {
  @now += pause * 1ms
  match event {
    :tick => @scanner.tick(@now)
    :press(switch) => @scanner.press(@now, switch)
  }
}

// Waits for the highlight to move, or steps it if there's no timer.
fn Person.pass(edit self) {
  outcome = if @scanner.deadline() is some(deadline) {
    @now = max(@now, deadline)
    @scanner.tick(@now)
  } else {
    @scanner.press(@now, :next)
  }

  expect outcome.activated is none
}

// Chooses a control in a new scan, and returns how many turns of the highlight that took. Someone
// who's late presses only after the highlight has moved on.
fn Person.choose(edit self, id: Str, is_late: Bool) -> Int {
  expect @act(40, :press(:select)).activated is none
  var steps = 0
  loop {
    expect @scanner.is_scanning()
    steps += 1
    if not @scanner.highlight().has(id) {
      @pass()
      continue
    }

    if is_late { @pass() }
    if @act(if is_late { 4 } else { 5 }, :press(:select)).activated is some(activated) {
      expect activated == id
      return steps
    }
  }
}

test "whatever came before, passing ends the scan, and then any control can be chosen" (
  setup: Setup,
  events: List<(Pause, Event)>,
) {
  (pace, is_late) = each<(Timing?, Bool)>((timing, false), (timing, true), (none, false))
  var person = setup.person(pace)
  for (pause, event) in events { _ = person.act(pause, event) }
  while person.scanner.is_scanning() { person.pass() }
  for control in setup.enabled() { _ = person.choose(control.id, is_late) }
}

test "the expected steps are those that a person takes" (setup: Setup) {
  var person = setup.person(), steps = 0, uses = 0
  for control in setup.enabled() {
    steps += control.uses * person.choose(control.id, false)
    uses += control.uses
  }

  expect person.scanner.expected_steps()
    == if uses == 0 { none } else { some(F64(steps) / F64(uses)) }
}

test "only a press activates, and only what the person saw" (
  setup: Setup,
  events: List<(Pause, Event)>,
) {
  var person = setup.person(), just_left: (Highlight, MonotonicTime)? = none
  for (pause, event) in events {
    (lit, deadline) = (person.scanner.highlight(), person.scanner.deadline())
    outcome = person.act(pause, event)
    meant = if just_left is some((earlier, moved)) and person.now - moved < timing.grace {
      earlier
    } else {
      lit
    }

    expected = if event is :press(:select) and meant is :control(id) { some(id) } else { none }
    expect outcome.activated == expected
    expect setup.controls()
      .all(control => control.is_enabled or not outcome.highlight.has(control.id))

    match event {
      :press(_) => just_left = none
      :tick => if deadline is some(due) and person.now >= due { just_left = (lit, person.now) }
    }
  }
}

test "counts that keep changing make no difference to a scan" (
  setup: Setup,
  events: List<(Pause, Event)>,
) {
  var steady = setup.person(), disturbed = setup.person(), controls = setup.controls()
  expect steady.act(0, :press(:select)) == disturbed.act(0, :press(:select))
  for (pause, event) in events {
    if not steady.scanner.is_scanning() { return }
    controls[pause % controls.size].uses += 1000
    _ = disturbed.scanner.update(controls)
    expect steady.act(pause, event) == disturbed.act(pause, event)
  }
}

test "every key of a full keyboard can be chosen, on time or late" {
  keys = List.filled_by(49, i => Key {
    x: i % 7,
    y: i / 7,
    width: 1,
    height: 1,
    uses: u8(i * 5 % 13),
    is_enabled: i % 10 != 3,
  })

  setup = Setup { keys, layout: each(1, 2, 3), passes: each(1, 2) }
  is_late = each(false, true)
  var person = setup.person()
  for control in setup.enabled() { _ = person.choose(control.id, is_late) }
}

test "the last of 20,000 controls can be chosen, whether they're spread out or in a pile" {
  spacing = each(0, 1)
  controls = List.filled_by(20_000, i => Control {
    id: "{i}",
    bounds: Rect { x: i % 200 * spacing, y: i / 200 * spacing, width: 1, height: 1 },
  })

  scanner = Scanner(controls, Settings { layout: :groups(2), timing })
  var person = Person { scanner, now: Clock.monotonic() }
  expect person.choose("19999", false) <= 32
}
