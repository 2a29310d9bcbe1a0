// Screens, settings and people for the tests to draw.
import switchscan { Control, Layout, Order, Outcome, Rect, Scanner, Settings, Switch, Timing }

type Place = Int where 0 <= it <= 6
type Few = Int where 1 <= it <= 3
type Shape = Int where 1 <= it <= 4
type Brief = Int where 0 <= it <= 15

// A time in milliseconds.
pub type Pause = Int where 0 <= it <= 40

pub data Key { x: Place, y: Place, width: Few, height: Few, uses: u8, is_enabled: Bool }

pub fn Key.control(self, id: Str) -> Control {
  Key { x, y, width, height, uses, is_enabled } = self
  Control { id, bounds: Rect { x, y, width, height }, uses: Size(uses), is_enabled }
}

// Any valid timing, down to no grace, no first pause, or a grace that's nearly all of the dwell.
pub data Pace { grace: Brief, spare: Brief, first_pause: Brief }

pub fn Pace.timing(self) -> Timing {
  Timing {
    dwell: (@grace + @spare + 1) * 1ms,
    first_pause: @first_pause * 1ms,
    grace: @grace * 1ms,
  }
}

// How a person works their switches. With none, those settings are left at their defaults.
pub data Grip { least_hold: Brief, quiet_time: Pause, back_margin: Pause? }

pub data Setup {
  keys: List<Key>,
  layout: Shape,
  order: Order,
  passes: Few,
  pace: Pace?,
  grip: Grip? = none,
}

pub fn Setup.controls(self) -> List<Control> {
  List.filled_by(@keys.size, i => @keys[i].control("{i}"))
}

pub fn Setup.settings(self) -> Settings {
  plain = Settings {
    layout: [Layout.linear, Layout.rows, Layout.groups(2), Layout.groups(3)][@layout - 1],
    order: @order,
    passes: @passes,
    timing: @pace.map(pace => pace.timing()),
  }

  grip = @grip else return plain
  Settings {
    ..plain,
    least_hold: grip.least_hold * 1ms,
    quiet_time: grip.quiet_time * 1ms,
    back_hold: grip.back_margin.map(margin => (grip.least_hold + margin + 1) * 1ms),
  }
}

pub fn Setup.person(self) -> Person { Person(@controls(), @settings()) }

// The number in a control's id. There are few, so that changes often meet the same control.
type Slot = Int where 0 <= it <= 5

// `put` adds a control, or replaces the one that has its id.
pub type Change = put(Slot, Key) | remove(Slot) | toggle(Slot) | use(Slot, u8) | disable_lit

// Something that happens, apart from a switch's down or up.
pub type Event =
  | tick
  | wait  // A tick at the deadline.
  | press(Switch)
  | queued(Switch, Pause)  // A press that was made this long ago.
  | change(Change)
  | retime(Pace?, Pause?)  // A new timing, and the age of its stamp.

// An event between a down and an up of one switch. Any of the three may be missing, so about half
// of all steps are a whole hold, and the rest leave a switch down, let one go, or do neither.
pub data Step {
  switch: Switch,
  // The pause before the down, and the age of its stamp if it waited in a queue.
  down: Pause?,
  down_age: Pause?,
  // The pause before the event.
  pause: Pause,
  event: Event?,
  up: Pause?,
  up_age: Pause?,
}

// Makes a whole hold last just the pause before its up, so that brushes and short holds come often.
pub fn Step.with_exact_length(self) -> Step {
  if @down is none or @up is none { return self }
  Step { ..self, down_age: none, pause: 0, up_age: none }
}

pub data Person {
  scanner: Scanner,
  controls: List<Control>,
  settings: Settings,
  now: MonotonicTime,
  // By this time, the quiet time of their last press is over.
  ready: MonotonicTime = MonotonicTime.distant_past(),
  // And by this time, so is any grace period that began under an earlier timing.
  caught_up: MonotonicTime = MonotonicTime.distant_past(),
  // How long past the least hold they keep a switch down, or none if they make single presses.
  extra_hold: Pause? = none,
}

pub fn Person.new(controls: [Control], settings: Settings) -> Person {
  Person { scanner: Scanner(controls, settings), controls, settings, now: Clock.monotonic() }
}

pub fn Person.enabled(self) -> List<Control> { @controls.filter(control => control.is_enabled) }

pub fn Person.can_use(self, id: Str) -> Bool { @enabled().any(control => control.id == id) }

pub fn Person.grace(self) -> Duration { @settings.timing?.grace else 0s }

// Lets a pause go by, and then the event happen.
pub fn Person.after(edit self, pause: Pause, event: Event) -> Outcome {
  @now = max(@now, if event is :wait { @scanner.deadline() else @now } else { @now + pause * 1ms })
  if event is :press(_) | :queued(_, _) { @ready = @now + @settings.quiet_time }
  match event {
    :tick | :wait => @scanner.tick(@now)
    :press(switch) => @scanner.press(@now, switch)
    :queued(switch, age) => @scanner.press(@now - age * 1ms, switch)
    :change(change) => {
      @apply(change)
      @scanner.update(@controls)
    }
    :retime(pace, age) => {
      @caught_up = max(@caught_up, @now + @grace())
      @settings.timing = pace.map(chosen => chosen.timing())
      @scanner.set_timing(@stamp(age), @settings.timing)
    }
  }
}

// When a report that's passed now was made.
pub fn Person.stamp(self, age: Pause?) -> MonotonicTime { @now - (age else 0) * 1ms }

pub fn Person.down(edit self, pause: Pause, switch: Switch, age: Pause? = none) -> Outcome {
  @now += pause * 1ms
  @ready = @now + @settings.quiet_time
  @scanner.down(@stamp(age), switch)
}

pub fn Person.up(edit self, pause: Pause, switch: Switch, age: Pause? = none) -> Outcome {
  @now += pause * 1ms
  @ready = @now + @settings.quiet_time
  @scanner.up(@stamp(age), switch)
}

fn Person.apply(edit self, change: Change) {
  match change {
    :put(slot, key) => {
      @controls.retain(control => control.id != "{slot}")
      @controls.push(key.control("{slot}"))
    }
    :remove(slot) => @controls.retain(control => control.id != "{slot}")
    :toggle(slot) => for edit control in @controls {
      if control.id == "{slot}" { control.is_enabled = not control.is_enabled }
    }
    :use(slot, times) => for edit control in @controls {
      if control.id == "{slot}" { control.uses += times }
    }
    :disable_lit => {
      lit = @scanner.highlight()
      for edit control in @controls {
        if lit.has(control.id) { control.is_enabled = false }
      }
    }
  }
}

// After a pause, holds a switch for `extra` past the least hold, or with none makes a single press.
pub fn Person.press_or_hold(edit self, pause: Pause, switch: Switch, extra: Pause?) -> Outcome {
  longer = extra else return @after(pause, :press(switch))
  expect @down(pause, switch).activated is none
  @lift_after(@settings.least_hold + longer * 1ms, switch)
}

// Keeps a switch down for this long, with the program's timer running, and then lets it go.
pub fn Person.lift_after(edit self, length: Duration, switch: Switch) -> Outcome {
  @now += length
  while @scanner.deadline() is some(due) and due <= @now {
    expect @scanner.tick(due).activated is none
  }

  @up(0, switch)
}

// Takes these steps, lets go of every switch, and waits until a new hold is sure to be for what's
// lit.
pub fn Person.settle_after(edit self, steps: [Step]) {
  for step in steps.map(drawn => drawn.with_exact_length()) {
    if step.down is some(pause) { _ = @down(pause, step.switch, step.down_age) }
    if step.event is some(event) { _ = @after(step.pause, event) }
    if step.up is some(pause) { _ = @up(pause, step.switch, step.up_age) }
  }

  for switch in Switch.all { _ = @up(0, switch) }
  @wait_until_clear()
  @extra_hold = 0
}

// The caller starts a scan, and the person waits until a press is sure to be for what's lit.
pub fn Person.watch_start(edit self) {
  _ = @scanner.start(@now)
  @wait_until_clear()
}

// Waits for any grace period and quiet time to be over.
fn Person.wait_until_clear(edit self) { @now = max(@now + @grace(), max(@ready, @caught_up)) }

// Waits for the highlight to move, or steps it if there's no timer.
pub fn Person.wait_or_step(edit self) {
  outcome = if @scanner.deadline() is some(deadline) {
    @now = max(@now, deadline)
    @scanner.tick(@now)
  } else {
    @now = max(@now, max(@ready, @caught_up))
    @press_or_hold(0, :next, @extra_hold)
  }

  expect outcome.activated is none
}

// Chooses a control in a new scan, and returns how many turns of the highlight that took.
pub fn Person.choose(edit self, id: Str, is_late: Bool = false) -> Int {
  @now = max(@now + 40ms, @ready)
  expect @press_or_hold(0, :select, @extra_hold).activated is none
  @follow(id, is_late)
}

// Chooses a control in the scan that's under way. Someone who's late presses at the last moment of
// the grace period, if there is one, and someone who isn't presses at the first moment after it,
// or after any quiet time.
pub fn Person.follow(edit self, id: Str, is_late: Bool) -> Int {
  var steps = 0
  loop {
    expect @scanner.is_scanning()
    steps += 1
    if not @scanner.highlight().has(id) {
      @wait_or_step()
      continue
    }

    if is_late and @grace() > 0s {
      @wait_or_step()
      @now += @grace() - 1us
    } else {
      @wait_until_clear()
    }

    if @press_or_hold(0, :select, @extra_hold).activated is some(activated) {
      expect activated == id
      return steps
    }
  }
}
