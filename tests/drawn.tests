// Screens, settings and people for the tests to draw.
import switchscan { Control, Layout, Order, Outcome, Rect, Scanner, Settings, Switch, Timing }

type Place = Int where 0 <= it <= 6
type Few = Int where 1 <= it <= 3
type Shape = Int where 1 <= it <= 4
type Brief = Int where 0 <= it <= 15

// A time in milliseconds.
pub type Pause = Int where 0 <= it <= 40

pub data Key { x: Place, y: Place, width: Few, height: Few, uses: u8, is_enabled: Bool }

pub fn Key.control(self, id: Str) -> Control {
  Key { x, y, width, height, uses, is_enabled } = self
  Control { id, bounds: Rect { x, y, width, height }, uses: Size(uses), is_enabled }
}

// Any valid timing, down to no grace, no first pause, or a grace that's nearly all of the dwell.
pub data Pace { grace: Brief, spare: Brief, first_pause: Brief }

pub fn Pace.timing(self) -> Timing {
  Timing {
    dwell: (@grace + @spare + 1) * 1ms,
    first_pause: @first_pause * 1ms,
    grace: @grace * 1ms,
  }
}

// How a person works their switches. With none, those settings are left at their defaults.
pub data Grip { least_hold: Brief, quiet_time: Pause, back_margin: Pause? }

pub data Setup {
  keys: List<Key>,
  layout: Shape,
  order: Order,
  passes: Few,
  pace: Pace?,
  grip: Grip? = none,
}

pub fn Setup.controls(self) -> List<Control> {
  List.filled_by(@keys.size, i => @keys[i].control("{i}"))
}

pub fn Setup.settings(self) -> Settings {
  plain = Settings {
    layout: [Layout.linear, Layout.rows, Layout.groups(2), Layout.groups(3)][@layout - 1],
    order: @order,
    passes: @passes,
    timing: @pace.map(pace => pace.timing()),
  }

  grip = @grip else return plain
  Settings {
    ..plain,
    least_hold: grip.least_hold * 1ms,
    quiet_time: grip.quiet_time * 1ms,
    back_hold: grip.back_margin.map(margin => (grip.least_hold + margin + 1) * 1ms),
  }
}

pub fn Setup.person(self) -> Person { Person(@controls(), @settings()) }

pub type Input = tick | press(Switch)

// The number in a control's id. There are few, so that changes often meet the same control.
type Slot = Int where 0 <= it <= 5

// `put` adds a control, or replaces the one that has its id.
pub type Change = put(Slot, Key) | remove(Slot) | toggle(Slot) | use(Slot, u8) | disable_lit

pub type Event =
  | input(Input)
  | wait                   // A tick at the deadline.
  | queued(Switch, Pause)  // A press that was made this long ago.
  | change(Change)
  | retime(Pace?, Pause?)  // A new timing, and the age of its stamp.

// Anything that can happen, with holds among it. A report that waited in a queue has an age.
pub type Action = event(Event) | down(Switch, Pause?) | up(Switch, Pause?)

// A hold is drawn whole too, since a down and its up would seldom be drawn close together.
pub type Step = one(Pause, Action) | hold(Pause, Switch, during: Event?, length: Pause)

pub fn Step.actions(self) -> List<(Pause, Action)> {
  match self {
    :one(pause, action) => [(pause, action)]
    :hold(pause, switch, during, length) => {
      var actions: List<(Pause, Action)> = [(pause, :down(switch, none))]
      if during is some(event) { actions.push((0, :event(event))) }
      actions.push((length, :up(switch, none)))
      actions
    }
  }
}

pub data Person {
  scanner: Scanner,
  controls: List<Control>,
  settings: Settings,
  now: MonotonicTime,
  // By this time, the quiet time of their last press is over.
  ready: MonotonicTime = MonotonicTime.distant_past(),
  // And by this time, so is any grace period that began under an earlier timing.
  caught_up: MonotonicTime = MonotonicTime.distant_past(),
  // Whether the presses that they mean are reported as a down and an up.
  is_holding: Bool = false,
}

pub fn Person.new(controls: [Control], settings: Settings) -> Person {
  Person { scanner: Scanner(controls, settings), controls, settings, now: Clock.monotonic() }
}

pub fn Person.enabled(self) -> List<Control> { @controls.filter(control => control.is_enabled) }

pub fn Person.can_use(self, id: Str) -> Bool { @enabled().any(control => control.id == id) }

pub fn Person.grace(self) -> Duration { @settings.timing?.grace else 0s }

pub fn Person.act(edit self, pause: Pause, event: Event) -> Outcome {
  @now = max(@now, if event is :wait { @scanner.deadline() else @now } else { @now + pause * 1ms })
  if event is :input(:press(_)) | :queued(_, _) { @ready = @now + @settings.quiet_time }
  match event {
    :input(:tick) | :wait => @scanner.tick(@now)
    :input(:press(switch)) => @scanner.press(@now, switch)
    :queued(switch, age) => @scanner.press(@now - age * 1ms, switch)
    :change(change) => {
      @apply(change)
      @scanner.update(@controls)
    }
    :retime(pace, age) => {
      @caught_up = max(@caught_up, @now + @grace())
      @settings.timing = pace.map(chosen => chosen.timing())
      @scanner.set_timing(@stamp(age), @settings.timing)
    }
  }
}

// When a report that's passed now was made.
pub fn Person.stamp(self, age: Pause?) -> MonotonicTime { @now - (age else 0) * 1ms }

pub fn Person.perform(edit self, pause: Pause, action: Action) -> Outcome {
  if action is not :event(_) {
    @now += pause * 1ms
    @ready = @now + @settings.quiet_time
  }

  match action {
    :event(event) => @act(pause, event)
    :down(switch, age) => @scanner.down(@stamp(age), switch)
    :up(switch, age) => @scanner.up(@stamp(age), switch)
  }
}

fn Person.apply(edit self, change: Change) {
  match change {
    :put(slot, key) => {
      @controls.retain(control => control.id != "{slot}")
      @controls.push(key.control("{slot}"))
    }
    :remove(slot) => @controls.retain(control => control.id != "{slot}")
    :toggle(slot) => for edit control in @controls {
      if control.id == "{slot}" { control.is_enabled = not control.is_enabled }
    }
    :use(slot, times) => for edit control in @controls {
      if control.id == "{slot}" { control.uses += times }
    }
    :disable_lit => {
      lit = @scanner.highlight()
      for edit control in @controls {
        if lit.has(control.id) { control.is_enabled = false }
      }
    }
  }
}

// Presses a switch on purpose.
fn Person.work(edit self, switch: Switch) -> Outcome {
  if not @is_holding { return @act(0, :input(:press(switch))) }
  expect @scanner.down(@now, switch).activated is none
  @lift_after(@settings.least_hold, switch)
}

// After a pause, holds a switch for `extra` past the least hold, or with none makes a single press.
pub fn Person.strike(edit self, pause: Pause, switch: Switch, extra: Pause?) -> Outcome {
  longer = extra else return @act(pause, :input(:press(switch)))
  expect @perform(pause, :down(switch, none)).activated is none
  @lift_after(@settings.least_hold + longer * 1ms, switch)
}

// Keeps a switch down for this long, with the program's timer running, and then lets it go.
pub fn Person.lift_after(edit self, length: Duration, switch: Switch) -> Outcome {
  @now += length
  while @scanner.deadline() is some(due) and due <= @now {
    expect @scanner.tick(due).activated is none
  }

  @perform(0, :up(switch, none))
}

// Takes these steps, lets go of every switch, and waits until a new hold is sure to be for what's
// lit.
pub fn Person.settle_after(edit self, steps: [Step]) {
  for step in steps {
    for (pause, action) in step.actions() { _ = @perform(pause, action) }
  }

  for switch in Switch.all { _ = @perform(0, :up(switch, none)) }
  @wait_until_clear()
  @is_holding = true
}

// The caller starts a scan, and the person waits until a press is sure to be for what's lit.
pub fn Person.watch_start(edit self) {
  _ = @scanner.start(@now)
  @wait_until_clear()
}

// Waits for any grace period and quiet time to be over.
fn Person.wait_until_clear(edit self) { @now = max(@now + @grace(), max(@ready, @caught_up)) }

// Waits for the highlight to move, or steps it if there's no timer.
pub fn Person.pass(edit self) {
  outcome = if @scanner.deadline() is some(deadline) {
    @now = max(@now, deadline)
    @scanner.tick(@now)
  } else {
    @now = max(@now, max(@ready, @caught_up))
    @work(:next)
  }

  expect outcome.activated is none
}

// Chooses a control in a new scan, and returns how many turns of the highlight that took.
pub fn Person.choose(edit self, id: Str, is_late: Bool = false) -> Int {
  @now = max(@now + 40ms, @ready)
  expect @work(:select).activated is none
  @follow(id, is_late)
}

// Chooses a control in the scan that's under way. Someone who's late presses at the last moment of
// the grace period, if there is one, and someone who isn't presses at the first moment after it,
// or after any quiet time.
pub fn Person.follow(edit self, id: Str, is_late: Bool) -> Int {
  var steps = 0
  loop {
    expect @scanner.is_scanning()
    steps += 1
    if not @scanner.highlight().has(id) {
      @pass()
      continue
    }

    if is_late and @grace() > 0s {
      @pass()
      @now += @grace() - 1us
    } else {
      @wait_until_clear()
    }

    if @work(:select).activated is some(activated) {
      expect activated == id
      return steps
    }
  }
}
