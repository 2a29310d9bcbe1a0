// Compares a Scanner with a slow model of README.md and NOTES.md. The model shares only the
// grouping with the real code, and hides the counts from that, since they mustn't affect it.
import sim
import switchscan { Control, Highlight, Outcome, Settings, Switch, Timing }
import ../scan/layout
import ../scan/tree { Item }
import ./drawn { Event, Pause, Person, Setup, Step }

type Node { ids: List<Text>, uses: Int, inside: List<Node> = [] }

fn node_for(item: Item, controls: [Control], settings: Settings) -> Node {
  match item {
    :control(lone) => Node {
      ids: [lone.id],
      uses: controls.sum(control => if control.id == lone.id { control.uses } else { 0 }),
    }
    :group(group) => {
      var inside = group.items.map(inner => node_for(inner, controls, settings))
      if settings.order is :by_usage { inside.sort_with((a, b) => a.uses > b.uses) }
      Node { ids: inside.flat_map(node => node.ids), uses: inside.sum(node => node.uses), inside }
    }
  }
}

fn Node.outline(self) -> Text {
  if @inside.is_empty() { @ids[0] } else { "({@inside.map(node => node.outline()).join(" ")})" }
}

// A group that the scan is in. `turns` lists the place of the lit item, and of each one to come.
type Level { nodes: List<Node>, turns: List<Int>, is_fresh: Bool = true }

fn Level.new(nodes: [Node], first: Int, passes: Int) -> Level {
  Level { nodes, turns: List.filled_by(passes * nodes.size, i => (first + i) % nodes.size) }
}

// The groups that the scan is in, from the outermost. Between scans there are none.
type Position { levels: List<Level> = [] }

fn Position.node(self) -> Node? { @levels.last().map(level => level.nodes[level.turns[0]]) }

fn Position.leave(edit self, passes: Int) {
  _ = @levels.pop()
  if @levels.pop() is some(around) { @levels.push(Level(around.nodes, around.turns[0], passes)) }
}

fn Position.step(edit self, passes: Int) {
  edit level = @levels[@levels.size - 1]
  _ = level.turns.remove(0)
  level.is_fresh = false
  if level.turns.is_empty() { @leave(passes) }
}

// The item that a press is for, and what the person saw there.
type Aim { position: Position, seen: Highlight }

// What the timer moved on from, and the times between which presses are for it.
type Earlier { aim: Aim, from: MonotonicTime, until: MonotonicTime }

type Hold {
  switch: Switch,
  down: MonotonicTime,
  aim: Aim,
  is_ignored: Bool,
  // Once a tick has pressed `back` for it, whether that took effect.
  went_back: Bool? = none,
}

type Model {
  settings: Settings,
  enabled: List<Control>,
  position: Position = Position {},
  moved: MonotonicTime = MonotonicTime.distant_past(),
  // The groups and the order of the latest scan, written out.
  screen: Text = "",
  earlier: Earlier? = none,
  // The grace periods of the caller's latest starts, unless they were cut short.
  starts: List<(MonotonicTime, MonotonicTime)> = [],
  // For each change of speed in this turn, its stamp and when presses began to count.
  changes: List<MonotonicTime> = [],
  // The end of each grace period that was under way at a change, unless it was cut short.
  changed_graces: List<MonotonicTime> = [],
  // The stamp of every press that took effect.
  presses: List<MonotonicTime> = [],
  // One for each switch that's down.
  holds: List<Hold> = [],
}

fn Model.lit_in(self, node: Node) -> List<Text> {
  node.ids.filter(id => @enabled.any(control => control.id == id))
}

fn Model.after(self, from: Position) -> Position {
  var position = copy from
  is_dark = from.levels[from.levels.size - 1].nodes.all(node => @lit_in(node).is_empty())
  if is_dark { position.leave(@settings.passes) } else { position.step(@settings.passes) }
  position
}

fn Model.highlight(self) -> Highlight {
  node = @position.node() else return :nothing
  lit = @lit_in(node)
  if lit.is_empty() { return :nothing }
  if node.inside.is_empty() { :control(lit[0]) } else { :group(lit) }
}

fn Model.is_held(self) -> Bool { @holds.any(hold => not hold.is_ignored) }

fn Model.deadline(self) -> MonotonicTime? {
  if @is_held() {
    hold = try @holds.first_where(other => other.switch is :select and not other.is_ignored)
    return if hold.went_back is none {
      @settings.back_hold.map(long => hold.down + long)
    } else {
      none
    }
  }

  (level, timing) = (try @position.levels.last(), try @settings.timing)
  is_first = level.is_fresh or level.turns[0] == 0
  length = if is_first { timing.dwell + timing.first_pause } else { timing.dwell }
  from = (@quiet_ends() + @changes).filter(time => time > @moved).max() else @moved
  from + length
}

fn Model.quiet_ends(self) -> List<MonotonicTime> {
  if @settings.quiet_time == 0s { [] } else { @presses.map(made => made + @settings.quiet_time) }
}

fn Model.is_quiet(self, time: MonotonicTime) -> Bool { @quiet_ends().any(end => time < end) }

fn Model.ignores(self, made: MonotonicTime) -> Bool {
  is_in_a_start = @starts.any(((from, until)) => from <= made < until)
  @is_quiet(made) or @is_held() or (is_in_a_start and @aim(made).position.levels.is_empty())
}

fn Model.outcome(self, activated: Text? = none) -> Outcome {
  Outcome { highlight: @highlight(), activated, deadline: @deadline() }
}

// The time from which presses are for the lit item.
fn Model.opens(self) -> MonotonicTime {
  var ends = @starts.map(((_, until)) => until)
  if @earlier is some(earlier) { ends.push(earlier.until) }
  ends.filter(end => end > @moved).max() else @moved
}

fn Model.go(edit self, position: Position, now: MonotonicTime) {
  (@position, @moved, @earlier) = (position, max(@moved, now), none)
  (@starts, @changes, @changed_graces) = ([], [], [])
}

fn Model.set_timing(edit self, made: MonotonicTime, timing: Timing?) {
  if timing == @settings.timing { return }
  @changes.extend([made, @opens()])
  @changed_graces.push(@opens())
  @settings.timing = timing
}

fn Model.start(edit self, now: MonotonicTime) {
  before = copy self
  @ignore_holds()
  @begin_scan(now)
  if @screen == before.screen {
    (@earlier, @starts, @changed_graces) = (before.earlier, before.starts, before.changed_graces)
  }

  if @starts.all(((_, until)) => until <= @moved) { @starts.clear() }
  if @settings.timing is some(timing) { @starts.push((@moved, @moved + timing.grace)) }
  if before.changed_graces.any(end => @moved < end) { @changes.push(@opens()) }
}

fn Model.begin_scan(edit self, now: MonotonicTime) {
  var position = Position {}
  @screen = ""
  if not @enabled.is_empty() {
    unused = @enabled.map(control => Control { ..control, uses: 0 })
    whole = node_for(layout.arrange(unused, @settings.layout), @enabled, @settings)
    nodes = if whole.inside.is_empty() { [whole] } else { whole.inside }
    position.levels.push(Level(nodes, 0, @settings.passes))
    @screen = whole.outline()
  }

  @go(position, now)
}

fn Model.tick(edit self, now: MonotonicTime) {
  due = @deadline() else return
  if now < due { return }
  if @holds.find_where(hold => not hold.is_ignored) is some(place) {
    var position = copy @holds[place].aim.position
    @holds[place].went_back = not position.levels.is_empty()
    if position.levels.is_empty() { return }
    position.leave(@settings.passes)
    @go(position, now)
  } else {
    aim = Aim { position: @position, seen: @highlight() }
    earlier = Earlier { aim, from: @opens(), until: now + (@settings.timing?.grace else 0s) }
    @go(@after(@position), now)
    @earlier = earlier
  }
}

fn Model.aim(self, made: MonotonicTime) -> Aim {
  if made >= @opens() { return Aim { position: @position, seen: @highlight() } }
  if @earlier is some(earlier) and earlier.from <= made < earlier.until { return earlier.aim }
  Aim { position: Position {}, seen: :nothing }
}

// These return the control that's activated.
fn Model.press(edit self, made: MonotonicTime, switch: Switch) -> Text? {
  if @ignores(made) { none } else { @take_effect(@aim(made), made, switch) }
}

fn Model.up(edit self, made: MonotonicTime, switch: Switch) -> Text? {
  hold = @holds.remove(try @holds.find_where(other => other.switch == switch))
  length = max(made - hold.down, 0s)
  if hold.is_ignored { return none }
  if hold.went_back is some(took_effect) {
    if took_effect {
      @moved = max(@moved, hold.down + length)
      if not @changes.is_empty() { @changes = [@opens()] }
      @presses.push(hold.down + length)
    }

    return none
  }

  if length < @settings.least_hold { return none }
  is_long = @settings.back_hold is some(long) and length >= long
  @take_effect(
    hold.aim,
    hold.down + length,
    if switch is :select and is_long { :back } else { switch },
  )
}

fn Model.take_effect(edit self, aim: Aim, made: MonotonicTime, switch: Switch) -> Text? {
  var position = copy aim.position
  node = position.node() else {
    if @position.levels.is_empty() and switch is not :back {
      @begin_scan(made)
      if not @enabled.is_empty() { @presses.push(made) }
    }

    return none
  }

  match switch {
    :next => position = @after(position)
    :back => position.leave(@settings.passes)
    :select if aim.seen is :nothing or @lit_in(node).is_empty() => return none
    :select if node.inside.is_empty() => {
      @go(Position {}, made)
      @presses.push(made)
      return node.ids[0]
    }
    :select => position.levels.push(Level(node.inside, 0, @settings.passes))
  }

  @go(position, made)
  @presses.push(made)
  none
}

fn Model.down(edit self, made: MonotonicTime, switch: Switch) {
  if @holds.any(hold => hold.switch == switch) { return }
  @holds.push(Hold { switch, down: made, aim: @aim(made), is_ignored: @ignores(made) })
}

fn Model.ignore_holds(edit self) {
  for edit hold in @holds {
    if hold.went_back != true { hold.is_ignored = true }
  }
}

// What the caller does of its own accord.
type Interruption = start | start_with_old_stamp | stop | repeat_timing | give_bad_timing

// Makes each call on both a scanner and the model, and expects the same outcome.
type Comparison {
  person: Person,
  model: Model,
  // One of these comes before this percentage of the calls.
  interruptions: List<Interruption>,
  percent: Int,
}

fn Comparison.new(setup: Setup, interruptions: [Interruption], percent: Int) -> Comparison {
  person = setup.person()
  model = Model { settings: person.settings, enabled: person.enabled() }
  Comparison { person, model, interruptions, percent }
}

fn Comparison.expect_same(self, outcome: Outcome, activated: Text? = none) {
  expect outcome == @model.outcome(activated)
  expect @person.scanner.is_scanning() == not @model.position.levels.is_empty()
}

fn Comparison.maybe_interrupt(edit self, age: Pause) {
  if Sim.below(100) < 100 - @percent { return }
  interruption = sim.one_of(@interruptions)

  // A failure prints the test's parameters, and this isn't among them.
  Log.line("{interruption}, before a pause of {age} ms")
  match interruption {
    :start | :start_with_old_stamp => {
      made = @person.stamp(if interruption is :start { none } else { age })
      @model.start(made)
      @expect_same(@person.scanner.start(made))
    }
    :stop => {
      @model.ignore_holds()
      @model.go(Position {}, @model.moved)
      @expect_same(@person.scanner.stop())
    }
    :repeat_timing => @expect_same(@person.scanner.set_timing(@person.now, @model.settings.timing))
    :give_bad_timing => {
      expect @person.scanner.set_timing(@person.now, Timing { dwell: 5ms, grace: 5ms }) fails :grace
    }
  }
}

fn Comparison.after(edit self, pause: Pause, event: Event) {
  @maybe_interrupt(pause)
  outcome = @person.after(pause, event)
  var activated: Text? = none
  match event {
    :tick | :wait => @model.tick(@person.now)
    :press(switch) => activated = @model.press(@person.now, switch)
    :queued(switch, age) => activated = @model.press(@person.stamp(age), switch)
    :change(_) => @model.enabled = @person.enabled()
    :retime(_, age) => @model.set_timing(@person.stamp(age), @person.settings.timing)
  }

  @expect_same(outcome, activated)
}

fn Comparison.go_through(edit self, step: Step) {
  if step.down is some(pause) {
    @maybe_interrupt(pause)
    outcome = @person.down(pause, step.switch, step.down_age)
    @model.down(@person.stamp(step.down_age), step.switch)
    @expect_same(outcome)
  }

  if step.event is some(event) { @after(step.pause, event) }
  if step.up is some(pause) {
    @maybe_interrupt(pause)
    outcome = @person.up(pause, step.switch, step.up_age)
    activated = @model.up(@person.stamp(step.up_age), step.switch)
    @expect_same(outcome, activated)
  }
}

// The tests draw from this list seldom, so that scans last. A start is twice as likely as the rest.
const any_interruption: List<Interruption> = [Interruption.start] + Interruption.all

test "a scanner agrees with the model" (setup: Setup, events: List<(Pause, Event)>) {
  var both = Comparison(setup, any_interruption, percent: 18)
  for (pause, event) in events { both.after(pause, event) }
}

test "a scanner agrees with the model when switches are held" (setup: Setup, steps: List<Step>) {
  // Holds seldom reach the back hold, unless the event in them is a tick at the deadline.
  is_waiting = each(false, true)
  var both = Comparison(setup, any_interruption, percent: 10)
  for step in steps.map(drawn => drawn.with_exact_length()) {
    event = if is_waiting and step.down is not none { some(Event.wait) } else { step.event }
    both.go_through(Step { ..step, event })
  }
}

// The pauses are short, so that several calls fall in one grace period.
test "a scanner agrees with the model when the caller keeps restarting it" (
  setup: Setup,
  steps: List<Step>,
) {
  var both = Comparison(setup, [:start, :start_with_old_stamp], percent: 67)
  for step in steps {
    down = step.down.map(pause => Pause(pause % 6))
    up = step.up.map(pause => Pause(pause % 6))
    both.go_through(Step { ..step, down, pause: step.pause % 6, up })
  }
}
