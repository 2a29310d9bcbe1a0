// Lets someone operate any set of controls with one or two switches.
//
// A Scanner has no clock and draws nothing. Tell it when a switch goes down or comes up, or else of
// each press, and call `tick` at each deadline. Every call returns what to highlight, what to
// activate and when to call again.

pub module

part scanner/moves, scanner/presses, scanner/terms
part proofs/calls, proofs/holds, proofs/late_presses, proofs/leaving, proofs/person
part proofs/reaching, proofs/restarts, proofs/speed, proofs/steps

import ./scan/controls
import ./scan/cursor { Cursor, Passes }
import ./scan/layout
import ./scan/plan { plan_for }
import ./scan/settings
import ./scan/switches { Hold }
import ./scan/timeline { PastTurn, Span, Timeline }
import ./scan/tree { Item }
import ./scan/usage

pub type Control = controls.Control
pub type Rect = controls.Rect
pub type DuplicateId = controls.DuplicateId
pub type Layout = layout.Layout
pub type Settings = settings.Settings
pub type Order = settings.Order
pub type Timing = settings.Timing
pub type BadSetting = settings.BadSetting
pub type Switch = switches.Switch

// The ids of the controls to light up.
pub type Highlight = nothing | control(Text) | group(List<Text>)

pub fn Highlight.has(self, id: Str) -> Bool {
  match self {
    :nothing => false
    :control(lit) => lit == id
    :group(lit) => lit.has(id)
  }
}

pub data Outcome {
  highlight: Highlight,
  // The control that this call chose. Each choice is reported once.
  activated: Text?,
  // When to call `tick`. If there's none, nothing changes until a switch does.
  deadline: MonotonicTime?,
}

pub type Scanner {
  settings: Settings,
  // What the next scan goes through, if any control is enabled.
  plan: Item?,
  // A scan keeps the groups that it began with, so it may hold controls that are no longer here.
  enabled: Set<Text>,
  // Where the highlight is. Between scans there's no cursor.
  cursor: Cursor? = none,
  timeline: Timeline = Timeline(),
  // The switches that are down, and the one hold among them that isn't ignored.
  held: Set<Switch> = Set(),
  hold: Hold? = none,
}
  // The person's settings are valid, and they last.
  claim @settings.problem() is none
  claim every pub method except [set_timing] { identical(@settings, old @settings) }

  // The next scan has every enabled control, in the person's order, and only `update` changes it.
  claim every id in @enabled { @plan is some(whole) and whole.copies(id) > 0 }
  claim if @settings.order is :by_usage and @plan is some(whole) { usage.is_most_used_first(whole) }
  claim every pub method except [update] {
    identical(@plan, old @plan) and identical(@enabled, old @enabled)
  }

  // A scan keeps its order until it ends, or the program starts another. A late press keeps it too.
  claim every pub method except [start] {
    if old @cursor is some(before) and @cursor is some(after) {
      after.scan_outline() == before.scan_outline()
    }
  }

  claim if @cursor is some(here) and @timeline.left is some(turn) {
    turn.cursor.scan_outline() == here.scan_outline()
  }

  // No turn is backdated to a time when something else was lit.
  claim every pub method { @timeline.since >= old @timeline.since }

  // Only a change of speed begins a turn again, and never from before it began.
  claim every pub method except [set_timing] {
    if @timeline.retimed is some(change) {
      old @timeline.retimed is some(earlier)
        and (change.at == earlier.at or change.at == @timeline.since)
    }
  }

  // A grace period is no longer than the one in the settings, unless they changed during it.
  claim @timeline.grace_end() <= @timeline.since + (@settings.timing?.grace else 0s)
    or (@timeline.retimed is some(change) and @timeline.grace_end() <= change.grace.until)

  // Only a press sets a quiet time, and only if the person chose one. It's never cut short.
  claim every pub method except [press, up] { @timeline.quiet_end == old @timeline.quiet_end }
  claim if @settings.quiet_time == 0s { @timeline.quiet_end == MonotonicTime.distant_past() }
  claim every pub method { @timeline.quiet_end >= old @timeline.quiet_end }

  // Only the caller's reports say which switches are down, and only a down begins a hold.
  claim every pub method except [down, up] { identical(@held, old @held) }
  claim every pub method except [down] {
    if old @hold is none { @hold is none }
  }

  // A hold that counts began clear of quiet time. One that's ignored stays so until its up.
  claim if @hold is some(hold) { @held.has(hold.switch) and hold.down >= @timeline.quiet_end }
  claim every pub method {
    if @hold is some(hold) and (old @held).has(hold.switch) { (old @hold)?.switch == hold.switch }
  }

// Makes a scanner that rests until a press, or a call of `start`.
pub fn Scanner.new(all: [Control], take chosen: Settings = Settings {}) -> Scanner
    fails BadSetting | DuplicateId {
  claim succeeds == ((old chosen).problem() is none and controls.has_distinct_ids(all))
  claim if succeeds {
    not result.is_scanning() and result.timeline.left is none and result.timeline.retimed is none
  }

  claim if succeeds {
    result.is_released() and result.timeline.quiet_end == MonotonicTime.distant_past()
  }

  claim if succeeds {
    every id: Text { result.enabled.has(id) == controls.is_enabled_in(all, id) }
  }

  claim if succeeds {
    identical(result.settings, old chosen) and identical(result.plan, plan_for(all, old chosen))
  }

  if chosen.problem() is some(problem) { fail problem }
  controls.check_ids(all)
  Scanner { plan: plan_for(all, chosen), enabled: controls.enabled_ids(all), settings: chosen }
}

// Replaces the controls, or their counts. A scan that's under way keeps its order and its timing,
// but stops lighting and activating controls that are gone or disabled. For a new screen, call
// `start` next.
pub fn Scanner.update(edit self, all: [Control]) -> Outcome fails DuplicateId {
  claim succeeds == controls.has_distinct_ids(all)
  claim if fails { identical(self, old self) }
  claim if succeeds {
    result.highlight == @highlight() and result.deadline == @deadline()
  }

  claim if succeeds { result.activated is none }
  claim if succeeds { identical(@plan, plan_for(all, @settings)) }
  claim identical(self, Scanner { ..old self, plan: @plan, enabled: @enabled })
  claim if succeeds {
    every id: Text { @enabled.has(id) == controls.is_enabled_in(all, id) }
  }

  controls.check_ids(all)
  (@plan, @enabled) = (plan_for(all, @settings), controls.enabled_ids(all))
  @outcome()
}

// Changes the speed, or with none turns the timer off. The item that's lit stays lit, and gets a
// full turn at the new speed, counted from `now` or the end of any grace period. That period, or a
// hold that's under way, goes on as it was. The timing that's already in force changes nothing.
pub fn Scanner.set_timing(edit self, now: MonotonicTime, timing: Timing?) -> Outcome
    fails BadSetting {
  // It's refused just when a new scanner would be, and for the same reason.
  spec wanted = Settings { ..old @settings, timing }
  claim if wanted.problem() is some(problem) {
    fails BadSetting(reason) and reason == problem
  } else {
    succeeds
  }

  claim if fails or timing == old @settings.timing { identical(self, old self) }

  claim if succeeds {
    result.highlight == (old self).highlight() and result.activated is none
  }

  claim if succeeds {
    result.deadline == @deadline() and identical(@settings, wanted)
  }

  // The group, the pass, any grace period, quiet time or hold, and the next scan are as they were.
  claim identical(self, Scanner { ..old self, settings: @settings, timeline: @timeline })
  claim @timeline.is_same_but_for_speed(old @timeline)
  claim if succeeds and timing != old @settings.timing {
    @timeline.retimed is some(change)
      and change.at == max(now, (old @timeline.retimed)?.at else @timeline.since)
      and change.grace.until == @timeline.grace_end()
  }

  if timing == @settings.timing { return @outcome() }

  chosen = Settings { ..@settings, timing }
  if chosen.problem() is some(problem) { fail problem }
  @settings = chosen
  @timeline.change_speed(now)
  @outcome()
}

// Begins a new scan, in place of any that's under way, and a grace period in which presses are
// ignored. If the screen is the same, any earlier grace period goes on, so a late press is still
// for the item just left. Any hold is ignored from then on, unless it has backed out.
pub fn Scanner.start(edit self, now: MonotonicTime) -> Outcome {
  claim result.highlight == @highlight() and result.deadline == @deadline()
  claim result.activated is none
  claim identical(@cursor, @plan.map(whole => Cursor(whole)))
  claim identical(@hold, if (old self).has_backed_out() { old @hold } else { none })
  claim @timeline.since == max(now, old @timeline.since)
  claim @timeline.retimed?.at
    == if old @timeline.retimed is some(change) and @timeline.since < change.grace.until {
      some(@timeline.since)
    } else {
      none
    }

  claim identical(
    @timeline.left,
    if (old self).would_repeat_last_scan() { old @timeline.left } else { none },
  )

  // Presses count as soon as its own grace period is over, and any that it kept.
  spec own_end = max(now, old @timeline.since) + ((old @settings.timing)?.grace else 0s)
  claim @timeline.grace_end()
    == if (old self).would_repeat_last_scan() {
      max(own_end, (old @timeline).grace_end())
    } else {
      own_end
    }

  // Comparing screens visits every control, so it's skipped if there's no grace period to keep.
  keeps_grace = @timeline.has_grace_to_keep(now) and @would_repeat_last_scan()
  @cancel_hold()

  // This isn't `move_to`, since a move would end the grace periods that a restart has to keep.
  @cursor = @plan.map(whole => Cursor(whole))
  @timeline.restart(now, @settings.timing?.grace else 0s, keeps_grace)
  @outcome()
}

// Ends the scan, and activates nothing. Any hold is ignored from then on, unless it has backed out.
pub fn Scanner.stop(edit self) -> Outcome {
  claim result == Outcome { highlight: :nothing, activated: none, deadline: none }
  claim not @is_scanning() and @timeline.left is none and @timeline.start_grace is none
  claim identical(@hold, if (old self).has_backed_out() { old @hold } else { none })

  @cancel_hold()
  @move_to(none, @timeline.since)
  @outcome()
}

// Moves the highlight on if its deadline has come. However late the call is, it moves just one
// step, and the next item gets its full time, since nobody can choose what they haven't seen.
// During a hold, the only deadline is the back hold's, and there it backs out.
pub fn Scanner.tick(edit self, now: MonotonicTime) -> Outcome {
  claim result.highlight == @highlight() and result.deadline == @deadline()
  claim result.activated is none

  spec is_due = (old self).deadline() is some(due) and now >= due
  claim if not is_due { identical(self, old self) }
  claim if is_due and old @hold is none {
    old @cursor is some(from)
      and identical(@cursor, @step_from(from))
      and @timeline.since == now
      and @timeline.retimed is none
      and @settings.timing is some(pace)
      and @timeline.grace_end() == now + pace.grace
  }

  // At the back hold it leaves the group that the hold was aimed in, and waits for the up.
  claim if is_due and old @hold is some(hold) {
    result.deadline is none
      and if (old self).aimed_at(hold.down) is some(from) {
        identical(@cursor, from.leave())
      } else {
        identical(self, Scanner { ..old self, hold: @hold })
      }
  }

  deadline = @deadline() else return @outcome()
  if now < deadline { return @outcome() }

  if @hold is some(hold) {
    aim = @aimed_at(hold.down)
    @hold = Hold { ..hold, stage: if aim is none { :spent } else { :backed_out } }
    if aim is some(cursor) { @move_to(cursor.leave(), now) }
  } else if @cursor is some(cursor) and @settings.timing is some(timing) {
    span = Span { from: @timeline.grace_end(), until: now + timing.grace }
    left = PastTurn { cursor, span, was_dark: @was_dark(now) }
    @move_to(@step_from(cursor), now, left)
  }

  @outcome()
}

// Handles a press that was made at `now`, for a caller who can't see a switch come up. Between
// scans, any switch but `back` starts one. It's ignored during a hold, quiet time or the grace
// period of a `start`.
pub fn Scanner.press(edit self, now: MonotonicTime, switch: Switch = :select) -> Outcome {
  claim result.highlight == @highlight() and result.deadline == @deadline()

  spec is_heard = old @hold is none
    and now >= old @timeline.quiet_end
    and (old @timeline).target(now) is not :too_soon
  claim if not is_heard { identical(self, old self) and result.activated is none }

  // Once any grace period is over, selecting activates just the control that's lit.
  claim if is_heard and switch is :select and now >= (old @timeline).grace_end() {
    result.activated == if (old self).highlight() is :control(id) { some(id) } else { none }
  }

  claim if result.activated is some(id) { switch is :select and old @enabled.has(id) }

  // An activation ends the scan and its grace period, so another press can't repeat it.
  claim if result.activated is not none { not @is_scanning() and @timeline.left is none }

  // Without a move by the timer, a press from before this turn activates nothing.
  claim if old @timeline.left is none and now < old @timeline.since { result.activated is none }

  // A press that takes effect begins a full turn, and ends the grace period that it may have used.
  claim (@timeline.since == max(now, old @timeline.since)
      and @timeline.retimed is none
      and @timeline.left is none)
    or (identical(self, old self) and result.activated is none)

  // A press that moves the highlight or activates begins the quiet time, and none sets another.
  claim @timeline.quiet_end == now + @settings.quiet_time
    or (@timeline.quiet_end == old @timeline.quiet_end
      and (@settings.quiet_time == 0s
        or (identical(@cursor, old @cursor) and result.activated is none)))

  // However long the person takes, each switch does its job, and a step is the timer's own move.
  claim if is_heard and old @cursor is some(from) and now >= (old @timeline).grace_end() {
    match switch {
      :select if not @offers(from.item()) => identical(self, old self)
      :select => identical(@cursor, from.enter())
      :next => identical(@cursor, @step_from(from))
      :back => identical(@cursor, from.leave())
    }
  }

  // Between scans, and once any grace period is over, a press begins the plan.
  claim if is_heard
      and old @cursor is none
      and now >= (old @timeline).grace_end()
      and switch is not :back {
    identical(@cursor, @plan.map(whole => Cursor(whole))) and result.activated is none
  }

  if not @is_listening(now) { return @outcome() }
  @act(switch, aimed: now, now: now)
}

// Reports that a switch went down at `now`. That begins a hold, which is aimed at the item that a
// press would be for, and stops the timer. A hold that begins when a press would be ignored is
// ignored whole. Key repeat changes nothing.
pub fn Scanner.down(edit self, now: MonotonicTime, switch: Switch = :select) -> Outcome {
  claim result.highlight == @highlight() and result.deadline == @deadline()
  claim result.activated is none and @held.has(switch)
  claim identical(self, Scanner { ..old self, held: @held, hold: @hold })
  claim every other: Switch {
    other == switch or @held.has(other) == (old @held).has(other)
  }

  claim if (old @held).has(switch)
      or old @hold is not none
      or now < @timeline.quiet_end
      or @timeline.target(now) is :too_soon {
    identical(@hold, old @hold)
  } else {
    @hold is some(hold) and hold.switch == switch and hold.down == now and hold.stage is :aiming
  }

  is_repeat = @held.has(switch)
  @held.add(switch)
  if not is_repeat and @is_listening(now) {
    @hold = Hold { switch, down: now, was_dark: @was_dark(now) }
  }

  @outcome()
}

// Reports that a switch came up at `now`. If its hold lasted the least hold, that's a press of it.
// If it's select and lasted the back hold, it's a press of `back`, unless a tick has made that.
pub fn Scanner.up(edit self, now: MonotonicTime, switch: Switch = :select) -> Outcome {
  claim result.highlight == @highlight() and result.deadline == @deadline()
  claim every other: Switch {
    @held.has(other) == (other != switch and (old @held).has(other))
  }

  claim if result.activated is some(id) {
    switch is :select and @enabled.has(id) and not @is_scanning() and @timeline.left is none
  }

  // The up of an ignored hold changes nothing, and nor does one with no down.
  claim if (old @hold)?.switch == switch {
    @hold is none
  } else {
    identical(self, Scanner { ..old self, held: @held }) and result.activated is none
  }

  // After backing out, the up begins the quiet time and the turn of whatever is lit by then.
  claim if old @hold is some(hold) and hold.switch == switch and hold.stage is :backed_out {
    result.activated is none
      and identical(@cursor, old @cursor)
      and @timeline.since == max(max(now, hold.down), old @timeline.since)
      and (@settings.quiet_time == 0s
        or @timeline.quiet_end == max(now, hold.down) + @settings.quiet_time)
      and (@timeline.retimed is none) == (old @timeline.retimed is none)
  }

  ending = if @hold?.switch == switch { @hold.take() } else { none }
  _ = @held.swap_remove(switch)
  hold = ending else return @outcome()

  ended = max(now, hold.down)
  match hold.stage {
    :aiming => if hold.meaning(ended, @settings) is some(pressed) {
      return @act(pressed, aimed: hold.down, now: ended)
    }
    :backed_out => {
      @timeline.resume(ended)
      @begin_quiet_time(ended)
    }
    :spent => {}
  }

  @outcome()
}

pub fn Scanner.is_scanning(self) -> Bool { @cursor is not none }

pub fn Scanner.highlight(self) -> Highlight {
  claim every id: Text {
    result.has(id)
      == (@enabled.has(id) and @cursor is some(cursor) and cursor.item().copies(id) > 0)
  }

  cursor = @cursor else return :nothing
  item = cursor.item()
  if not @offers(item) { return :nothing }
  match item {
    :control(control) => :control(control.id)
    :group(_) => :group(item.ids().filter(id => @enabled.has(id)))
  }
}

pub fn Scanner.deadline(self) -> MonotonicTime? {
  claim if @hold is none {
    (result is not none) == (@is_scanning() and @settings.timing is not none)
  }

  // During a hold, the only deadline is when select reaches the back hold.
  claim if @hold is some(hold) {
    if hold.switch is :select and hold.stage is :aiming and @settings.back_hold is some(long) {
      result == hold.down + long
    } else {
      result is none
    }
  }

  // Every item gets its full time, and a first item gets the pause too. So does a group that was
  // just left. None of that is quiet time.
  claim if @hold is none
      and result is some(due)
      and @cursor is some(here)
      and @settings.timing is some(pace) {
    if here.at == 0 or (here.at == here.first and here.passes_done == 0) {
      due == @full_turn_from() + pace.dwell + pace.first_pause
    } else {
      due == @full_turn_from() + pace.dwell
    }
  }

  // Some of that time is clear of the last item's grace period, and of any quiet time.
  claim if @hold is none and result is some(due) and due < MonotonicTime.distant_future() {
    @timeline.grace_end() < due and @timeline.quiet_end < due
  }

  if @hold is some(hold) { return hold.deadline(@settings) }
  cursor = try @cursor
  timing = try @settings.timing
  pause = if cursor.is_at_first_item() { timing.first_pause } else { 0s }
  @timeline.counted_from() + timing.dwell + pause
}

// How many turns of the highlight a choice takes on average, for comparing layouts. It's none until
// an enabled control has been used.
pub fn Scanner.expected_steps(self) -> F64? { usage.expected_steps(try @plan) }

fn Scanner.outcome(self) -> Outcome {
  Outcome { highlight: @highlight(), activated: none, deadline: @deadline() }
}
