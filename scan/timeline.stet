// Whom a press is for, and when a turn is counted from. Only this module changes the times that
// decide those.
import ./cursor { Cursor }

// A stretch of time, which includes its start but not its end.
pub data Span { from: MonotonicTime, until: MonotonicTime }

pub fn Span.has(self, time: MonotonicTime) -> Bool { @from <= time < @until }

// A turn that the timer has ended. It may be in a group, or a scan, that has ended too.
pub data PastTurn {
  cursor: Cursor,
  // When presses are for it, which is up to the end of its grace period.
  span: Span,
  // Whether it had no control to light when its turn ended.
  was_dark: Bool,
}

pub data SpeedChange {
  // When it was made, or when the lit item's turn began if that's later.
  at: MonotonicTime,
  // The grace period that the turn had then. A scan that's started in it is owed a full turn too.
  grace: Span,
}

pub type Timeline {
  // When the lit item's turn began. That's at the last move or start, or if a hold has backed out
  // since, at its up.
  pub readonly since: MonotonicTime = MonotonicTime.distant_past(),
  // The item that the timer just moved on from.
  pub readonly left: PastTurn? = none,
  // The grace period that the caller's `start` began, in which nobody has taken in what it lit.
  pub readonly start_grace: Span? = none,
  // The latest change of speed, if the lit item is owed a full turn for one.
  pub readonly retimed: SpeedChange? = none,
  // When the latest quiet time ends.
  pub readonly quiet_end: MonotonicTime = MonotonicTime.distant_past(),
}
  claim if @start_grace is some(span) { span.from <= @since }
  claim if @retimed is some(change) { change.grace.from <= @since <= change.at }

pub fn Timeline.new() -> Timeline { Timeline {} }

// Whom a press is for, going by its stamp.
pub type Target =
  | lit_item  // Between scans, this is no item.
  | item_just_left(read PastTurn)
  | too_soon  // It's in the grace of a start, so it's ignored.
  | too_old   // Its item has been forgotten, so it can only begin a scan.

pub fn Timeline.target(self, time: MonotonicTime) -> Target {
  if time >= @grace_end() { return :lit_item }
  if @left is some(turn) and turn.span.has(time) { return :item_just_left(turn) }
  if @start_grace is some(span) and span.has(time) { :too_soon } else { :too_old }
}

// Whether a press or a hold that begins at this time is ignored whole.
pub fn Timeline.ignores(self, time: MonotonicTime) -> Bool {
  time < @quiet_end or @target(time) is :too_soon
}

// When presses begin to count for the lit item.
pub fn Timeline.grace_end(self) -> MonotonicTime {
  max(@since, max(@left?.span.until else @since, @start_grace?.until else @since))
}

// When the lit item's dwell is counted from. A grace period is shorter than the dwell that it began
// under, so it only puts this off after a change of speed.
pub fn Timeline.counted_from(self) -> MonotonicTime {
  from = if @retimed is some(change) { max(change.at, @grace_end()) } else { @since }
  max(from, @quiet_end)
}

// The highlight has moved, which ends every grace period. The timer's move begins one, for `left`.
pub fn Timeline.begin_turn(edit self, now: MonotonicTime, take left: PastTurn?) {
  // A press may have waited in a queue while the timer moved. Its turn mustn't date from before
  // that, or the presses behind it would choose an item that nobody had seen.
  @since = max(now, @since)
  (@left, @start_grace, @retimed) = (left, none, none)
}

// Whether a start at this time would find an item just left, or a grace period still running.
pub fn Timeline.has_grace_to_keep(self, now: MonotonicTime) -> Bool {
  @left is not none or max(now, @since) < @grace_end()
}

// The caller has started a scan, which has a grace period of this length. Unlike a move, that may
// keep the earlier grace periods too.
pub fn Timeline.restart(edit self, now: MonotonicTime, grace: Duration, keeps_grace: Bool) {
  began = max(now, @since)
  @since = began
  if not keeps_grace { (@left, @start_grace) = (none, none) }

  // An earlier start's grace period may be the longer one, if the speed has changed since.
  @start_grace = if @start_grace is some(earlier) and earlier.has(began) {
    Span { from: earlier.from, until: max(earlier.until, began + grace) }
  } else {
    Span { from: began, until: began + grace }
  }

  @retimed = if @retimed is some(change) and change.grace.has(began) {
    until = if keeps_grace { change.grace.until } else { began }
    SpeedChange { at: began, grace: Span { ..change.grace, until } }
  } else {
    none
  }
}

// A hold that backed out has ended, so the lit item's turn begins. That isn't a move, so the grace
// period of a start that came during the hold goes on, and so does the full turn for a change.
pub fn Timeline.resume(edit self, now: MonotonicTime) {
  @since = max(now, @since)
  if edit @retimed is some(change) { change.at = @since }
}

pub fn Timeline.change_speed(edit self, now: MonotonicTime) {
  grace = Span { from: @since, until: @grace_end() }
  @retimed = SpeedChange { at: max(now, @retimed?.at else @since), grace }
}

pub fn Timeline.begin_quiet_time(edit self, now: MonotonicTime, length: Duration) {
  // Whatever is stamped before the end is ignored, since it may be from an earlier quiet time. So
  // a quiet time of zero mustn't set one, or it would drop presses that waited in a queue.
  if length > 0s { @quiet_end = now + length }
}

// Whether the turn's start, its grace periods and the quiet time are those of `other`.
pub spec fn Timeline.is_same_but_for_speed(self, other: Timeline) -> Bool {
  identical(self, Timeline { ..other, retimed: @retimed })
}
