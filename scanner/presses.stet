// What a Scanner does with a press or a hold. Its Timeline says whom each is for.
part of switchscan

// Whether a press or a hold that begins at this time counts.
fn Scanner.is_listening(self, time: MonotonicTime) -> Bool {
  @hold is none and not @timeline.ignores(time)
}

// The item that a press at this time is for. There's none between scans, or if the press is so old
// that its item has been forgotten.
fn Scanner.aimed_at(self, time: MonotonicTime) -> Cursor? {
  match @timeline.target(time) {
    :lit_item => @cursor
    :item_just_left(turn) => turn.cursor
    :too_soon | :too_old => none
  }
}

// Whether a press at this time is for an item that the person couldn't see. The timer asks this
// as it leaves an item, and a hold as it goes down, since the controls may change afterward.
inline fn Scanner.was_dark(self, time: MonotonicTime) -> Bool {
  match @timeline.target(time) {
    :lit_item => @cursor is some(cursor) and not @offers(cursor.item())
    :item_just_left(turn) => turn.was_dark
    :too_soon | :too_old => false
  }
}

// Whether the item that a press at this time is for was seen, and is still enabled.
inline fn Scanner.can_select(self, time: MonotonicTime) -> Bool {
  if @was_dark(time) { return false }

  // For the lit item, being seen and being enabled are the same.
  @timeline.target(time) is not :item_just_left(turn) or @offers(turn.cursor.item())
}

// Carries out a press at `now`, on the item that it was for at the time `aimed`.
fn Scanner.act(edit self, switch: Switch, aimed: MonotonicTime, now: MonotonicTime) -> Outcome {
  proved require @hold is none

  cursor = @aimed_at(aimed) else {
    if @is_scanning() or switch is :back { return @outcome() }
    if @plan is not none { @begin_quiet_time(now) }
    @move_to(@plan.map(whole => Cursor(whole)), now)
    return @outcome()
  }

  if switch is :select and not @can_select(aimed) { return @outcome() }

  activated = if switch is :select and cursor.item() is :control(control) {
    some(control.id)
  } else {
    none
  }

  destination = match switch {
    :select => cursor.enter()
    :next => @step_from(cursor)
    :back => cursor.leave()
  }

  @move_to(destination, now)
  @begin_quiet_time(now)
  Outcome { ..@outcome(), activated }
}

fn Scanner.begin_quiet_time(edit self, now: MonotonicTime) {
  proved require @hold is none

  @timeline.begin_quiet_time(now, @settings.quiet_time)
}

// Whether a tick has backed out for a hold whose switch is still down.
fn Scanner.has_backed_out(self) -> Bool { @hold is some(hold) and hold.stage is :backed_out }

// A hold that has backed out is kept, since its up still has to begin the quiet time.
fn Scanner.cancel_hold(edit self) {
  if not @has_backed_out() { @hold = none }
}
