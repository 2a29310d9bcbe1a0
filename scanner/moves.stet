// Where a Scanner moves its highlight, among the controls that are still enabled.
part of switchscan

// The timer passes the turn that it ended, as `left`.
fn Scanner.move_to(
  edit self,
  take cursor: Cursor?,
  now: MonotonicTime,
  take left: PastTurn? = none,
) {
  proved require if cursor is some(here) and left is some(turn) {
    turn.cursor.scan_outline() == here.scan_outline()
  }

  proved require if left is some(turn) {
    @settings.timing is some(pace) and turn.span.until == max(now, @timeline.since) + pace.grace
  }

  @cursor = cursor
  @timeline.begin_turn(now, left)
}

// Whether an item still has a control that's enabled.
fn Scanner.offers(self, item: Item) -> Bool {
  claim result == any id in @enabled { item.copies(id) > 0 }

  // This stops at the first one, since each move may ask it of the whole screen.
  match item {
    :control(control) => @enabled.has(control.id)
    :group(group) => group.items.any(inner => @offers(inner))
  }
}

// Where the timer or the next switch moves the highlight to.
fn Scanner.step_from(self, cursor: Cursor) -> Cursor? {
  claim if any id in @enabled { Item.group(cursor.group).copies(id) > 0 } {
    identical(result, cursor.next(@settings.passes))
  } else {
    identical(result, cursor.leave())
  }

  // The lit item usually settles it, however much of a large group is disabled.
  if @offers(cursor.item()) or @offers(:group(cursor.group)) {
    cursor.next(@settings.passes)
  } else {
    cursor.leave()
  }
}

// Whether a new scan would go through the same controls as the last, in the same groups and order.
fn Scanner.would_repeat_last_scan(self) -> Bool {
  claim result
    == if (@timeline.left?.cursor else @cursor) is some(last) {
      @plan is some(whole) and last.scan_outline() == Cursor(whole).scan_outline()
    } else {
      @plan is none
    }

  last = (@timeline.left?.cursor else @cursor) else return @plan is none
  @plan is some(whole) and last.whole().has_same_outline(Cursor(whole).whole())
}
