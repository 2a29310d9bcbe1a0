# Notes

## Open questions about the spec
- **Should a restart cancel a hold that went down in the grace period just before it?** Say the scan
  runs out at 7000, select goes down at 7010, and the caller restarts at 7020. Rule 5 would give it
  the item just left, but the owner also says that any hold which hasn't backed out is cancelled. We
  cancel it, so it does nothing. A caller who restarts straight after the tick never meets this.

## Rules that must always hold
1. I can reach every enabled control.
2. I can leave any group without activating anything.
3. Reordering by usage never makes me take more steps on average.
4. The order never changes while I'm in a scan.
5. If I press within the grace period, I get the item that the highlight just left, even if the
   caller has restarted the same screen.
6. Nothing is activated unless it's enabled, and I selected it in a turn in which it was lit.
7. One hold does one thing at most, and only to the item I was aiming at when the switch went down.
8. A brush, or anything I begin in the quiet time, never activates a control, enters or leaves a
   group, or starts a scan.
9. Rules 1 and 2 hold whatever my least hold, quiet time and back hold are.
10. Changing the speed never moves the highlight, or activates anything.
11. A change of speed that's refused leaves everything as it was.
12. Nothing that I begin within the grace of a caller's start is taken for the item that it lit.
13. A change of speed always leaves me a full turn in which to choose the lit item.

## Other rules
- A control starts a new row if its top is below the middle of any control in the current row.
  Columns are found in the same way. Rows run left to right, so mirror x for right to left.
- Reordering never moves a control to another group. Usage changes only the order of the groups, and
  the order inside each.
- A step is a turn of the highlight, up to and including the one in which the control is chosen. The
  expected number is the mean over the enabled controls, weighted by usage.
- A group of one is never offered. Its item takes its place, which saves a press.
- Items that are used equally often stay in order of position. The order of the caller's list
  matters only for controls that have the same top left corner.
- After backing out, the group that was left is lit again, and the passes around it begin afresh.
- The first pause goes to a group's first item on every pass, and once to a group that was just
  left.
- A late tick moves the highlight one step, and the next item gets its full time. Until that tick, a
  press is for the item that's still lit.
- A move by the timer begins a grace period, and so does every `start` by the caller, even one that
  finds nothing to scan. A move by a switch doesn't, and nor does a scan that a press starts.
- A press or hold of any switch that begins in the grace of a `start` is ignored whole, unless it's
  for the item just left. That grace doesn't put off the deadline.
- The grace period includes the moment of the move, but not its own end. It applies to every switch,
  and carries over backing out and the end of a scan. A press that takes effect ends it.
- A grace period outlasts a `start` of the same screen, to its own end. That's one with the same
  enabled ids in the same groups and order, whatever their places and counts. A late press then does
  just what it would have with no restart, so a late `next` or `back` can end the new scan. `stop`,
  or a `start` of any other screen, ends the grace period.
- A press that's stamped before the last move is for the item just left, if the timer made that move
  and the press was made in that item's time. Restarts of the same screen since then don't change
  that. Any other press from before a move or a `start` is ignored during a scan.
- Between scans, `select` and `next` start one, and `back` does nothing.
- A turn that a press or `start` begins dates from its stamp, so presses that piled up in a stall
  count as if each had been handled at once. But a turn never begins before the last move.
- A press that's passed after a later `update` or `stop` counts as if it followed it.
- A scanner doesn't recover from a time that's far in the future. The highlight stands still and
  presses in a scan are ignored until the clock catches up, even after `stop` and `start`. If that
  time began a quiet time, presses between scans are ignored too.
- A control that's disabled or removed during a scan isn't lit and can't be activated. It keeps its
  turn while its group has an enabled control. A new control waits for the next scan.
- Once the group that the highlight is in has no enabled control, the next move by the timer or by
  `next` backs out of it, one group for each move. From the outermost, that ends the scan.
- Selecting an item whose controls have all been disabled or removed does nothing.
- A control that's enabled again in the scan that it was disabled in is lit again in its turn, at
  once if that's now. A late press doesn't select an item that was dark when its turn ended.
- Ids have to be unique among disabled controls too.

### Holds and quiet time
- A hold runs from a switch's down to its up. It's aimed at the item that a press at the down would
  be for, grace period included. The timer moves nothing during it, and its only deadline is the
  back hold's.
- A hold that lasts the least hold or longer is a press. It takes effect at the up, and its turn
  dates from then. An up that's stamped before its down counts as stamped at the down.
- A hold selects only an item that the person had seen lit at the down, and that's still enabled. A
  group counts as lit, or as enabled, if any of its controls is.
- A shorter hold is a brush, and does nothing. After a brush, or a press that has no effect, the
  turn has the deadline that it would have had with no hold, even if that's past, and any grace
  period goes on.
- Holding `select` for the back hold or longer is one press of `back`, and never selects. The tick
  at that deadline backs out, or else the up does. The group that was left stays lit with no
  deadline, and its turn dates from the up. Between scans such a hold does nothing.
- A press that takes effect begins the quiet time, counted from the up. It includes its start but
  not its end, and outlasts `stop` and `start`. A turn that begins in it has its deadline counted
  from its end. A press that finds nothing to scan has no effect.
- A press that's stamped before the latest quiet time began, but passed afterward, is in that quiet
  time too, unless the quiet time is zero.
- Once a tick has backed out, that stands, even if the up is then stamped before the back hold.
- A hold that begins in quiet time, or during another hold, is ignored whole. So is one that's
  under way at a `start` or `stop`, unless a tick has backed out for it.
- A hold that has backed out outlasts `start` and `stop`. Whatever is lit waits with no deadline,
  its turn dates from the up, and the up begins the quiet time. It doesn't end a start's grace.
- An ignored hold doesn't stop the highlight, lengthen the quiet time, or block another switch or a
  single press.
- Whether something came during a hold goes by the order of the calls, and not by their stamps.
- Another down from a switch that hasn't come up changes nothing. Nor does an up with no down.
- A single press is ignored during a hold or quiet time, and begins the quiet time if it takes
  effect. The least hold and the back hold don't apply to it.
- A negative least hold or quiet time is refused, and so is a back hold that's no longer than the
  least hold.

### Changing the speed
- In a scan, a new timing gives the lit item a full turn, counted from the change, with the new
  first pause if its turn has one. With no timer, it waits for a switch. The group and the pass go
  on, and every later turn, move and scan uses the new timing.
- A change that's stamped before the turn began, or before an earlier change in that turn, counts
  from the later of those. One in quiet time counts from the end of that.
- After a change in a grace period, the turn is counted from when presses begin to count for the lit
  item. So is the first turn of a scan that the caller starts in that period, even on a new screen,
  where that's the end of the start's own grace.
- Between scans, a change starts nothing. Giving the timing that's in force changes nothing.
- A timing that a new scanner would refuse is refused, for the same reason.
- A grace period has the length that was in force when it began. A change doesn't shorten, lengthen
  or reopen it, even a change to no timer.
- A hold keeps its aim and its back hold through a change. If it turns out to have no effect, the
  lit item has the turn that the change gave it.
- A change isn't a move. A press that's stamped before it, but passed afterward, is for the same
  item as it would have been, and the turn that it begins dates from its stamp, at the new speed.
