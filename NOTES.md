# Notes

## Rules that must always hold
1. I can reach every enabled control, and leave any group without activating anything, whatever my
   least hold, quiet time and back hold are.
2. Reordering by usage never makes me take more steps on average, and the order never changes while
   I'm in a scan.
3. If I press within the grace period, I get the item that the highlight just left, even if the
   caller has restarted the same screen. But a restart cancels a hold that's under way and hasn't
   backed out, even one that began in a grace period.
4. Nothing that I begin within the grace of a caller's start is taken for the item that it lit.
5. Nothing is activated unless it's enabled, and I selected it in a turn in which it was lit.
6. One hold does one thing at most, and only to the item I was aiming at when the switch went down.
7. A brush, or anything I begin in the quiet time, never activates a control, enters or leaves a
   group, or starts a scan.
8. A change of speed never moves the highlight or activates anything. It leaves me a full turn in
   which to choose the lit item, or if it's refused, does nothing.

## Other rules
### Groups and order
- A control starts a new row if its top is below the middle of any control in the current row.
  Columns are found in the same way. Rows run left to right, so mirror x for right to left.
- A group of one is never offered. Its item takes its place, which saves a press.
- Usage orders the groups and the items in each, but never moves a control to another group. Items
  that are used equally stay in order of position. The order of the caller's list matters only for
  controls that have the same top left corner.
- A step is a turn of the highlight, up to and including the one in which the control is chosen. The
  expected number is the mean over the enabled controls, weighted by usage.
- Ids have to be unique among disabled controls too.

### Turns
- Between scans, `select` and `next` start one, and `back` does nothing.
- After backing out, the group that was left is lit again, and the passes around it begin afresh.
  It gets the first pause once, and a group's first item gets it on every pass.
- A late tick moves the highlight one step, and the next item gets its full time. Until that tick, a
  press is for the item that's still lit.
- A turn that a press or `start` begins dates from its stamp, but never from before the last move.

### Grace periods and late presses
- A move by the timer begins a grace period, and so does a `start`, even one that finds nothing to
  scan. A move by a switch doesn't.
- A grace period includes the moment of the move, but not its own end. It applies to every switch,
  and carries over backing out and the end of a scan. A press that takes effect ends it, and so does
  a `start` of another screen.
- A restart's screen is the same whatever its places and counts are. A late press then does just
  what it would have with no restart, so a late `next` or `back` can end the new scan.
- A press that's stamped before the last move is for the item just left, if the timer made that move
  and the press was made in that item's time, even after restarts of the same screen. Any other
  press from before a move or a `start` is ignored during a scan.
- A press that's passed after a later `update` or `stop` counts as if it followed it.
- After a time from the future, the highlight stands still and presses in a scan are ignored, even
  after `stop` and `start`. If that time began a quiet time, presses between scans are ignored too.

### Controls that change during a scan
- A control that's disabled or removed is dark, and keeps its turn while its group has an enabled
  control. If it's enabled again, it's lit in its turn, at once if that's now. A new control waits
  for the next scan.
- Select does nothing to an item that's dark, or that was dark at the down of the hold, or for a
  late press, when its turn ended. A group is dark if all of its controls are.

### Holds and quiet time
- A hold is aimed at the item that a press at its down would be for, grace period included. The
  timer moves nothing during it, and its only deadline is the back hold's.
- An up that's stamped before its down counts as stamped at the down. Whether something came during
  a hold goes by the order of the calls, and not by their stamps.
- After a brush, or a press that has no effect, the turn has the deadline that it would have had
  with no hold, and any grace period goes on. A press that finds nothing to scan has no effect.
- The tick at the back hold backs out, or else the up does. Once a tick has, that stands, even if
  the up is stamped before the back hold, and that up doesn't end a start's grace. Between scans
  such a hold does nothing, and hasn't backed out.
- Quiet time is counted from the up. It includes its start but not its end, and outlasts `stop` and
  `start`. Unless it's zero, it also covers a press that's stamped before it but passed afterward.
- A hold that's ignored stays so until its up. It doesn't stop the highlight, lengthen the quiet
  time, or block another switch or a single press.
- Another down from a switch that hasn't come up is ignored, and so is an up with no down.
- A negative least hold or quiet time is refused.

### Changing the speed
- The full turn has the new first pause, if the lit item's turn has one.
- A change that's stamped before the turn began, or before an earlier change in that turn, counts
  from the later of those.
- If the caller starts a new screen in the grace period of a change, its first turn is counted from
  the end of the start's own grace.
- A grace period has the length that was in force when it began, even after a change to no timer.
- If a hold turns out to have no effect, the lit item has the turn that a change during it gave.
- A press that's stamped before a change, but passed afterward, is for the item that it was made
  for. The turn that it begins dates from its stamp, at the new speed.
