# Notes

## Open questions about the spec
- **Should presses that piled up while the program was stalled all count?** We assume so, which lets
  someone with two switches press ahead. But a person who presses a row again because nothing
  happened then activates its first control unseen, and the stall comes out of that control's time.
  Likewise, presses that are passed after a later `update` or `stop` count as if they followed it.
  The alternative is for these calls to take the time of handling too, and to ignore older presses.
- **Should a scanner recover from a time that's far in the future?** We assume that the caller never
  passes one. After it, the highlight stands still and presses in a scan are ignored until the clock
  catches up, even after `stop` and `start`. The alternative is for `start` to reset the time, but
  then a queued press could activate a control that nobody had seen.
- **Does the grace period apply when a second switch moves the highlight?** We assume not. Someone
  who steps to an item and selects it at once means that item, so only a move by the timer starts
  a grace period.
- **What is a step?** We count each turn of the highlight, up to and including the one in which the
  control is chosen. The expected number is the mean over the enabled controls, weighted by usage.
- **May reordering move a control to another group?** We assume not. A group is a patch of the
  screen, so usage changes only the order of the groups, and the order inside each.
- **What if a control is disabled or removed during a scan?** It keeps its turn, so that the rhythm
  doesn't change, but it isn't lit and can't be activated. A new control waits for the next scan.

## Rules that must always hold
1. I can reach every enabled control.
2. I can leave any group without activating anything.
3. Reordering by usage never makes me take more steps on average.
4. The order never changes while I'm in a scan.
5. If I press within the grace period, I get the item that the highlight just left.
6. Nothing is activated unless it's enabled, and I selected it in a turn in which it was lit.

## Other rules
- A control starts a new row if its top is below the middle of any control in the current row.
  Columns are found in the same way. Rows run left to right, so mirror x for right to left.
- A group of one is never offered. Its item takes its place, which saves a press.
- Items that are used equally often stay in order of position. The order of the caller's list
  matters only for controls that have the same top left corner.
- After backing out, the group that was left is lit again, and the passes around it begin afresh.
- The first pause goes to a group's first item on every pass, and once to a group that was just left.
- A late tick moves the highlight one step, and the next item gets its full time. Until that tick, a
  press is for the item that's still lit.
- The grace period includes the moment of the move, but not its own end. It applies to every switch,
  and carries over backing out and the end of a scan. A press that takes effect ends it.
- A press that's stamped before the last move is for the item just left, if the timer made that move
  and the press was made in that item's time. Any other such press is ignored during a scan.
- Between scans, `select` and `next` start one, and `back` does nothing.
- A turn that a press or `start` begins dates from its stamp, so presses that queued up count as
  if each had been handled at once. But a turn never begins before the last move.
- Selecting an item whose controls have all been disabled or removed does nothing.
- A control that's enabled again in the scan that it was disabled in is lit again in its turn, at
  once if that's now. A late press doesn't select an item that was dark when its turn ended.
- Ids have to be unique among disabled controls too.
