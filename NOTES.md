# Notes

## Open questions about the spec
- **Does the grace period apply when a second switch moves the highlight?** We assume not. Someone
  who steps to an item and selects it at once means that item, so only a move by the timer starts
  a grace period.
- **What is a step?** We count each turn of the highlight, up to and including the one in which the
  control is chosen. The expected number is the mean over the enabled controls, weighted by usage.
- **May reordering move a control to another group?** We assume not. A group is a patch of the
  screen, so usage changes only the order of the groups, and the order inside each.
- **What if a control is disabled or removed during a scan?** It keeps its turn, so that the rhythm
  doesn't change, but it isn't lit and can't be activated. A new control waits for the next scan.

## Rules that must always hold
1. I can reach every enabled control.
2. I can leave any group without activating anything.
3. Reordering by usage never makes me take more steps on average.
4. The order never changes while I'm in a scan.
5. If I press within the grace period, I get the item that the highlight just left.
6. Nothing is activated but an enabled control that was lit for me, and that I pressed for.
