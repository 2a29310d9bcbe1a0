// The switches, and what holding one of them means.
import ./settings { Settings }

// What a switch does. Everyone needs `select`, and without a timer they need `next` too.
pub type Switch =
  | select  // Goes into the highlighted group, or activates the control and ends the scan.
  | next    // Moves the highlight on.
  | back    // Leaves the group at once, or ends the scan if it's in the outermost one.

// The highlight stands still during a hold, so the time of its down says which item it's aimed at.
pub data Hold {
  switch: Switch,
  down: MonotonicTime,
  // Whether that item was dark at the down.
  was_dark: Bool,
  stage: Stage = :aiming,
}

pub type Stage =
  | aiming      // The hold has done nothing yet.
  | backed_out  // A tick at the back hold left the group. The up begins the lit item's turn.
  | spent       // That tick found no group to leave.

// The switch that a hold is a press of, if it ends at `up`. It's none for a brush, and for
// selecting an item that was dark, even if that's been enabled since.
pub fn Hold.meaning(self, up: MonotonicTime, chosen: Settings) -> Switch? {
  length = up - @down
  if length < chosen.least_hold { return none }
  if @switch is not :select { return @switch }
  if chosen.back_hold is some(long) and length >= long { return :back }
  if @was_dark { none } else { :select }
}

// When a tick should back out for this hold.
pub fn Hold.deadline(self, chosen: Settings) -> MonotonicTime? {
  if @switch is not :select or @stage is not :aiming { return none }
  @down + try chosen.back_hold
}
