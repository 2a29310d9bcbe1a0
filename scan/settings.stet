// How one person likes to scan.
import ./layout { Layout }

pub data Settings {
  layout: Layout = :rows,
  order: Order = :by_usage,
  // With none, the highlight moves only when a second switch steps it.
  timing: Timing? = Timing {},
  // How many times the highlight goes through a group before it backs out.
  passes: Int = 2,
  // A switch that comes up sooner than this was only brushed.
  least_hold: Duration = 0s,
  // For this long after a press takes effect, no other can begin.
  quiet_time: Duration = 0s,
  // Holding select for this long is a press of the back switch.
  back_hold: Duration? = none,
}

// Some people would rather have a longer scan that's always the same.
pub type Order = by_usage | by_position

pub data Timing {
  // How long each item is highlighted.
  dwell: Duration = 1s,
  // How much longer a first item is.
  first_pause: Duration = 500ms,
  // For this long after the highlight moves on, a press is still for the item that it left.
  grace: Duration = 150ms,
}

pub type BadSetting =
  | group_size
  | passes
  | dwell
  | first_pause
  | grace
  | least_hold
  | quiet_time
  | back_hold

BadSetting is Shown {
  fn text(self) -> Text {
    match self {
      :group_size => "a layout of groups has to allow at least 2 at each level"
      :passes => "passes has to be at least 1"
      :dwell => "dwell has to be more than 0s"
      :first_pause => "first_pause can't be negative"
      :grace => "grace has to be at least 0s, and less than dwell"
      :least_hold => "least_hold can't be negative"
      :quiet_time => "quiet_time can't be negative"
      :back_hold => "back_hold has to be longer than least_hold"
    }
  }
}

pub fn Settings.problem(self) -> BadSetting? {
  // Nothing is refused that a person could scan with, however slow or patient they need it to be.
  claim (result is none)
    == (@passes >= 1
      and @least_hold >= 0s
      and @quiet_time >= 0s
      and (if @back_hold is some(long) { long > @least_hold })
      and (if @layout is :groups(most) { most >= 2 })
      and if @timing is some(pace) { 0s <= pace.grace < pace.dwell and pace.first_pause >= 0s })

  if @layout is :groups(most) and most < 2 { return :group_size }
  if @passes < 1 { return :passes }
  if @least_hold < 0s { return :least_hold }
  if @quiet_time < 0s { return :quiet_time }

  // Otherwise every hold would be a brush or would back out, and none could select.
  if @back_hold is some(long) and long <= @least_hold { return :back_hold }
  timing = try @timing
  if timing.dwell <= 0s { return :dwell }
  if timing.first_pause < 0s { return :first_pause }

  // With a longer grace, an item couldn't be chosen at any time while it was lit.
  if not (0s <= timing.grace < timing.dwell) { return :grace }
  none
}
