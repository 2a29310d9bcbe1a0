// How one person likes to scan.
import ./layout { Layout }

pub data Settings {
  layout: Layout = :rows,
  timing: Timing = Timing {},
  // How many times the highlight goes through a group before it backs out.
  passes: Int = 2,
}

pub data Timing {
  // How long each item is highlighted.
  dwell: Duration = 1s,
  // How much longer a first item is.
  first_pause: Duration = 500ms,
}

pub type BadSetting = passes | dwell | first_pause

BadSetting is Shown {
  fn text(self) -> Text {
    match self {
      :passes => "passes has to be at least 1"
      :dwell => "dwell has to be more than 0s"
      :first_pause => "first_pause can't be negative"
    }
  }
}

pub fn Settings.problem(self) -> BadSetting? {
  if @passes < 1 { return :passes }
  if @timing.dwell <= 0s { return :dwell }
  if @timing.first_pause < 0s { return :first_pause }
  none
}
