// Turns the caller's controls into the groups and the order that a scan goes through.
import ./controls { Control }
import ./layout
import ./settings { Settings }
import ./tree { Item }
import ./usage

// There's no plan if no control is enabled.
pub fn plan_for(all: [Control], chosen: Settings) -> Item? {
  claim every id: Text {
    if controls.is_enabled_in(all, id) { result is some(whole) and whole.copies(id) > 0 }
  }

  // Every layout is reordered if the person chose that, and none is if they didn't.
  spec offered = all.filter(control => control.is_enabled)
  claim (result is none) == offered.is_empty()
  claim if result is some(whole) {
    match chosen.order {
      :by_usage => identical(whole, usage.reorder(layout.arrange(offered, chosen.layout)))
        and usage.has_same_groups(whole, layout.arrange(offered, chosen.layout))
        and usage.is_most_used_first(whole)
      :by_position => identical(whole, layout.arrange(offered, chosen.layout))
    }
  }

  enabled = all.filter(control => control.is_enabled)
  if enabled.is_empty() { return none }
  whole = layout.arrange(enabled, chosen.layout)
  match chosen.order {
    :by_usage => usage.reorder(whole)
    :by_position => whole
  }
}
