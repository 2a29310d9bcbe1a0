// The terms that a Scanner's claims are written in. The code never uses them, so that one slip
// can't change both.
part of switchscan

// The time from which a turn is counted. After a change of speed, that's once presses count for it.
spec fn Scanner.full_turn_from(self) -> MonotonicTime {
  change = @timeline.retimed else return max(@timeline.since, @timeline.quiet_end)
  max(change.at, max(@timeline.grace_end(), @timeline.quiet_end))
}

// Whether every switch is up.
spec fn Scanner.is_released(self) -> Bool {
  @hold is none and not (@held.has(:select) or @held.has(:next) or @held.has(:back))
}
