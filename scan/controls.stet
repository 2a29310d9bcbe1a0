// What the caller says about each thing on the screen.

// A place on the screen, in any unit. x grows to the right, and y grows downward.
pub data Rect { x: Int, y: Int, width: Size, height: Size }

pub data Control { id: Text, bounds: Rect, uses: Size = 0, is_enabled: Bool = true }

// Two controls have the same id, so an activation couldn't say which was meant.
pub data DuplicateId { id: Text }

DuplicateId is Shown {
  fn text(self) -> Text { "two controls have the id {@id}" }
}

pub fn check_ids(controls: [Control]) fails DuplicateId {
  claim succeeds == has_distinct_ids(controls)

  var seen = Set<Text>()
  for done, control in controls {
    invariant every id: Text {
      seen.has(id) == controls[..done].any(earlier => earlier.id == id)
    }

    if seen.has(control.id) { fail DuplicateId { id: control.id } }
    seen.add(control.id)
  }
}

pub fn enabled_ids(controls: [Control]) -> Set<Text> {
  claim every id: Text { result.has(id) == is_enabled_in(controls, id) }

  var ids = Set<Text>()
  for control in controls {
    if control.is_enabled { ids.add(control.id) }
  }

  ids
}

// How many of these controls have this id.
pub spec fn copies_in(controls: [Control], id: Str) -> Int {
  controls.count(control => control.id == id)
}

pub spec fn is_enabled_in(controls: [Control], id: Str) -> Bool {
  any control in controls { control.id == id and control.is_enabled }
}

pub spec fn has_distinct_ids(controls: [Control]) -> Bool {
  every j in 0..controls.size {
    every i in 0..j { controls[i].id != controls[j].id }
  }
}
