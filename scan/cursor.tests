import ./screens { grid }
import ./layout { arrange }

fn start(picture: Str) -> Cursor { Cursor(arrange(grid(picture), :rows)) }

// What's highlighted from here to the end of the scan, with a star on each first item.
fn turns(from: Cursor?, passes: Passes) -> Text {
  var seen = List<Text>(), cursor = from
  while cursor is some(here) {
    seen.push(here.item().ids().join("") + if here.is_at_first_item() { "*" } else { "" })
    cursor = here.next(passes)
  }

  seen.join(" ")
}

test "a scan ends after its passes" {
  expect turns(start("ab/c/de"), 1) == "ab* c de"
  expect turns(start("ab/c/de"), 2) == "ab* c de ab* c de"
  expect turns(start("a"), 3) == "a* a* a*"
}

test "after backing out, every item around the group comes up again" {
  second_row = start("ab/cd/ef").next(1) else panic("there are three rows")
  expect turns(second_row.enter(), 1) == "c* d cd* ef ab*"
  expect turns(second_row.enter(), 2) == "c* d c* d cd* ef ab* cd ef ab*"
}

test "a control can't be entered" { expect start("ab").enter() is none }
