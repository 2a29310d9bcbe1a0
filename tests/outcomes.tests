// Short ways to write what an example expects.
import switchscan { Highlight, Outcome }
import ../scan/helpers { ms }

// These letters are lit, and nothing is activated.
pub fn lit(letters: Str, deadline: Int?) -> Outcome {
  ids = letters.char_list().map(letter => "{letter}")
  highlight: Highlight = match ids.size {
    0 => :nothing
    1 => :control(ids[0])
    else => :group(ids)
  }

  Outcome { highlight, activated: none, deadline: deadline.map(due => ms(due)) }
}

pub fn chose(id: Str) -> Outcome {
  Outcome { highlight: :nothing, activated: id, deadline: none }
}
