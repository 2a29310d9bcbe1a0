# switchscan
Lets someone operate any set of controls with one or two switches. A highlight moves over groups of
controls, and the person presses when it reaches the one they want. You supply the controls, the
presses and the time. Each call returns what to highlight, what to activate and when to call again.

Add it with `stet add DIR access/switchscan`, where DIR is this folder.

```stet
import access/switchscan { Control, Rect, Scanner }

fn main() {
  var controls: List<Control> = [
    Control { id: "yes", bounds: Rect { x: 0, y: 0, width: 80, height: 40 }, uses: 3 },
    Control { id: "no", bounds: Rect { x: 90, y: 0, width: 80, height: 40 }, uses: 5 },
    Control { id: "help", bounds: Rect { x: 0, y: 50, width: 170, height: 40 } },
  ]
  var scanner = Scanner(controls)

  // These times are made up. Pass the time of each real press, and tick at each `deadline`.
  began = Clock.monotonic()
  _ = scanner.press(began)                // Lights the top row.
  _ = scanner.press(began + 500ms)        // Lights "no", which is used most.
  _ = scanner.tick(began + 2s)            // Lights "yes".
  outcome = scanner.press(began + 2.1s)   // This is a little late, so it's still for "no".

  if outcome.activated is some(id) {
    Console.print(id)
    for edit control in controls {
      if control.id == id { control.uses += 1 }
    }

    _ = scanner.update(controls)  // The next scan uses the new counts.
  }
}
```

demo/main.stet has a real event loop: a keyboard in the terminal, whose switch is the Enter key.
Build it with `stet build demo/main.stet -o tmp/demo`, and run `tmp/demo`.

| Call | What it does |
|-|-|
| `Scanner(controls, settings)` | Makes a scanner, at rest. It fails on a repeated id or a bad setting. |
| `press(now)` | Starts a scan, enters the lit group, or activates the lit control and ends the scan. |
| `press(now, :next)`, `press(now, :back)` | A second switch, which steps the highlight or leaves the group. |
| `tick(now)` | Moves the highlight on, if its deadline has come. |
| `update(controls)` | Replaces the controls or their counts. For a new screen, call `start` next. |
| `start(now)`, `stop()` | Begins a new scan without a press, or ends the current one. |
| `highlight()`, `deadline()`, `is_scanning()` | Say how things stand. `highlight().has(id)` tests one control. |
| `expected_steps()` | The mean turns of the highlight for each choice, for comparing layouts. |

| Setting | Default | Meaning |
|-|-|-|
| `layout` | `:rows` | A row and then a control, `:linear` for one control at a time, or `:groups(n)` for nested patches of the screen, at most n at each level. |
| `order` | `:by_usage` | The most used item comes first in each group. `:by_position` never reorders. |
| `passes` | 2 | How often the highlight goes through a group before it backs out. After the outermost, it rests. |
| `timing.dwell` | 1s | How long each item is lit. |
| `timing.first_pause` | 500ms | How much longer a first item is lit. |
| `timing.grace` | 150ms | How long a press still counts for the item just left. It has to be less than `dwell`. |

For two switches and no timer, use `Settings { timing: none, passes: 1 }`, with `:next` and `:select`.

A scanner has no clock, and can't tell what you've drawn, so:
- Every press that you pass counts. Filter out a switch's bounce and key repeat first. If presses
  piled up while your program was stalled, pass only the first, or the others may choose unseen.
- Pass any press that's waiting before you call `update` or `stop`.
- Take every time from one clock. A scanner's time never goes back, so one that's too far ahead
  holds up scanning until the clock reaches it, or you make a new scanner.

## What's proved
These hold for any controls, settings and times, in calls that return. The rules that take several
calls are in proofs/laws.stet and proofs/steps.stet. The person in them selects once any grace
period is over, and the controls don't change while they're choosing one, unless it says otherwise.
They act as early as they can, and claims on `press` and `tick` say that acting later, or stepping in
place of waiting, makes the same move.
- **Every enabled control is reachable,** wherever the highlight is. Someone who selects whenever
  their control is lit, and otherwise waits or steps, activates it in this scan or the next. From
  inside a wrong group, or just out of one, they don't need the next, unless the control was added or
  enabled after this one began.
- **Every group can be left.** Someone who only waits, or only steps, is back on the group itself
  within their passes over it, with nothing activated. The back switch does that at once. From the
  outermost group, the scan ends.
- **Reordering by usage never adds steps.** Someone who chooses each enabled control as often as
  it's been used, each time in a new scan, takes no more turns than they would with `:by_position`.
- **A scanner keeps to the person's settings,** when it's made and after each `update`. A new scan
  goes through the groups of their layout. With `:by_usage`, every control stays in its group and the
  most used item is first in each, and with `:by_position` the layout isn't reordered.
- **A scan keeps its order** until it ends or you call `start`. `update` doesn't move the highlight.
- **A press within the grace period selects the item just left,** and a later one selects the item
  that's lit. One that's stamped before the timer's last move selects the item just left if it was
  made in that item's time. Any other that's stamped before the last move activates nothing. A late
  `:next` or `:back` acts on the item just left too. If the controls change after the move, a late
  press can lose its item, but never gains one that was dark when its turn ended.
- **Each turn's deadline is the dwell after its start,** plus the first pause for a group's first item
  or a group that was just left. That outlasts the grace period of the turn before. A turn starts at
  the time that you passed, but never before the one that it follows.
- **Only the select switch activates, and only a control that's enabled.** That ends the scan.
- **Only a repeated id or a bad setting is refused,** and a refused `update` changes nothing.

The rules for the grace period leave out a turn or a grace period that runs to the end of the clock's
range.

## What's only tested
- Which controls share a row or a patch, their order by position, and that neither depends on
  counts or on how you listed the controls. So it's only tested that new counts move no key under
  `:by_position`.
- That the order from new counts is no worse than the one from earlier counts, and that items which
  are used equally stay in order of position.
- That `expected_steps()` is the mean that a person takes.
- The order of the ids in a lit group.
- That a press which is stamped before a move by a switch, or before `start`, leaves the highlight
  where it is.

tests/model.tests compares every call's outcome with a plain model, and tests/person.tests tries the
rules from a person's side. Both draw the screen, the settings, the timing, queued presses, and
controls that are added, removed or disabled during a scan.

Indexes and arithmetic that aren't proved safe are checked at run time.
