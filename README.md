# switchscan
Lets someone operate any set of controls with one or two switches. A highlight moves over groups of
controls, and the person presses when it reaches the one they want. You supply the controls, the
presses and the time. Each call returns what to highlight, what to activate and when to call again.

Add it with `stet add DIR access/switchscan`, where DIR is this folder.

```stet
import access/switchscan { Control, Rect, Scanner }

fn main() {
  var controls: List<Control> = [
    Control { id: "yes", bounds: Rect { x: 0, y: 0, width: 80, height: 40 }, uses: 3 },
    Control { id: "no", bounds: Rect { x: 90, y: 0, width: 80, height: 40 }, uses: 5 },
    Control { id: "help", bounds: Rect { x: 0, y: 50, width: 170, height: 40 } },
  ]
  var scanner = Scanner(controls)

  // These times are made up. Pass the time of each real press, and tick at each `deadline`.
  began = Clock.monotonic()
  _ = scanner.press(began)                // Lights the top row.
  _ = scanner.press(began + 500ms)        // Lights "no", which is used most.
  _ = scanner.tick(began + 2s)            // Lights "yes".
  outcome = scanner.press(began + 2.1s)   // This is a little late, so it's still for "no".

  if outcome.activated is some(id) {
    Console.print(id)
    for edit control in controls {
      if control.id == id { control.uses += 1 }
    }

    _ = scanner.update(controls)  // The next scan uses the new counts.
  }
}
```

demo/main.stet has a real event loop: a keyboard in the terminal, whose switch is the Enter key.
Build it with `stet build demo/main.stet -o tmp/demo`, and run `tmp/demo`.

| Call | What it does |
|-|-|
| `Scanner(controls, settings)` | Makes a scanner, at rest. It fails on a repeated id or a bad setting. |
| `press(now)` | Starts a scan, enters the lit group, or activates the lit control and ends the scan. |
| `press(now, :next)`, `press(now, :back)` | A second switch, which steps the highlight or leaves the group. |
| `tick(now)` | Moves the highlight on, if its deadline has come. |
| `update(controls)` | Replaces the controls or their counts. For a new screen, call `start` next. |
| `start(now)`, `stop()` | Begins a new scan without a press, or ends the current one. |
| `highlight()`, `deadline()`, `is_scanning()` | Say how things stand. `highlight().has(id)` tests one control. |
| `expected_steps()` | The mean turns of the highlight for each choice, for comparing layouts. |

| Setting | Default | Meaning |
|-|-|-|
| `layout` | `:rows` | A row and then a control, `:linear` for one control at a time, or `:groups(n)` for nested patches of the screen, at most n at each level. |
| `order` | `:by_usage` | The most used item comes first in each group. `:by_position` never reorders. |
| `passes` | 2 | How often the highlight goes through a group before it backs out. After the outermost, it rests. |
| `timing.dwell` | 1s | How long each item is lit. |
| `timing.first_pause` | 500ms | How much longer a first item is lit. |
| `timing.grace` | 150ms | How long a press still counts for the item just left. It has to be less than `dwell`. |

For two switches and no timer, use `Settings { timing: none, passes: 1 }`, with `:next` and `:select`.
Every press that you pass counts, so filter out a switch's bounce and key repeat first.

## What's proved
These hold for any controls, settings and times, in calls that return. The rules that take several
calls are in proofs/laws.stet.
- **Every enabled control is reachable.** Someone who begins a scan, selects whenever their control
  is lit and otherwise waits or steps, activates that control.
- **Every group can be left.** Someone who only waits, or only steps, is back on the group itself
  within their passes over it, with nothing activated. From the outermost group, the scan ends.
- **Reordering by usage never adds steps.** Weighted by usage, the order that it returns takes no
  more steps than the one that it was given, and has the same controls.
- **A scan keeps its order** until it ends or you call `start`. `update` doesn't move the highlight.
- **A press within the grace period selects the item just left,** and a later one selects the item
  that's lit. This leaves out a grace period that runs to the end of the clock's range.
- **Only the select switch activates, and only a control that's enabled.**

## What's only tested
- That the steps in that proof are the ones that a person takes, that a scanner applies the order,
  and that it's no worse than the order from earlier counts.
- Which controls share a row or a patch, and how long each item is lit.
- The back switch, and presses that are stamped before the highlight's last move.

Indexes and arithmetic that aren't proved safe are checked at run time.
