# switchscan
Lets someone operate any set of controls with one or two switches. A highlight moves over groups of
controls, and the person presses when it reaches the one they want. You supply the controls, the
presses and the time. Each call returns what to highlight, what to activate and when to call again.

Add it with `stet add DIR access/switchscan`, where DIR is this folder.

```stet
import access/switchscan { Control, Rect, Scanner }

fn main() {
  var controls: List<Control> = [
    Control { id: "yes", bounds: Rect { x: 0, y: 0, width: 80, height: 40 }, uses: 3 },
    Control { id: "no", bounds: Rect { x: 90, y: 0, width: 80, height: 40 }, uses: 5 },
    Control { id: "help", bounds: Rect { x: 0, y: 50, width: 170, height: 40 } },
  ]
  var scanner = Scanner(controls)

  // These times are made up. Pass the time of each real press, and tick at each `deadline`.
  began = Clock.monotonic()
  _ = scanner.press(began)                // Lights the top row.
  _ = scanner.press(began + 500ms)        // Lights "no", which is used most.
  _ = scanner.tick(began + 2s)            // Lights "yes".
  outcome = scanner.press(began + 2.1s)   // This is a little late, so it's still for "no".

  if outcome.activated is some(id) {
    Console.print(id)
    for edit control in controls {
      if control.id == id { control.uses += 1 }
    }

    _ = scanner.update(controls)  // The next scan uses the new counts.
  }
}
```

demo/main.stet has a real event loop: a keyboard in the terminal, whose switch is the Enter key.
Build it with `stet build demo/main.stet -o tmp/demo`, and run `tmp/demo`.

| Call | What it does |
|-|-|
| `Scanner(controls, settings)` | Makes a scanner, at rest. It fails on a repeated id or a bad setting. |
| `press(now)` | Starts a scan, enters the lit group, or activates the lit control and ends the scan. |
| `press(now, :next)`, `press(now, :back)` | A second switch, which steps the highlight or leaves the group. |
| `down(now)`, `up(now)` | In place of `press`, report a switch going down and coming up. They take `:next` or `:back` too. |
| `tick(now)` | If the deadline has come, moves the highlight on, or backs out of a long hold. |
| `update(controls)` | Replaces the controls or their counts. For a new screen, call `start` next. |
| `set_timing(now, timing)` | Changes the speed, or with `none` turns the timer off, and keeps the person's place. It fails on a bad timing. |
| `start(now)`, `stop()` | Begins a new scan without a press, and a grace period, or ends the current one. |
| `highlight()`, `deadline()`, `is_scanning()` | Say how things stand. `highlight().has(id)` tests one control. |
| `expected_steps()` | The mean turns of the highlight for each choice, for comparing layouts. |

| Setting | Default | Meaning |
|-|-|-|
| `layout` | `:rows` | A row and then a control, `:linear` for one control at a time, or `:groups(n)` for nested patches of the screen, at most n at each level. |
| `order` | `:by_usage` | The most used item comes first in each group. `:by_position` never reorders. |
| `passes` | 2 | How often the highlight goes through a group before it backs out. After the outermost, it rests. |
| `timing.dwell` | 1s | How long each item is lit. |
| `timing.first_pause` | 500ms | How much longer a first item is lit. |
| `timing.grace` | 150ms | How long a press still counts for the item just left, or is ignored after `start`. It has to be less than `dwell`. |
| `least_hold` | 0s | A switch that comes up sooner was only brushed, and does nothing. |
| `quiet_time` | 0s | For this long after a press takes effect, any hold or press that begins is ignored. |
| `back_hold` | none | Holding select this long is a press of `:back`. It has to be longer than `least_hold`. |

For two switches and no timer, use `Settings { timing: none, passes: 1 }`, with `:next` and
`:select`.

## Restarts and new screens
To keep the highlight going, call `start` as soon as a call ends the scan. For a new screen, call
`update` and then `start`.

- Every `start` begins a grace period. A press or hold that begins in it is ignored whole, since the
  person can't have seen what's lit. It doesn't put off the deadline. A scan that a press starts has
  none.
- If the new scan has the same controls in the same groups and order, a grace period that's running
  goes on to its own end, so a late press still gets the item just left. `stop` ends it.
- **With `timing: none` there's no grace.** A press that was meant for the old screen can then
  select the first item of the new one. The same goes for a grace of `0s`.
- If `update` leaves no enabled control in the group that the highlight is in, the next move by the
  timer or `:next` backs out of it. From the outermost group, that ends the scan.

## Tremor, bounce and long holds
If you can see a switch come up, pass every `down` and `up` just as it comes, bounce and key repeat
included, and let the person choose the three hold settings. They work with or without a timer.

```stet
settings = Settings { least_hold: 200ms, quiet_time: 300ms, back_hold: 2s }
var scanner = Scanner(controls, settings)
_ = scanner.start(began)            // Lights the top row.
_ = scanner.down(began + 400ms)
_ = scanner.up(began + 450ms)       // This was a brush, and does nothing.
_ = scanner.down(began + 1.4s)      // Aims at the top row. The highlight waits.
_ = scanner.up(began + 1.7s)        // Enters it. It's quiet for the next 300ms.
_ = scanner.down(began + 2.5s)      // The deadline is now the back hold's.
_ = scanner.tick(began + 4.5s)      // Backs out, so the person sees that they can let go.
_ = scanner.up(began + 5s)          // The top row's turn begins.
```

- A hold is aimed at its down, and takes effect at its up, so it's `up` that returns an activation.
- Reset your timer from every call's `deadline`. With a back hold there can be one even between
  scans or with `timing: none`, and after a brush it may already be past, so tick at once.
- Quiet time is never taken out of a turn. The dwell is counted from its end.
- `start` and `stop` cancel a hold, unless it has backed out. Then whatever is lit waits for the up,
  which begins its turn and the quiet time.
- A switch is down until you report its `up`. If you might miss that, as when your window loses
  focus, call `stop` and then `up` for each switch.
- If you can't see a switch come up, call `press`, and set `quiet_time` to absorb bounce and tremor.
  The least hold and the back hold don't apply to it, and it's ignored during a hold.

## Changing the speed
Call `set_timing` whenever you like, as when a helper moves a slider or the person chooses a
"slower" key. The item that's lit stays lit, and gets a full turn at the new speed, counted from the
change. The scan goes on in the same group and pass, and later scans use the new timing too.

```stet
slow = Timing { dwell: 2s, first_pause: 800ms, grace: 400ms }
var scanner = Scanner(controls)
_ = scanner.start(began)                     // Lights the top row, until 1.5s.
_ = scanner.set_timing(began + 700ms, slow)  // It's still lit, now until 3.5s.
_ = scanner.set_timing(began + 900ms, slow)  // That's already in force, so nothing changes.
_ = scanner.set_timing(began + 1s, none)     // With no timer, it waits for a switch.
```

- Reset your timer from the `deadline` that it returns. Between scans, a change starts nothing.
- You may pass the timing on every frame. Each different one begins the turn again, so the highlight
  waits while a slider is being dragged.
- It fails with the `BadSetting` that a new scanner would, and then nothing changes. The grace has
  to be less than the dwell, so a slider for the dwell may have to lower the grace too.
- A grace period, a hold or a quiet time that's under way goes on as it was. The full turn is counted
  from the end of that grace period or quiet time, even for a scan that you start in that period.
- With no timer, only `:next` steps the highlight, so don't offer that to someone with one switch.

## Time
A scanner has no clock, and can't tell what you've drawn, so:
- Pass reports in the order that they were made, and pass any that are waiting before you call
  `tick`, `update`, `set_timing` or `stop`. A tick at the back hold backs out, even if an `up` is
  still waiting.
- Presses that piled up while your program was stalled count as if each had been handled at once, so
  the later ones may choose unseen.
- Take every time from one clock. A scanner's time never goes back, so one that's too far ahead
  holds up scanning until the clock reaches it, or you make a new scanner.

## What's proved
These hold for any controls, settings and times, in calls that return. The rules that take several
calls are in proofs/. Unless a rule says otherwise, the controls and the speed may have changed at
any time before, but don't change while the person is choosing.

The first three rules are about a person who begins with no switch down, and presses once any grace
period and quiet time are over. They wait for the timer, or if there's none, step with `:next`.
Pressing later in a turn, or stepping in place of waiting, makes the same move. The first two rules
hold for both single presses and holds.

- **Every enabled control is reachable,** wherever the highlight is. Someone who selects whenever
  their control is lit, and otherwise waits or steps, activates it in this scan or the next. A
  wrong group doesn't cost them the scan, unless the control was added or enabled after it began.
- **Every group can be left.** Someone who only waits, or only steps, is back on the group itself
  after `passes` passes at most, with nothing activated. The back switch does that at once. From the
  outermost group, the scan ends.
- **Reordering by usage never adds steps.** Someone who chooses each enabled control as often as
  it's been used, each time in a new scan, takes no more turns than they would with `:by_position`.
- **Reordering follows the `order` setting,** in a new scanner and after each `update`. With
  `:by_usage`, every control stays in its group, and the most used item is first in each. With
  `:by_position`, the layout isn't reordered. Making the layout's groups is only tested.
- **A scan keeps its order** until it ends or you call `start`. `update` doesn't move the highlight.
  A late press may go back to the scan before a restart, if their screens were found to be the same.
- **A group with no enabled control is left at the next move** by the timer or `:next`. In any
  other group, a dark item keeps its turn.
- **A press within the grace period selects the item just left,** and a later one selects the item
  that's lit. A late `:next` or `:back` acts on the item just left too. If the controls change after
  the move, a late press can lose its item, but never selects one that was dark when its turn ended.
  Quiet time never reaches into that grace period.
- **A late press does the same after any number of restarts** of a screen that's found to be the
  same, if no hold was under way. Comparing the screens is only tested. `stop`, or a start of
  another screen, ends its grace.
- **Nothing that begins in the grace of a `start` is taken for the item that it lit.** Unless it's
  for the item just left, it's ignored whole, whatever ticks, ups, updates and changes of speed come
  first. Presses count as soon as that grace period, and any that outlasted the start, is over.
- **A press that's stamped before the last move** selects the item just left, if the timer made that
  move and the press was made in that item's time. Otherwise it activates nothing.
- **Each turn's deadline is the dwell after its start,** plus the first pause for a group's first
  item or a group that was just left. That outlasts the grace period of the turn before. A turn
  starts at the time that you passed, but never before the one that it follows. If it starts in
  quiet time, the dwell is counted from the end of that, and a change of speed can put it off as
  below. During a hold, the only deadline is the back hold's.
- **A change of speed never moves the highlight or activates anything.** It keeps the group, the
  pass, the other settings, and any grace period, hold or quiet time. The next press or up makes the
  move that it would have made anyway. Passing the timing that's already in force changes nothing.
- **After a change, the lit item gets a full turn at the new speed,** or with no timer, no deadline.
  The turn is counted from the change, but never from before its own start, an earlier change, or
  the end of quiet time or of a grace period. So presses count for the item all through that turn.
  That goes for a scan that you start in the grace period of the change too.
- **A hold that lasts the least hold makes the move that a single press at its down would have.** A
  hold of select that lasts the back hold makes that of `:back`, whether or not the tick comes
  first. If it moves the highlight or activates, its turn and the quiet time date from its up.
- **One hold makes one move at most, from the item that it was aimed at,** whatever ticks, updates,
  presses, changes of speed and other switches come during it. It activates only at its up, and only
  that item, if it had been seen lit and is still enabled.
- **A brush changes nothing,** as long as its up is passed before any later tick.
- **Whatever begins in quiet time, or during a hold, is ignored whole.** So is a hold that's under
  way when you call `start` or `stop` and hasn't backed out, a repeated down, and an up with no
  down. A single press that moves the highlight or activates begins the quiet time, and nothing cuts
  that short.
- **A hold that has backed out outlasts `start` and `stop`.** There's no deadline until its up,
  which activates nothing, and begins the quiet time and the lit item's turn.
- **Only the select switch activates, and only a control that's enabled.** That ends the scan.
- **Only a repeated id or a bad setting is refused,** and a refused `update` or `set_timing` changes
  nothing. A timing is refused just when a new scanner would refuse it.

The rules for the grace period and for holds leave out a turn, a grace period or a hold that runs to
the end of the clock's range.

## What's only tested
- That the groups have the shape that `layout` asks for: none for `:linear`, rows for `:rows`, and
  at most n items at each level for `:groups(n)`.
- Which controls share a row or a patch, their order by position, and that neither depends on
  counts or on how you listed the controls. So it's only tested that new counts move no key under
  `:by_position`.
- That a group with an enabled control gets all of its `passes` before the highlight backs out.
- That `start` finds two screens to be the same just when their ids, groups and order are.
- That a scan which a press starts has no grace period.
- Which `BadSetting` a refusal gives, and that `set_timing` gives the same one as a new scanner.
- That the order from new counts is no worse than the one from earlier counts, and that items which
  are used equally stay in order of position.
- That `expected_steps()` is the mean that a person takes.
- The order of the ids in a lit group.
- That a press which is stamped before a move by a switch, or before `start`, leaves the highlight
  where it is, unless it's for the item just left.
- That a hold doesn't enter a group that was dark at its down, if the controls change during it, and
  that it still selects its item if they change in some other way.
- Whether a press that leaves the highlight where it is, such as a late `:next`, begins the quiet
  time.

tests/model.tests compares every call's outcome with a plain model, and tests/person.tests tries the
rules from a person's side. Both draw the screen, the settings, the timing, queued presses, holds,
changes of speed, and controls that are added, removed or disabled during a scan. tests/holds.tests
has examples of holds and quiet time, and tests/speed.tests of changing the speed.
tests/restarts.tests has examples and drawn cases of starts by the caller, and tests/dark.tests of
groups with nothing enabled.

Indexes and arithmetic that aren't proved safe are checked at run time.
