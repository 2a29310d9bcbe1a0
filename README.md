# switchscan
This package lets someone operate any set of controls with one or two switches. A highlight moves
over groups of controls, and the person presses when it reaches the one they want. Your program
supplies the controls, the presses and the time. Each call returns what to highlight, what to
activate and when to call again.

## A first scan
Make a program, and add the package to it. DIR stands for the folder that holds this page.

```sh
stet new chooser tool empty
cd chooser
stet add DIR access/switchscan
```

Put this in src/main.stet, and run it with `stet run src/main.stet`. It prints `no`.

```stet
import access/switchscan { Control, Rect, Scanner }

fn main() {
  var controls: List<Control> = [
    Control { id: "yes", bounds: Rect { x: 0, y: 0, width: 80, height: 40 }, uses: 3 },
    Control { id: "no", bounds: Rect { x: 90, y: 0, width: 80, height: 40 }, uses: 5 },
    Control { id: "help", bounds: Rect { x: 0, y: 50, width: 170, height: 40 } },
  ]
  var scanner = Scanner(controls)

  // These times are made up. Pass the time of each real press, and tick at each `deadline`.
  began = Clock.monotonic()
  _ = scanner.press(began)                // Lights the top row.
  _ = scanner.press(began + 500ms)        // Lights "no", which is used most.
  _ = scanner.tick(began + 2s)            // Lights "yes".
  outcome = scanner.press(began + 2.1s)   // This is a little late, so it's still for "no".

  if outcome.activated is some(id) {
    Console.print(id)
    for edit control in controls {
      if control.id == id { control.uses += 1 }
    }

    _ = scanner.update(controls)  // The next scan uses the new counts.
  }
}
```

A press that comes just after the highlight has moved on is still for the item just left. That
moment is called the grace period.

For a real event loop, read demo/main.stet. It's a keyboard in the terminal, whose switch is the
Enter key. In this folder, build it with `stet build demo/main.stet -o tmp/demo`, and run
`tmp/demo`.

## Calls and settings
| Call | What it does |
|-|-|
| `Scanner(controls, settings)` | Makes a scanner, at rest. It fails on a repeated id or a bad setting. |
| `press(now)` | Starts a scan, enters the lit group, or activates the lit control and ends the scan. |
| `press(now, :next)`, `press(now, :back)` | Steps the highlight, or leaves the group, for a second switch. Leaving the outermost group ends the scan. |
| `down(now)`, `up(now)` | In place of `press`, report a switch going down and coming up. They take `:next` or `:back` too. |
| `tick(now)` | If the deadline has come, moves the highlight on, or backs out of a long hold. |
| `update(controls)` | Replaces the controls or their counts, and doesn't move the highlight. It fails on a repeated id, and then changes nothing. |
| `set_timing(now, timing)` | Changes the speed, or with `none` turns the timer off, and keeps the person's place. It fails on a bad timing. |
| `start(now)`, `stop()` | Begin a new scan without a press, or end the current one. |
| `highlight()`, `deadline()`, `is_scanning()` | Say how things stand. A highlight's `has(id)` tests one control. |
| `expected_steps()` | Gives the mean turns of the highlight for each choice, for comparing layouts. |

| Setting | Default | Meaning |
|-|-|-|
| `layout` | `:rows` | A row and then a control, `:linear` for one control at a time, or `:groups(n)` for nested patches of the screen, at most n at each level. |
| `order` | `:by_usage` | The most used item comes first in each group. `:by_position` never reorders. |
| `passes` | 2 | How often the highlight goes through a group before it backs out. After the outermost, it rests. |
| `timing.dwell` | 1s | How long each item is lit. |
| `timing.first_pause` | 500ms | How much longer a first item is lit. |
| `timing.grace` | 150ms | How long a press still counts for the item just left, or is ignored after `start`. It has to be less than `dwell`. |
| `least_hold` | 0s | A switch that comes up sooner was only brushed, and does nothing. |
| `quiet_time` | 0s | For this long after a press takes effect, any hold or press that begins is ignored. |
| `back_hold` | none | Holding select this long is a press of `:back`. It has to be longer than `least_hold`. |

For two switches and no timer, use `Settings { timing: none, passes: 1 }`, with `:next` and
`:select`.

## Restarts and new screens
To keep the highlight going, call `start` as soon as a call ends the scan. For a new screen, call
`update` and then `start`.

- Every `start` begins a grace period. A press or hold that begins in it is ignored whole, unless
  it's for the item just left, since the person can't have seen what's lit. It doesn't put off the
  deadline. A scan that a press starts has none.
- If the new scan has the same controls in the same groups and order, a grace period that's running
  goes on to its own end, so a late press still gets the item just left. `stop` ends it.
- **With `timing: none` there's no grace.** A press that was meant for the old screen can then
  select the first item of the new one. The same goes for a grace of `0s`.
- If `update` leaves no enabled control in the group that the highlight is in, the next move by the
  timer or `:next` backs out of it. From the outermost group, that ends the scan.

## Tremor, bounce and long holds
If you can see a switch come up, pass every `down` and `up` just as it comes, bounce and key repeat
included, and let the person choose the three hold settings. They work with or without a timer.

```stet
settings = Settings { least_hold: 200ms, quiet_time: 300ms, back_hold: 2s }
var scanner = Scanner(controls, settings)
_ = scanner.start(began)            // Lights the top row.
_ = scanner.down(began + 400ms)
_ = scanner.up(began + 450ms)       // This was a brush, and does nothing.
_ = scanner.down(began + 1.4s)      // Aims at the top row. The highlight waits.
_ = scanner.up(began + 1.7s)        // Enters it. It's quiet for the next 300ms.
_ = scanner.down(began + 2.5s)      // The deadline is now the back hold's.
_ = scanner.tick(began + 4.5s)      // Backs out, so the person sees that they can let go.
_ = scanner.up(began + 5s)          // The top row's turn begins.
```

- A hold is aimed at its down, and takes effect at its up, so it's `up` that returns an activation.
- Reset your timer from every call's `deadline`. With a back hold there can be one even between
  scans or with `timing: none`, and after a brush it may already be past, so tick at once.
- Quiet time is never taken out of a turn. The dwell is counted from its end.
- `start` and `stop` cancel a hold, even one that began in a grace period, unless it has backed out.
  Then whatever is lit waits for the up, which begins its turn and the quiet time.
- If you can't see a switch come up, call `press`, and set `quiet_time` to absorb bounce and tremor.
  The least hold and the back hold don't apply to it, and it's ignored during a hold.

## Changing the speed
Call `set_timing` whenever you like, as when a helper moves a slider or the person chooses a
"slower" key. The item that's lit stays lit, and gets a full turn at the new speed, counted from the
change. The scan goes on in the same group and pass, and later scans use the new timing too.

```stet
slow = Timing { dwell: 2s, first_pause: 800ms, grace: 400ms }
var scanner = Scanner(controls)
_ = scanner.start(began)                     // Lights the top row, until 1.5s.
_ = scanner.set_timing(began + 700ms, slow)  // It's still lit, now until 3.5s.
_ = scanner.set_timing(began + 900ms, slow)  // That's already in force, so nothing changes.
_ = scanner.set_timing(began + 1s, none)     // With no timer, it waits for a switch.
```

- Reset your timer from the `deadline` that it returns. Between scans, a change starts nothing.
- You may pass the timing on every frame. Each different one begins the turn again, so the highlight
  waits while a slider is being dragged.
- It fails with the `BadSetting` that a new scanner would, and then nothing changes. The grace has
  to be less than the dwell, so a slider for the dwell may have to lower the grace too.
- A grace period, a hold or a quiet time that's under way goes on as it was. The full turn is
  counted from the end of that grace period or quiet time, even for a scan that you start in that
  period.
- With no timer, only `:next` steps the highlight, so don't offer that to someone with one switch.

## Time
A scanner has no clock, and can't tell what you've drawn, so:
- Pass reports in the order that they were made, and pass any that are waiting before you call
  `tick`, `update`, `set_timing` or `stop`. A tick at the back hold backs out, even if an `up` is
  still waiting.
- Presses that piled up while your program was stalled count as if each had been handled at once, so
  the later ones may choose unseen.
- Take every time from one clock. A scanner's time never goes back, so one that's too far ahead
  holds up scanning until the clock reaches it, or you make a new scanner.

## Limits
- Call `highlight()` once for a frame, and ask its result about each control. Every call lists the
  lit ids again, so `highlight().has(id)` is slow if you repeat it for each control of a large
  screen.
- An up ends a hold however short the gap, so a switch that chatters in a back hold can activate a
  control.
- A switch that's stuck, or only brushed, blocks the others while it's down. It's down until you
  report its `up`. If you might miss that, as when your window loses focus, call `stop` and then
  `up` for each switch.
- `passes` applies inside groups too, so a large number keeps a person in a wrong group. Make an
  endless scan by restarting it instead.
- Disabling a control can regroup the next scan, even with `:by_position`.
- The demo can't see a key come up, so holding Enter types a run of letters.

NOTES.md has the rules that must always hold, and the finer points that this page leaves out.

## What's proved
`stet prove` proves these for any controls and settings, in calls that return. The first three are
about a person who begins with no switch down, and presses once any grace period and quiet time are
over, while the controls and the speed stay the same. Those about grace periods, holds and full
turns leave out times at the very end of the clock's range.

| Rule | Where its proof is |
|-|-|
| Every enabled control can be reached, in this scan or the next. | proofs/reaching.stet |
| Waiting or stepping leaves any group within its `passes`, and activates nothing. | proofs/leaving.stet |
| Choosing each control as often as it's been used, each time in a new scan, takes no more steps by usage than by position. | proofs/steps.stet |
| With `:by_usage`, each control stays in its group, and the most used item comes first. | scan/plan.stet |
| A scan keeps its ids, groups and order until it ends or you call `start`. | `Scanner` in switchscan.stet |
| If no hold is under way, a press in the grace period of the timer's move is for the item just left. | proofs/late_presses.stet |
| Such a press does the same after any number of restarts of the same screen. | proofs/restarts.stet |
| A restart's screen counts as the same just when its ids, groups and order are. | scanner/moves.stet, scan/tree.stet |
| No press or hold that begins in the grace of a `start` moves the highlight or activates, unless it's for the item just left. | proofs/restarts.stet |
| A hold makes one move at most, from the item that it was aimed at. A brush makes none, if its up is passed before any later tick. | proofs/holds.stet |
| A press or a hold that begins in quiet time, or during another hold, is ignored. | `press`, `down` and `up` in switchscan.stet |
| Only select activates, and only a control that's enabled. | `press`, `up` and the other calls in switchscan.stet |
| A change of speed keeps the person's place. With a timer and no hold, it leaves a whole dwell in which to choose the lit control. | `set_timing` in switchscan.stet, proofs/speed.stet |
| Only a repeated id or a bad setting is refused, and a refusal changes nothing. | `new`, `update` and `set_timing` in switchscan.stet |

The claims at the top of each call say more, such as what each deadline is. Indexes and arithmetic
that aren't proved safe are checked at run time.

## What's only tested
- The layout is only tested. That's which controls share a row or a patch, their order by position,
  the size of the groups, and that counts affect none of those.
- So are the finer points of usage: that ties stay in order of position, that new counts give an
  order no worse than the old one, and that `expected_steps()` is the mean that a person takes.
- It's only tested that a group with an enabled control gets all of its `passes`, that a scan which
  a press starts has no grace period, and that a hold doesn't enter a group that was dark at its
  down.
- So are the order of the ids in a lit group, which `BadSetting` a refusal gives, and any other rule
  that no claim states.

`stet test` runs the tests. tests/model.tests compares every call's outcome with a slow, plain
model, and tests/person.tests tries the rules from a person's side. Both draw their screens,
settings and events as tests/drawn.tests says. The other tests are mostly examples.

## Where the code is
switchscan.stet has the public calls, and scanner/ has their private helpers. The modules in scan/
each do one job. For instance, scan/timeline.stet decides whom a press is for and when a turn is
counted from, and scan/plan.stet makes the groups and their order.
