# Reviews

## 2027-01-07, at 9fe8b99
**No bug found.**

### What was tried
- A separate program that adds the package, against a model written for this review. It made 2
  million calls on 20,000 drawn screens, with every layout, tied places and counts, holds, stale
  stamps, updates and changes of speed. Every highlight, activation and deadline agreed.
- 200,000 controls in a grid, a pile, a row, a diagonal, an L, nested, and spread over all of Int,
  with counts up to 2^56. Each layout took under 3 s to make and scan into.
- README.md's three examples, which do what their comments say, and a dwell as long as the clock.
- The demo in a terminal: 600 presses within 2 ms of a deadline, a stall with a press waiting, and
  bytes that aren't UTF-8. No press was lost. A line over 1,024 bytes ends it with an error.

### For the owner to decide
Each of these was seen, and follows the rules as they're written, but could hurt someone. The screen
is a b c over d e f, by rows, and times are in ms. A scan starts at 0 with the default timing,
unless it says otherwise.

1. **A change to a faster speed can leave almost no time to choose the lit item.** With dwell 2000,
   first pause 800 and grace 400, tick at 2800, and change to 400, 100 and 50 at 2801. The bottom
   row is lit until 3201, but presses until 3199 enter the top row, so only those from 3200 to 3250
   are for it. The same change at 2800 keeps it lit until 3600. This bears on the open question in
   NOTES.md: should every such turn be counted from the end of the grace period?
2. **A switch that sticks, or whose up is lost, locks the person out.** After a down of `:next` at
   100, there's no deadline, and a minute later holds and presses of select are still ignored. It
   lasts until the caller passes that up, or calls `start` or `stop`. Should a hold time out?
3. **With no timer, someone with one switch can only choose the first thing that's lit.** Turn the
   timer off at 100, and their next two presses activate a. They can't step to a key that would
   turn it on again. README.md warns callers.
4. **A switch that chatters turns backing out into an activation.** With least hold 200, quiet time
   300 and back hold 2000, press at 100 to light a. Hold select from 600 to 3000, with the contact
   open from 1600 to 1605. That activates a, at 1600. Should so short a gap count as an up?
5. **A brush of one switch swallows a real press of another.** With those settings, hold `:next`
   from 400 to 450, and select from 420 to 900. Nothing happens.
6. **Restarting a scan during a long hold lets its release select.** With quiet time 300, back hold
   2000 and no least hold, go down at 100. The tick at 2100 ends the scan, and the caller starts
   another. The up at 2500 begins no quiet time, so a bounce from 2505 to 2510 enters the top row.
7. **Presses that piled up in a stall choose unseen.** From rest, presses stamped 0, 3000 and 6000
   and passed together activate a.
8. **One time from the future freezes the scanner.** After a tick stamped an hour ahead, `stop` and
   `start` don't help: presses are ignored, and the deadline is an hour away.
9. **A timing that keeps changing holds the highlight still.** A dwell that flips between 1000 and
   1001 once a second, as from a noisy dial, puts the deadline off each time.
10. **Drawing with `highlight().has(id)` for each control is slow on a large screen,** since each
    call lists the lit ids again. With `:groups(2)`, a frame took 0.9 s for 3,600 controls and 11 s
    for 10,000. Calling `highlight()` once for the frame took 5 ms and 70 ms. README.md shows the
    slow form.

## 2027-01-07, at 6193840
**One bug found.** Times are in ms, and a scan starts at 0 with the default settings, unless it says
otherwise.

### Bug: if the caller restarts a scan that has run out, a late press activates the wrong control
**Input.** One row, a b c. The caller keeps the highlight going, by calling `start` whenever a tick
ends the scan. That saves the person a press. The controls never change.

| Call | Outcome |
|-|-|
| `start` at 0 | a is lit |
| `tick` at 1500, 2500, 3500, 5000 and 6000 | c is lit for the second time, until 7000 |
| `tick` at 7000 | The scan ends |
| `start` at 7000 | a is lit |
| `press` at 7050 | **a is activated** |

**The right answer** is c. The timer left it 50 ms before, and the grace is 150. SPEC.md says that
"a press within the grace period selects the item just left", and so does rule 5 of NOTES.md, which
adds that the grace period carries over the end of a scan. README.md lists the rule as proved. None
of them makes an exception for `start`. Without the second `start`, the same press does activate c.

**What it did.** It activated a, with no warning. A hold from 7050 to 7120 does the same. With a b c
over d e f, a restart at 5000 and a press at 5050 enter the top row, in place of the bottom one. The
person sees what looks like any other return to the first item, but this one has no grace.

`start` has a claim that it forgets the item just left, and that suits a new screen. But a caller
who restarts the same screen isn't told, and nor is the owner.

### What else was tried
- Two scanners side by side, in a separate program, for 3.6 million steps on 30,000 drawn screens.
  The second had other units of length and time, another clock, scaled counts and a reversed list.
  It also got early ticks, repeated downs and ups, and refused or needless updates and changes of
  speed. Every outcome agreed.
- In that run, 34,927 late presses and holds with no restart all got the control just left. Of 4,420
  after a restart, 2,264 didn't, which is the bug above.
- A million choices on a keyboard of 60 keys, with new counts after each. All were right, memory
  stayed flat, and `expected_steps()` was the least that any order of those rows allows.
- Ids that are empty, a NUL, a megabyte long, or differ only in case or in how an accent is encoded.
- `stet release`, which passes, and catching a refusal from another package.
- Passing the same timing on every frame: under 1 ms a call with 10,000 controls, in each layout.
- The demo with piped and empty input, half a line waiting at a deadline, a suspend and resume, and
  a late press at the end of a scan.

### For the owner to decide
These follow the rules as they're written, and are numbered on from the last review's.

11. **A press that was meant for the old screen activates a control on the new one.** On a b c,
    `update` to x y z and `start` at 700, as README.md says to. A press at 701 activates x, which
    nobody could have seen yet. No setting prevents it, since only a press begins the quiet time.
    Should a new screen ignore presses for a moment?
12. **Disabling many controls can leave the screen dark for half a minute.** With four rows of ten,
    press at 100 to enter a row. Then `update` disables all forty, and adds a "cancel" key. Nothing
    is lit and select does nothing until the scan ends at 30100, unless the caller calls `start`.
    Should a scan end once none of its controls is enabled?
13. **A late press can activate a control that was never drawn lit.** On a b c, b is disabled during
    the scan, and its turn from 1500 is dark. An `update` enables it just before the tick at 2500,
    in the same frame. A press at 2600, with c lit, activates b.
14. **With `:by_position`, disabling one control changes what a learned press does.** On a b over
    c d, the first press enters the top row. If b was disabled before the scan, it activates a. With
    `:groups(2)` on a b c over d e f, disabling a and d turns the first group from a b d e into b c.
15. **Many `passes` trap a person in a wrong group.** It's the only setting that keeps a scan from
    resting, but it applies inside groups too. With 1000, leaving a row of three by waiting takes 58
    minutes. Callers who want an endless scan have to restart it, and so meet the bug above.
16. **Holding Enter in the demo types a run of letters.** Two seconds of key repeat typed 22 a's.
    It sets no `quiet_time`, and callers are likely to copy its loop.
