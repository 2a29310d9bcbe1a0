# Reviews

## 2027-01-07, at 9fe8b99
**No bug found.**

### What was tried
- A separate program that adds the package, against a model written for this review. It made 2
  million calls on 20,000 drawn screens, with every layout, tied places and counts, holds, stale
  stamps, updates and changes of speed. Every highlight, activation and deadline agreed.
- 200,000 controls in a grid, a pile, a row, a diagonal, an L, nested, and spread over all of Int,
  with counts up to 2^56. Each layout took under 3 s to make and scan into.
- README.md's three examples, which do what their comments say, and a dwell as long as the clock.
- The demo in a terminal: 600 presses within 2 ms of a deadline, a stall with a press waiting, and
  bytes that aren't UTF-8. No press was lost. A line over 1,024 bytes ends it with an error.

### For the owner to decide
Each of these was seen, and follows the rules as they're written, but could hurt someone. The screen
is a b c over d e f, by rows, and times are in ms. A scan starts at 0 with the default timing,
unless it says otherwise.

1. **A change to a faster speed can leave almost no time to choose the lit item.** With dwell 2000,
   first pause 800 and grace 400, tick at 2800, and change to 400, 100 and 50 at 2801. The bottom
   row is lit until 3201, but presses until 3199 enter the top row, so only those from 3200 to 3250
   are for it. The same change at 2800 keeps it lit until 3600. This bears on the open question in
   NOTES.md: should every such turn be counted from the end of the grace period?
2. **A switch that sticks, or whose up is lost, locks the person out.** After a down of `:next` at
   100, there's no deadline, and a minute later holds and presses of select are still ignored. It
   lasts until the caller passes that up, or calls `start` or `stop`. Should a hold time out?
3. **With no timer, someone with one switch can only choose the first thing that's lit.** Turn the
   timer off at 100, and their next two presses activate a. They can't step to a key that would
   turn it on again. README.md warns callers.
4. **A switch that chatters turns backing out into an activation.** With least hold 200, quiet time
   300 and back hold 2000, press at 100 to light a. Hold select from 600 to 3000, with the contact
   open from 1600 to 1605. That activates a, at 1600. Should so short a gap count as an up?
5. **A brush of one switch swallows a real press of another.** With those settings, hold `:next`
   from 400 to 450, and select from 420 to 900. Nothing happens.
6. **Restarting a scan during a long hold lets its release select.** With quiet time 300, back hold
   2000 and no least hold, go down at 100. The tick at 2100 ends the scan, and the caller starts
   another. The up at 2500 begins no quiet time, so a bounce from 2505 to 2510 enters the top row.
7. **Presses that piled up in a stall choose unseen.** From rest, presses stamped 0, 3000 and 6000
   and passed together activate a.
8. **One time from the future freezes the scanner.** After a tick stamped an hour ahead, `stop` and
   `start` don't help: presses are ignored, and the deadline is an hour away.
9. **A timing that keeps changing holds the highlight still.** A dwell that flips between 1000 and
   1001 once a second, as from a noisy dial, puts the deadline off each time.
10. **Drawing with `highlight().has(id)` for each control is slow on a large screen,** since each
    call lists the lit ids again. With `:groups(2)`, a frame took 0.9 s for 3,600 controls and 11 s
    for 10,000. Calling `highlight()` once for the frame took 5 ms and 70 ms. README.md shows the
    slow form.
