# Reviews

## 2027-01-09, at 4d8b700
One bug, in where a break is reported. I saw no delay, verdict, advice or exit code that breaks the rules in NOTES.md, and no panic. Unless it says otherwise, each case uses boards/delays.json and a tolerance of 3 ps, and is on top.

### Bug: a break at a junction is reported far away, at sound copper
This trace has a 1 µm nick at (10, 0), where a dead end leaves it:

```json
{"layer_depths_mm": {"top": 0},
 "groups": [{"name": "g", "tolerance_mm": 0.5, "tolerance_ps": 3, "signals": [{
   "name": "A",
   "sender": {"layer": "top", "at": [0, 0]},
   "receiver": {"layer": "top", "at": [30, 0]},
   "traces": [{"layer": "top", "from": [0, 0], "to": [10, 0]},
              {"layer": "top", "from": [10, 0], "to": [10, 40]},
              {"layer": "top", "from": [10.001, 0], "to": [30, 0]}]}]}]}
```

- **Right answer:** a place at the nick, such as (10, 0), which is what it prints without the dead end. The place is all that the designer gets to find a break too small to see. README.md, as reviewed, says that a nick anywhere in a route "has to be reported at the nick". NOTES.md warns of a dead end's tip only "if a long piece is missing".
- **What it did:** `A is broken: the copper from its sender stops at (10, 40) on top`, which is 40 mm from the break. BROKEN and exit code 1 are right.

An ordinary line to several chips does the same. Take a trace from the sender at (0, 0) to U2 at (90, 0), and a branch from (10, 0) to U1 at (10, 5). Start the branch at (10, 0.001), or put it and U1 on bottom and forget the via. Both print `stops at (90, 0) on top`. That's U2, which is properly joined, and 80 mm from the break. Nothing says that U1 is the one that's cut off.

These answers do follow NOTES.md's "tip of the sender's copper that's nearest", so a fix changes that rule too.

### For the owner to decide
These look deliberate, but could hurt. The first two end in "matched" and exit code 0, with no warning.

1. **A part on a dead end is silently left out.** This is NOTES.md's open question. Take two 30 mm lines, and give one a 9 ps resistor at the end of a 0.2 mm stub. Both show 177.000 ps. A part 1 µm past the receiver on the same trace is left out too, and so is one on the unused end of a via. The ticket says that a part's `ps` goes into the delay, and doesn't make this exception. A part that's off the copper is refused, but this misplaced one isn't.
2. **A receiver's name that's misspelled twice splits the comparison.** Two clocks reach `"U1"` at 177 ps, and two address lines reach `"U1 "`, with a trailing space, at 59 ps. All four pass, and the table shows `U1` on each of those rows. A clock that leaves out U1 altogether isn't noticed either, if two other signals have it.
3. **A part can't be put at most places on a slanted trace.** On (0, 0) to (30, 10), a part at (10, 3.333333) is refused with exit code 2, though no y with six places is nearer. It has to move to a place such as (9, 3), or the trace has to be split there.
4. **A sound signal can pass because its clock is broken.** A 30 mm line beside a broken 90 mm clock is listed under "pass only the timing check". The group is NOT MATCHED, so only the pass list misleads.

I also tried the gaps that the owner has already settled, and they behave as NOTES.md says. Two signals that short both pass, equal slanted routes can fail a tolerance of 0, and one missing passage delay hides the whole report.

One figure is loose, and no real board could meet it. NOTES.md says that a route of over 9 ms is refused, but one of 9.1 ms is reported. One of 9.3 ms is refused.

### What I tried
- A separate model in exact fractions, on 1,000 generated boards with about 62,000 signals. They had any angle, 2 to 5 layers, up to five receivers, parts on pads, vias and dead ends, grids from 1 nm to 80 mm, and the largest coordinates. Every table row, line of advice and exit code agreed. It checked a fault's kind, but not its place.
- About 75 odd numbers, names and files, including repeated keys, nulls, a byte-order mark, UTF-16, and a file that's cut short or doubled.
- Pipes, links, swapped arguments, closed output, a missing `.foreign` folder, and a stray json.py or copper_check.py in the working folder.
- Large boards: 100,000 signals in one group, 2,000 signals with 36 receivers and 36 parts each, 5,000 receivers on stubs, and 100,000 parts at one place. The slowest took 5.5 s, and none used over 730 MB.
