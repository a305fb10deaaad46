# Reviews

## 2027-01-09, at 4d8b700
One bug, in where a break is reported. I saw no delay, verdict, advice or exit code that breaks the rules in NOTES.md, and no panic. Unless it says otherwise, each case uses boards/delays.json and a tolerance of 3 ps, and is on top.

### Bug: a break at a junction is reported far away, at sound copper
This trace has a 1 µm nick at (10, 0), where a dead end leaves it:

```json
{"layer_depths_mm": {"top": 0},
 "groups": [{"name": "g", "tolerance_mm": 0.5, "tolerance_ps": 3, "signals": [{
   "name": "A",
   "sender": {"layer": "top", "at": [0, 0]},
   "receiver": {"layer": "top", "at": [30, 0]},
   "traces": [{"layer": "top", "from": [0, 0], "to": [10, 0]},
              {"layer": "top", "from": [10, 0], "to": [10, 40]},
              {"layer": "top", "from": [10.001, 0], "to": [30, 0]}]}]}]}
```

- **Right answer:** a place at the nick, such as (10, 0), which is what it prints without the dead end. The place is all that the designer gets to find a break too small to see. README.md, as reviewed, says that a nick anywhere in a route "has to be reported at the nick". NOTES.md warns of a dead end's tip only "if a long piece is missing".
- **What it did:** `A is broken: the copper from its sender stops at (10, 40) on top`, which is 40 mm from the break. BROKEN and exit code 1 are right.

An ordinary line to several chips does the same. Take a trace from the sender at (0, 0) to U2 at (90, 0), and a branch from (10, 0) to U1 at (10, 5). Start the branch at (10, 0.001), or put it and U1 on bottom and forget the via. Both print `stops at (90, 0) on top`. That's U2, which is properly joined, and 80 mm from the break. Nothing says that U1 is the one that's cut off.

These answers do follow NOTES.md's "tip of the sender's copper that's nearest", so a fix changes that rule too.

### For the owner to decide
These look deliberate, but could hurt. The first two end in "matched" and exit code 0, with no warning.

1. **A part on a dead end is silently left out.** This is NOTES.md's open question. Take two 30 mm lines, and give one a 9 ps resistor at the end of a 0.2 mm stub. Both show 177.000 ps. A part 1 µm past the receiver on the same trace is left out too, and so is one on the unused end of a via. The ticket says that a part's `ps` goes into the delay, and doesn't make this exception. A part that's off the copper is refused, but this misplaced one isn't.
2. **A receiver's name that's misspelled twice splits the comparison.** Two clocks reach `"U1"` at 177 ps, and two address lines reach `"U1 "`, with a trailing space, at 59 ps. All four pass, and the table shows `U1` on each of those rows. A clock that leaves out U1 altogether isn't noticed either, if two other signals have it.
3. **A part can't be put at most places on a slanted trace.** On (0, 0) to (30, 10), a part at (10, 3.333333) is refused with exit code 2, though no y with six places is nearer. It has to move to a place such as (9, 3), or the trace has to be split there.
4. **A sound signal can pass because its clock is broken.** A 30 mm line beside a broken 90 mm clock is listed under "pass only the timing check". The group is NOT MATCHED, so only the pass list misleads.

I also tried the gaps that the owner has already settled, and they behave as NOTES.md says. Two signals that short both pass, equal slanted routes can fail a tolerance of 0, and one missing passage delay hides the whole report.

One figure is loose, and no real board could meet it. NOTES.md says that a route of over 9 ms is refused, but one of 9.1 ms is reported. One of 9.3 ms is refused.

### What I tried
- A separate model in exact fractions, on 1,000 generated boards with about 62,000 signals. They had any angle, 2 to 5 layers, up to five receivers, parts on pads, vias and dead ends, grids from 1 nm to 80 mm, and the largest coordinates. Every table row, line of advice and exit code agreed. It checked a fault's kind, but not its place.
- About 75 odd numbers, names and files, including repeated keys, nulls, a byte-order mark, UTF-16, and a file that's cut short or doubled.
- Pipes, links, swapped arguments, closed output, a missing `.foreign` folder, and a stray json.py or copper_check.py in the working folder.
- Large boards: 100,000 signals in one group, 2,000 signals with 36 receivers and 36 parts each, 5,000 receivers on stubs, and 100,000 parts at one place. The slowest took 5.5 s, and none used over 730 MB.

## 2027-01-09, second review, at 718d67d
One more bug, again in where a break is reported. The bug above is still there. I saw no wrong delay, verdict, advice or exit code, and no panic. The cases use boards/delays.json, and are on top unless they say otherwise.

### Bug: a trace that stops just short of a T is reported at another branch's tip
This trunk ends 1 µm short of the bar that feeds two chips, and has a dead end:

```json
{"layer_depths_mm": {"top": 0},
 "groups": [{"name": "g", "tolerance_mm": 0.5, "tolerance_ps": 3, "signals": [{
   "name": "A",
   "sender": {"layer": "top", "at": [0, 0]},
   "receivers": [{"name": "U1", "layer": "top", "at": [60, 40]},
                 {"name": "U2", "layer": "top", "at": [60, -40]}],
   "traces": [{"layer": "top", "from": [0, 0], "to": [59.999, 0]},
              {"layer": "top", "from": [60, -40], "to": [60, 40]},
              {"layer": "top", "from": [35, 0], "to": [35, 10]}]}]}]}
```

- **Right answer:** `stops at (59.999, 0) on top`, which is what it prints without the dead end. That's the only break, and with it closed the group is matched. NOTES.md warns of a dead end's tip only "if a long piece is missing".
- **What it did:** `A is broken: the copper from its sender stops at (35, 10) on top`, which is sound copper 27 mm from the break. BROKEN and exit code 1 are right.

It names (35, 10) too if a third receiver is there, if the bar is drawn as two halves, or if the trunk is whole, the bar and both chips are on bottom, and the via is forgotten.

This needs a test of its own. In the first review's cases, the sender's copper has no tip at the break. Here it has one, and it's passed over, so a fix for those may leave this. It too follows NOTES.md's rule about the nearest tip.

### For the owner to decide
These look deliberate, or are gaps that README.md names, but could hurt.

1. **Loose copper is often named by its far end.** Take a route from (0, 0) to (60, 0), and a dead end (50, 0.001), (50, 5), (2, 5) that just misses it. The report says `the copper at (2, 5) on top isn't joined to its route`. That's true, but 48 mm from the break. The mirror image is reported at the break.
2. **A misplaced receiver is reported as a break at another one.** On a whole trace from (0, 0) to U2 at (90, 0), put U1 at (10, 0.001), or at (10, 0) on bottom. Both print `stops at (90, 0) on top`, and nothing points to U1. So does U1 at (10, 3.333333) on a trace to U2 at (90, 30), where it names (90, 30), though no y with six places is nearer the trace. A part that's off the copper is named.
3. **A part where a branch starts also delays the chips that aren't on that branch.** Take a trace from (0, 0) to U2 at (30, 0), and a branch from (10, 0) to U1 at (10, 5). A 9 ps resistor for U1 at (10, 0) makes U2 186.000 ps. At (10, 0.001), U2 is 177.000 ps. NOTES.md says so, but the report doesn't show which parts it counted, so a designer who meant the second can't see the slip.

### What I tried
- The places of faults, which the first review's model left out, on 30,000 generated trees with three layers, up to three receivers and one edit each. All 5,652 loops were named at a place on the loop, and all 2,957 nicks partway along a route's trace at the nick. But the place was away from the break for 863 of 5,925 nicks at the end of a route's trace, 2,453 of 4,104 missing vias, and 5,127 of 9,796 pieces of loose copper. So a forgotten via shows these two bugs often.
- Following the advice, on 9,000 generated signals with branches, vias, parts and tolerances from 0 to 40 ps. I drew all 11,180 lengths as meanders and ran the board again. The latest arrival never moved, every "would still be" was exact, and no more length was asked for.
- 2,354 one-value changes to the two files, at every field: wrong shapes, escaped and repeated keys, half a surrogate pair, and numbers of 5,000 digits. Each got a report or a plain refusal, and the Python checker never failed on a file that the reader took.
- Running it by a link, from PATH, from a moved folder, from one with spaces in its name, with an empty or misleading Python environment, with closed streams, on one core, and 60 at once.
- Other large shapes: a 457 MB file of 1.2 million segments, 50,000 groups, 200 layers, 100,000 vias, a spiral of 100,000 segments, 300,000 copies of one trace, and a broken line with 60,000 dead ends. The slowest took 8 s, and none used over 2.4 GB.
