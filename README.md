# trace-delay

Checks that related signals on a board arrive together. It traces each signal from its sender to each of its receivers, adds up your delays for the layers, vias and parts on that route, and says how much trace each early signal needs. It also calls the older Python checker, which adds up all of a connection's copper, and compares the two pass lists.

## Running it
Building needs Python 3.11 or later and a C compiler. Keep the program and its `.foreign` folder together.

    stet build -o tmp/trace-delay
    tmp/trace-delay boards/memory.json boards/delays.json

On that made-up board, a dead end hides that DQ1 is short. The report begins and ends like this:

    data: NOT MATCHED within 3.000 ps
      signal  copper mm  old check  path mm  delay ps  early ps  timing
      DQ0        40.000  pass        40.000   236.000     0.000  pass
      DQ1        40.000  pass        34.000   200.600    35.400  EARLY
      DQ1 needs another 5.492 to 6.000 mm on top
    ...
    pass both checks (3): DQ0, DQS_P, CK_N
    pass only the old check (2): DQ1, DQS_N
    pass only the timing check (1): CK_P
    fail both checks (0)

A signal passes if it arrives no more than `tolerance_ps` before the latest in its group, leaving out any that are broken or looped. The shorter length brings it into tolerance, and the longer one brings it level with the latest. boards/faults.json has broken and looped connections, and boards/matched.json passes.

The exit code is 0 if every group is matched, 1 if one isn't, 2 for a mistake in the arguments or files or a missing `.foreign` folder, and 3 if the old checker failed or the report couldn't be written.

The old checker also runs alone: `python3 legacy/copper_check.py boards/memory.json`.

## The place of a break
A broken signal has two sides: the copper that's joined to its sender, and all the copper and receivers that aren't. A *tip* is an end of a trace or via that no other copper meets, unless the sender is there. A receiver that's cut off is a tip too.

Each tip is paired with the nearest point of the other side, which may be partway along a trace or via, and has its coordinates rounded down to nanometers. The report takes the pair that's closest together, counting depth, in whole nanometers rounded down.

    A0 is broken: the copper from its sender stops at (59.999, 0) on top, short of U1, U2
    DQ0 is broken: the copper at (50, 0.001) on top isn't joined to its route

If a receiver is cut off, "stops at" names the pair's point on the sender's side, and a signal with `receivers` lists those that are cut off. Otherwise "the copper at" names the pair's other point. A tie goes to a pair whose tip is on the sender's side, and then to the named place with the least x, then y, then depth. A sender that touches no copper is named itself.

The file can't always tell what you meant to draw. **The place can be elsewhere if the break has no tip, or if the sides come as close somewhere else.** For example, a via that's forgotten where two traces cross leaves no tip.

## Several receivers
A line that visits several chips gives `receivers` in place of `receiver`, and is matched at each chip. This is A0 of the made-up boards/address.json. It starts 4 mm nearer the chips than the clock does, and passes through U1 on its way to U2.

```json
{
  "name": "A0",
  "sender": {"layer": "top", "at": [4, 5]},
  "receivers": [
    {"name": "U1", "layer": "top", "at": [30, 5]},
    {"name": "U2", "layer": "top", "at": [45, 5]}
  ],
  "traces": [{"layer": "top", "from": [4, 5], "to": [45, 5]}]
}
```

With boards/delays.json, that board's report begins:

    address: NOT MATCHED within 3.000 ps
      signal  receiver  copper mm  old check  path mm  delay ps  early ps  timing
      CK      U1           45.000  pass        30.000   177.000     0.000  pass
      CK      U2           45.000  pass        45.000   265.500     0.000  pass
      A0      U1           41.000  fail        26.000   153.400    23.600  EARLY
      A0      U2           41.000  fail        41.000   241.900    23.600  EARLY
      A1      U1           43.500  fail        26.000   153.400    23.600  EARLY
      A1      U2           43.500  fail        43.500   256.650     8.850  EARLY
      A0 needs another 4.000 mm on top, in the section for U1, U2
      A1 needs another 1.500 mm on top, in the section for U1, U2
      A1 would still be 14.750 ps early at U1

Signals are compared at each receiver's name, and have to pass at all of theirs. A group uses one form throughout. If it has several signals, a name that only one of them has is refused, since it's probably misspelled.

A signal's routes divide into sections at each receiver, and wherever two of them part. Length that's added in a section delays all the receivers that it leads to. Add all of a signal's lengths, each on its layer and in its own section: "the section for U1, U2" is the copper that leads to those two and no others.

Advice never moves the latest arrival. So "would still be" can mean that the signal has to be rerouted, or that other signals have to be lengthened. Here, any more length before U1 would make A1 the latest at U2.

## Resistors and connectors
A signal may list the `parts` that hold it up, with `receiver` or `receivers`. This is DQ0 of the made-up boards/resistor.json. A part isn't copper and joins nothing, so the trace is drawn through it.

```json
{
  "name": "DQ0",
  "sender": {"layer": "top", "at": [0, 0]},
  "receiver": {"layer": "top", "at": [30, 0]},
  "traces": [{"layer": "top", "from": [0, 0], "to": [30, 0]}],
  "parts": [{"name": "R12", "layer": "top", "at": [12, 0], "ps": 9}]
}
```

DQ1 is just as long, but has no resistor:

    data: NOT MATCHED within 3.000 ps
      signal  copper mm  old check  path mm  delay ps  early ps  timing
      DQ0        30.000  pass        30.000   186.000     0.000  pass
      DQ1        30.000  pass        30.000   177.000     9.000  EARLY
      DQ1 needs another 1.017 to 1.525 mm on top

A part's `ps` counts once at each receiver whose route passes it, even at a pad, a corner or a via. So a part between two chips delays only the second, and **a part on a dead end adds nothing.** `ps` is from 0 to 1,000,000, with up to 3 decimal places.

Several parts may share a place, and different signals' parts may share a name. A part is refused if its signal has another with that name, if the board lacks its layer, or if it isn't on a center line of its signal's copper. In that last case, a broken or looped signal has its fault reported instead.

## The files
A board gives each layer's depth, and groups of signals. Lengths are in millimeters, with up to 6 decimal places, and within 1,000 mm of the origin. `tolerance_mm` is for the old checker.

```json
{
  "layer_depths_mm": {"top": 0, "bottom": 1.6},
  "groups": [{
    "name": "clock", "tolerance_mm": 0.5, "tolerance_ps": 3,
    "signals": [{
      "name": "CK",
      "sender": {"layer": "top", "at": [0, 0]},
      "receiver": {"layer": "bottom", "at": [20, 5]},
      "traces": [{"layer": "top", "from": [0, 0], "to": [20, 5]}],
      "vias": [{"at": [20, 5], "from": "top", "to": "bottom"}]
    }]
  }]
}
```

The name of a layer, group, signal, receiver or part may have spaces inside it, but is refused if it begins or ends with one. Names that differ in any other way, such as `u1` and `U1`, are different.

Traces are straight, at any angle. A signal's copper joins wherever center lines touch or cross on one layer, and a via joins every layer that it spans.

The delays are in picoseconds, with up to 3 decimal places. Each of the board's layers needs one, and so does each pair of layers that a route passes between.

```json
{
  "layers_ps_per_mm": {"top": 5.9, "bottom": 5.9},
  "passages": [{"between": ["top", "bottom"], "ps": 11.5}]
}
```

## What's proved
The proofs start from the board and delays as they were read, and end at the results and the exit code. Reading the files is only tested, and so is turning the results into the report's words and figures. It isn't proved that the program always finishes without a panic.

Copper means one signal's center lines, at any angle and with exact crossings, and copper that's drawn twice counts once. So a short between two signals isn't seen, and nor are traces that touch only at their edges. A signal is *sound* if it's neither broken nor looped. The exact definitions are in src/ways.stet.

- **Gaps and loops.** A signal is called looped exactly when its copper has a loop. Otherwise it's called broken exactly when a receiver, or some of the copper, isn't joined to the sender. Neither kind passes, and its group isn't matched. The receivers that are found to be cut off are exactly those that aren't joined to the sender, in their listed order. Writing their names after "short of" is only tested. It isn't proved that the place given is near the fault.
- **Routes.** A sound signal's route to each receiver is the only way there from its sender. That route, and so its delay, is exactly what it would be if that were its only receiver.
- **Dead ends.** Adding copper to a sound signal leaves its routes and delays exactly as they were, unless it makes a loop or isn't joined on. Parts that are only on the new copper change nothing either.
- **Delays.** A signal's delay at a receiver is the sum of your figures for the stretches, passages and parts on its route there, with each stretch rounded down to a nanometer. Each part on the route counts once, and no other part counts. Once the files are read, the timing check only refuses a board if a route lacks a figure, or is too long to add up.
- **Parts.** Parts never change a route's path, the sections, a fault or its place. The check for misplaced parts refuses a signal exactly when it's sound and has a part that's off its copper. So it accepts a part on a dead end.
- **Matching.** A sound signal passes exactly when it's within its group's tolerance of the latest arrival at each of its receivers. The latest is taken among the group's sound signals that have a receiver with exactly that name. So two signals that pass are never further apart than the tolerance at a receiver that both have.
- **Order and direction.** Reordering or reversing a signal's segments, or reordering its parts, gives the same routes and sections, or the same fault at the same place. If both versions of the board get a report, it's the same report and exit code, provided that the old checker gives both the same answer.
- **The exit code.** After a report, it's 0 if every group is matched, and 1 if one isn't. The old checker's answer never changes a verdict.
- **Advice for one receiver.** Given how early a signal is and a layer's delay, the advised range has exactly the lengths, in whole micrometers, that bring it into tolerance without making it later than the latest. When there are none, the report says "just under", and that's only tested.
- **Advice by section.** Given a signal's sections and how early it is at each receiver, adding all the advised lengths never makes it later than the latest. It's then within tolerance at every receiver but those listed as "would still be" early, and those really are. Each length delays at least one receiver that was early. Finding the sections is only tested, and so is that each one gets all the length that it should.

## What's checked on every run
- A library's search finds the path, and the program checks that it is one, or panics. The proofs about routes rest on that check. That the search always succeeds is only tested.
- Each segment stays on one layer or goes straight down. The board's file has no way to give another kind.
- The Python checker answered for the board's signals. It runs in a sandbox.

## What's only tested
- Reading the two files, including which names and receivers are refused, a part's name, layer and limits, and that the reader checks where each signal's parts are. So is that the reader and the Python checker ignore order and direction, and that the Python checker ignores parts. Generated boards are shuffled and run through the whole command, with the real Python.
- The report's words, rounding, path lengths and pass lists, and that the advice is worked out from the right "early ps", tolerance and layer. The whole report is compared with a plain model on generated boards.
- The sections, their layers and their order. A model checks them on generated drawings at any angle. Another checks the table and the advice on generated lines that visit several chips, and that advice is then added to the copper and checked again.
- The place that's given for a fault. Two separate models check it, and the routes too, on thousands of generated drawings. One walks a grid at multiples of 45°. The other takes any angle, out to the largest coordinates, and works out a break's exact place by the rule above. Generated drawings are also nicked partway along their routes and at each junction, corner and pad, and have their receivers moved just off the copper. Each of those has to be reported where it was made.
- The Python checker's totals and verdicts, and exit codes 2 and 3.

A board of 2,000 signals and 250,000 segments takes a second or two. The time for one signal can grow with the square of its segments. A meander of 30,000 takes up to two seconds, and 30,000 that all fan out from one point take over twenty. A signal's time and memory also grow with its receivers times its segments. Two such meanders take under two seconds with 200 receivers each, but about ten seconds and 2.7 GB with 2,000. Time also grows with a signal's parts times its segments, and 20,000 parts on one such meander take about two seconds.
