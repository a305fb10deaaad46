# trace-delay

Related signals on a circuit board have to arrive at nearly the same moment. trace-delay is a command that tells a board's designer which ones don't, and how much trace to add to each one that's early.

It follows each signal from its sender to its receiver, and adds up your delays for the layers and vias on that route. The layout team's older Python checker adds up all of a signal's copper instead, even dead ends that the signal never travels along. The report shows both answers side by side.

## Running it
You need Stet, Python 3.11 or later and a C compiler. From this folder, build the program, and then give it a board's file and a file of delays:

    stet build -o tmp/trace-delay
    tmp/trace-delay boards/dead_end.json boards/delays.json

The second command prints this:

```
data: NOT MATCHED within 3.000 ps
  signal  copper mm  old check  path mm  delay ps  early ps  timing
  DQ0        40.000  pass        40.000   238.060     0.000  pass
  DQ1        40.000  pass        34.000   200.600    37.460  EARLY
  DQ1 needs another 5.841 to 6.349 mm on top

pass both checks (1): DQ0
pass only the old check (1): DQ1
pass only the timing check (0)
fail both checks (0)
```

Both signals of this made-up board have 40 mm of copper, so the old check passes them. But 6 mm of DQ1's copper is a dead end, and it arrives early. A signal passes the timing check if it arrives no more than its group's tolerance before the latest one. The shorter of the two advised lengths brings DQ1 into tolerance, and the longer one brings it level with DQ0.

| Exit code | Meaning |
|-|-|
| 0 | Every group is matched. |
| 1 | Some group isn't matched, as in this example. |
| 2 | There's a mistake in the arguments or the files, or the `.foreign` folder is missing. |
| 3 | The old checker failed, or the report couldn't be written. |

If you move the program, keep its `.foreign` folder beside it. There are more made-up boards in boards/. The old checker also runs alone, as in `python3 legacy/copper_check.py boards/dead_end.json`.

## The files
A board's file gives the depth of each layer, and the groups of signals that have to arrive together. This is boards/dead_end.json:

```json
{
  "layer_depths_mm": {"top": 0, "bottom": 1.6},
  "groups": [{
    "name": "data", "tolerance_mm": 0.5, "tolerance_ps": 3,
    "signals": [
      {
        "name": "DQ0",
        "sender": {"layer": "top", "at": [0, 0]},
        "receiver": {"layer": "bottom", "at": [38.4, 0]},
        "traces": [{"layer": "top", "from": [0, 0], "to": [38.4, 0]}],
        "vias": [{"at": [38.4, 0], "from": "top", "to": "bottom"}]
      },
      {
        "name": "DQ1",
        "sender": {"layer": "top", "at": [0, 2]},
        "receiver": {"layer": "top", "at": [34, 2]},
        "traces": [
          {"layer": "top", "from": [0, 2], "to": [34, 2]},
          {"layer": "top", "from": [10, 2], "to": [10, 8]}
        ]
      }
    ]
  }]
}
```

Lengths are in millimeters, with up to 6 decimal places, and coordinates are within 1,000 mm of the origin. `tolerance_ps` is for the timing check, and `tolerance_mm` is for the old one.

Traces and vias are a signal's *segments*. Traces are straight, and may be at any angle. A signal's copper joins wherever center lines touch or cross on one layer, and a via joins every layer that it spans. Copper that's drawn twice counts once in a route, and isn't a loop.

The name of a layer, group, signal, receiver or part may have spaces inside it, but is refused if it begins or ends with one. Names that differ in any other way, such as `u1` and `U1`, are different.

The second file gives your delays in picoseconds, with up to 3 decimal places. Each of the board's layers needs a delay per millimeter. A trip through a via from one layer to another is a *passage*, and each one that a route uses needs a delay too. This is boards/delays.json:

```json
{
  "layers_ps_per_mm": {"top": 5.9, "inner": 6.9, "bottom": 5.9},
  "passages": [
    {"between": ["top", "inner"], "ps": 1.5},
    {"between": ["inner", "bottom"], "ps": 10},
    {"between": ["top", "bottom"], "ps": 11.5}
  ]
}
```

## Several receivers
A line that visits several chips gives `receivers` in place of `receiver`, and is matched at each chip. This is A0 of the made-up boards/address.json. It starts 4 mm nearer the chips than the clock does, and passes through U1 on its way to U2.

```json
{
  "name": "A0",
  "sender": {"layer": "top", "at": [4, 5]},
  "receivers": [
    {"name": "U1", "layer": "top", "at": [30, 5]},
    {"name": "U2", "layer": "top", "at": [45, 5]}
  ],
  "traces": [{"layer": "top", "from": [4, 5], "to": [45, 5]}]
}
```

With boards/delays.json, that board's report begins:

    address: NOT MATCHED within 3.000 ps
      signal  receiver  copper mm  old check  path mm  delay ps  early ps  timing
      CK      U1           45.000  pass        30.000   177.000     0.000  pass
      CK      U2           45.000  pass        45.000   265.500     0.000  pass
      A0      U1           41.000  fail        26.000   153.400    23.600  EARLY
      A0      U2           41.000  fail        41.000   241.900    23.600  EARLY
      A1      U1           43.500  fail        26.000   153.400    23.600  EARLY
      A1      U2           43.500  fail        43.500   256.650     8.850  EARLY
      A0 needs another 4.000 mm on top, in the section for U1, U2
      A1 needs another 1.500 mm on top, in the section for U1, U2
      A1 would still be 14.750 ps early at U1

Signals are compared at each receiver's name, among those that have it, and have to pass at all of theirs. A group uses one form throughout. If it has several signals, a name that only one of them has is refused, since it's probably misspelled.

A signal's routes divide into sections at each receiver, and wherever two of them split. Length that's added in a section delays all the receivers that it leads to. Add all of a signal's lengths, each on its layer and in its own section: "the section for U1, U2" is the copper that leads to those two and no others.

Advice never moves the latest arrival. So "would still be" can mean that the signal has to be rerouted, or that other signals have to be lengthened. Here, any more length before U1 would make A1 the latest at U2.

## Resistors and connectors
A signal may list the `parts` that hold it up, with `receiver` or `receivers`. This is DQ0 of the made-up boards/resistor.json. A part isn't copper and joins nothing, so the trace is drawn through it.

```json
{
  "name": "DQ0",
  "sender": {"layer": "top", "at": [0, 0]},
  "receiver": {"layer": "top", "at": [30, 0]},
  "traces": [{"layer": "top", "from": [0, 0], "to": [30, 0]}],
  "parts": [{"name": "R12", "layer": "top", "at": [12, 0], "ps": 9}]
}
```

DQ1 is just as long, but has no resistor, so that board's report begins:

    data: NOT MATCHED within 3.000 ps
      signal  copper mm  old check  path mm  delay ps  early ps  timing
      DQ0        30.000  pass        30.000   186.000     0.000  pass
      DQ1        30.000  pass        30.000   177.000     9.000  EARLY
      DQ1 needs another 1.017 to 1.525 mm on top

A part's `ps` is from 0 to 1,000,000, with up to 3 decimal places. It counts once at each receiver whose route passes the part, even at a pad, a corner or a via. So a part between two chips delays only the second.

Several parts may share a place, and different signals' parts may share a name. A part is refused if its signal has another with that name, if the board lacks its layer, or if it isn't on a center line of its signal's copper. In that last case, a broken or looped signal has its fault reported instead.

## Broken and looped signals
A signal is *looped* if its copper has a loop anywhere, even on a dead end. Otherwise it's *broken* if a receiver, or any of its copper, isn't joined to its sender. A signal that's neither is *sound*. One that isn't sound never passes, and its group is never matched. The report says where to look, as it does for boards/faults.json:

    A1 is broken: the copper from its sender stops at (14, 2) on top
    A2 is looped: there's a loop through (12, 6) on top
    A3 is broken: the copper at (5, 9) on top isn't joined to its route

A break is placed where a loose end on one side of it comes closest to the other side. For a signal with `receivers`, a "stops at" line also lists those that are cut off, as in "short of U1, U2". NOTES.md has the exact rule.

## Limits to know
- **Traces have no width.** Traces that touch only at their edges aren't joined, and a short between two signals isn't seen.
- **A part or receiver has to be exactly on a slanted trace.** On a trace from (0, 0) to (30, 10), the place (9, 3) is on it, but (10, 3.333333) isn't. A part there is refused, and a receiver there makes the signal broken. Move it to an exact place, or split the trace at it. The start of a branch can miss in the same way.
- **A part on a dead end adds nothing,** and the report doesn't mention it. A part right where a branch starts also delays the receivers that are further along the main line.
- **A break can be reported in the wrong place** if it leaves no loose end, or if its two sides come as close somewhere else. For example, a via that's forgotten where two traces cross leaves no loose end.
- **A signal can pass while its group doesn't.** The sound signals are compared among themselves, leaving out any that are broken or looped.
- **One missing passage delay stops the whole report,** with exit code 2, if a sound signal's route uses that passage. Stacked vias are one passage, which is never worked out from shorter ones.
- **A tolerance of 0 doesn't allow for rounding.** Two slanted routes of the same true length can fail it by 0.001 ps.
- **One huge signal can be slow.** A board of 2,000 signals and 250,000 segments takes about two seconds, but one signal whose 30,000 segments all fan out from a point takes over twenty. Time also grows with a signal's segments times its receivers or parts. Two signals with 30,000 segments and 2,000 receivers each take about ten seconds and 2.7 GB.

## What's proved
Stet's compiler proves these for every board. The proofs start from the files as they were read, and end at the results, before those are put into words. They don't show that the program always finishes without a crash.

- A signal is called looped or broken exactly when it is, and then it never passes. The receivers that are found to be cut off are exactly those that aren't joined to the sender.
- A sound signal's delay at a receiver is the sum of your delays for the traces, passages and parts on the only route there, with each straight stretch rounded down to a nanometer.
- Dead ends, parts on them and other receivers never change a sound signal's delay, and parts never change its route.
- A sound signal passes exactly when, at each of its receivers, it's within tolerance of the group's latest sound signal there.
- The order and direction of segments, and the order of parts, never change a route or a fault. If two listings of a board both get a report, and the same answer from the old checker, it's the same report.
- After a report, the exit code is 0 exactly when every group is matched. The old checker has no say in that.
- Given how early a signal is, the range of lengths for one receiver has exactly the whole micrometers that bring it into tolerance without making it later than the latest.
- Given how early a signal is and what its sections are, their lengths together never make it later than the latest. They bring it into tolerance wherever it isn't listed as still early.

The proofs about routes rest on two things that are checked on every run: that the path which a library finds is a real one, and that each segment is flat or upright. src/ways.stet defines their terms.

## What's only tested
- Reading the two files is tested, including what's refused, and so are exit codes 2 and 3.
- The old checker's totals and verdicts are tested, as is that it and the reader ignore order and direction.
- The report's words, rounding and pass lists are compared with simple models on generated boards. The models also check that the advice starts from the right figures, gives each section its full length, and says so when no whole number of micrometers fits.
- The sections, and the place that's given for a break or a loop, are compared with slow models on thousands of generated drawings. Those also check that the library always finds the path.

`stet prove` checks the proofs, and `stet test --scripts` runs the tests.
