# trace-delay

Checks that related signals on a board arrive together. It traces each signal from its sender to its receiver, adds up your delays for the layers and vias on that route, and says how much trace each early signal needs. It also calls the older Python checker, which adds up all of a connection's copper, and compares the two pass lists.

## Running it
Building needs Python 3.11 or later and a C compiler. Keep the program and its `.foreign` folder together.

    stet build -o tmp/trace-delay
    tmp/trace-delay boards/memory.json boards/delays.json

On that made-up board, a dead end hides that DQ1 is short. The report begins and ends like this:

    data: NOT MATCHED within 3.000 ps
      signal  copper mm  old check  path mm  delay ps  early ps  timing
      DQ0        40.000  pass        40.000   236.000     0.000  pass
      DQ1        40.000  pass        34.000   200.600    35.400  EARLY
      DQ1 needs another 5.492 to 6.000 mm on top
    ...
    pass both checks (3): DQ0, DQS_P, CK_N
    pass only the old check (2): DQ1, DQS_N
    pass only the timing check (1): CK_P
    fail both checks (0)

A signal passes if it arrives no more than `tolerance_ps` before the latest in its group. The shorter length brings it into tolerance, and the longer one brings it level with the latest. boards/faults.json has broken and looped connections, and boards/matched.json passes.

The exit code is 0 if every group is matched, 1 if one isn't, 2 for a mistake in the arguments or files, and 3 if the old checker failed or the report couldn't be written.

The old checker also runs alone: `python3 legacy/copper_check.py boards/memory.json`.

## The files
A board gives each layer's depth, and groups of signals. Lengths are in millimeters, with up to 6 decimal places, and within 1,000 mm of the origin. `tolerance_mm` is for the old checker.

```json
{
  "layer_depths_mm": {"top": 0, "bottom": 1.6},
  "groups": [{
    "name": "clock", "tolerance_mm": 0.5, "tolerance_ps": 3,
    "signals": [{
      "name": "CK",
      "sender": {"layer": "top", "at": [0, 0]},
      "receiver": {"layer": "bottom", "at": [20, 5]},
      "traces": [{"layer": "top", "from": [0, 0], "to": [20, 5]}],
      "vias": [{"at": [20, 5], "from": "top", "to": "bottom"}]
    }]
  }]
}
```

Traces are straight, at any angle. A signal's copper joins wherever center lines touch or cross on one layer, and a via joins every layer that it spans.

The delays are in picoseconds, with up to 3 decimal places. Each of the board's layers needs one, and so does each pair of layers that a route passes between.

```json
{
  "layers_ps_per_mm": {"top": 5.9, "bottom": 5.9},
  "passages": [{"between": ["top", "bottom"], "ps": 11.5}]
}
```

## What's proved
These hold for every call that returns. It isn't proved that the program never panics.
- Reordering or reversing a signal's segments gives the same route, or the same fault at the same place.
- A connection that's found to be broken or looped keeps that verdict and doesn't pass, and its group isn't matched.
- Given a group's delays and tolerance, no signal arrives more than the tolerance after one that passes. A signal is only called early if another arrives more than the tolerance after it.
- Given how early a signal is and a layer's delay, the advised range has exactly the lengths, in whole micrometers, that bring it into tolerance without making it later than the latest.

## What's only tested
- Finding the route, gaps and loops, and so that a dead end never adds to the delay. These are compared with a separate model on thousands of generated drawings at multiples of 45°. Other angles have examples and generated dead ends.
- Reading the files, adding up a route's delay, the report and the exit code.
- The Python checker, and that its answer never decides what passes. It runs in a sandbox, and every run checks that it answered for the board's signals.

A board of 2,000 signals and 250,000 segments takes about a second. At worst, the time for one signal grows with the square of its segments, and 30,000 take half a second.
