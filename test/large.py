#!/usr/bin/env python3
"""Runs the built program, $PROGRAM, on large made-up boards whose delays are known."""

import json
import os
import random
import re
import subprocess
import time
from pathlib import Path

DELAYS = Path(__file__).resolve().parent.parent / "boards" / "delays.json"
TOP_PS_PER_MM = 5.9
rng = random.Random(1)

# A development build notes any task that runs for 100 ms on end, as the old checker's does here.
SLOW_TASK_NOTE = re.compile(
    r"A task has held its core .*\n((  |in a task whose parent ).*\n)*|It kept that core for .*\n"
)


def signal(name, sender, receiver, pieces):
    """Takes points in micrometers, all on the top layer."""

    def mm(point):
        return [point[0] / 1000, point[1] / 1000]

    return {
        "name": name,
        "sender": {"layer": "top", "at": mm(sender)},
        "receiver": {"layer": "top", "at": mm(receiver)},
        "traces": [{"layer": "top", "from": mm(a), "to": mm(b)} for a, b in pieces],
    }


def serpentine(name, turns, width, has_dead_ends):
    """Each turn is `width` across and 20 up. A dead end slants off the middle of a turn."""
    points, dead_ends = [(0, 0)], []
    for turn in range(turns):
        x, y = (0 if turn % 2 else width), 20 * turn
        points += [(x, y), (x, y + 20)]
        if has_dead_ends:
            dead_ends.append(((width // 2, y), (rng.randrange(1, width), y + rng.randrange(1, 20))))
    return signal(name, points[0], points[-1], list(zip(points, points[1:])) + dead_ends)


def run(title, groups):
    board = {
        "layer_depths_mm": {"top": 0},
        "groups": [
            {"name": f"g{i}", "tolerance_mm": 0, "tolerance_ps": 0, "signals": signals}
            for i, signals in enumerate(groups)
        ],
    }
    Path("board.json").write_text(json.dumps(board))
    start = time.monotonic()
    done = subprocess.run([os.environ["PROGRAM"], "board.json", DELAYS], capture_output=True, text=True)
    print(f"{title}: {time.monotonic() - start:.1f} s")
    assert SLOW_TASK_NOTE.sub("", done.stderr) == "", done.stderr
    return done.returncode, done.stdout


def delay_column(turns, width):
    return f" {turns * (width + 20) / 1000 * TOP_PS_PER_MM:.3f} "


# Half of the signals have dead ends, and yet all are matched with no tolerance at all.
groups = [[serpentine(f"S{g}_{i}", 50, 980, i % 2) for i in range(10)] for g in range(200)]
code, report = run("2,000 signals", groups)
assert code == 0 and report.count(delay_column(50, 980)) == 2000
assert "pass only the timing check (1800)" in report

# The whole report, with the Python checker's part of it, ignores order and direction.
for each in (each for group in groups for each in group):
    rng.shuffle(each["traces"])
    for trace in each["traces"]:
        if rng.random() < 0.5:
            trace["from"], trace["to"] = trace["to"], trace["from"]
assert run("the same, shuffled", groups) == (code, report)

# Turns that are stacked over one another are slow to search.
long = serpentine("long", 10_000, 980, True)
code, report = run("30,000 segments in one signal", [[long]])
assert code == 0 and delay_column(10_000, 980) in report

# The turn at the middle starts a nanometer short, and there are 5,000 dead ends on each side of it.
long["traces"][10_000]["from"][0] += 0.000001
code, report = run("the same, broken", [[long]])
assert code == 1 and "stops at (0, 100) on top" in report

# Every other dead end starts a micrometer short of the line, and one of them only a nanometer.
teeth = [((10 * i + 5, i % 2), (10 * i + 5, 50)) for i in range(60_000)]
comb = signal("comb", (0, 0), (600_000, 0), teeth + [((0, 0), (600_000, 0))])
comb["traces"][40_001]["from"][1] = 0.000001
code, report = run("30,000 loose pieces beside 30,000 dead ends", [[comb]])
assert code == 1 and "the copper at (400.015, 0.000001) on top" in report

lines = range(0, 100_000, 10)
mesh = [((0, n), (100_000, n)) for n in lines] + [((n, 0), (n, 100_000)) for n in lines]
code, report = run("100 million crossings", [[signal("mesh", (0, 0), (10, 10), mesh)]])
assert code == 1 and "mesh is looped" in report


def with_receivers(each, places):
    """Gives the signal receivers U0, U1 and so on, in place of its one."""
    del each["receiver"]
    each["receivers"] = [
        {"name": f"U{i}", "layer": "top", "at": [x / 1000, y / 1000]} for i, (x, y) in enumerate(places)
    ]
    return each


# The second signal is 0.1 mm short before its first receiver, and so at all the others.
def meander_past_chips(name, start):
    each = serpentine(name, 10_000, 980, True)
    each["sender"]["at"] = [start / 1000, 0]
    return with_receivers(each, [(700, 20 * turn) for turn in range(0, 10_000, 50)])


code, report = run("200 receivers on 30,000 segments", [[meander_past_chips("a", 0), meander_past_chips("b", 100)]])
chips = ", ".join(f"U{i}" for i in range(200))
assert code == 1 and f"b needs another 0.100 mm on top, in the section for {chips}\n" in report
assert report.count("needs") == 1 and report.count("EARLY") == 200 and "would still be" not in report


# The second signal gains a micrometer between each receiver and the next.
def line_of_chips(name, pitch):
    each = signal(name, (0, 0), (0, 0), [((0, 0), (2000 * pitch, 0))])
    return with_receivers(each, [(i * pitch, 0) for i in range(1, 2001)])


code, report = run("2,000 receivers on one trace", [[line_of_chips("a", 100), line_of_chips("b", 99)]])
assert code == 1 and report.count("b needs another 0.001 mm on top") == 2000
assert "would still be" not in report


def with_parts(each, places, ps):
    each["parts"] = [
        {"name": f"R{i}", "layer": "top", "at": [x / 1000, y / 1000], "ps": ps}
        for i, (x, y) in enumerate(places)
    ]
    return each


# The second signal gains 10 micrometers before each receiver, and a part there makes up for it.
slowed = with_parts(line_of_chips("b", 90), [(i * 90 + 50, 0) for i in range(2000)], 0.059)
code, report = run("2,000 receivers and 2,000 parts", [[line_of_chips("a", 100), slowed]])
assert code == 0 and report.count(" 1180.000 ") == 2

# Each turn has a part on the route, and one at the tip of its dead end.
long = serpentine("long", 10_000, 980, True)
tips = [[mm * 1000 for mm in trace["to"]] for trace in long["traces"][20_000:]]
with_parts(long, [(100, 20 * turn) for turn in range(10_000)] + [(round(x), round(y)) for x, y in tips], 1)
code, report = run("20,000 parts on 30,000 segments", [[long]])
assert code == 0 and " 69000.000 " in report
