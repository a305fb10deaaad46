"""The layout team's older length check.

It adds up every piece of copper in a connection, wherever that piece leads. A signal passes if its
total is within its group's tolerance of the longest total there.

    python3 copper_check.py BOARD
"""

import json
import math
import sys
from typing import NamedTuple

NM_PER_MM = 1_000_000


class Total(NamedTuple):
    name: str
    copper_nm: int
    passes: bool


def to_nm(mm):
    """A board may have its numbers in quotes."""
    return round(float(mm) * NM_PER_MM)


def trace_nm(trace):
    return round(math.dist(map(to_nm, trace["from"]), map(to_nm, trace["to"])))


def via_nm(via, depths):
    return abs(to_nm(depths[via["from"]]) - to_nm(depths[via["to"]]))


def copper_nm(signal, depths):
    """Adds whole nanometers, because a sum of floats would depend on their order."""
    traces = sum(trace_nm(trace) for trace in signal.get("traces", []))
    return traces + sum(via_nm(via, depths) for via in signal.get("vias", []))


def check_board(board):
    """Returns a Total for each signal, in the board's order."""
    totals = []
    for group in board["groups"]:
        lengths = [copper_nm(signal, board["layer_depths_mm"]) for signal in group["signals"]]
        shortest_allowed = max(lengths) - to_nm(group["tolerance_mm"])
        for signal, length in zip(group["signals"], lengths):
            totals.append(Total(signal["name"], length, length >= shortest_allowed))
    return totals


def main(arguments):
    if len(arguments) != 1:
        print("usage: copper_check.py BOARD", file=sys.stderr)
        return 2

    with open(arguments[0], "rb") as file:
        totals = check_board(json.load(file))
    for total in totals:
        print(f"{total.name} {total.copper_nm / NM_PER_MM:.3f} {'pass' if total.passes else 'fail'}")
    return 0 if all(total.passes for total in totals) else 1


if __name__ == "__main__":
    sys.exit(main(sys.argv[1:]))
