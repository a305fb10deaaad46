"""The Python side of old_checker.stet."""

import json

import copper_check
from stet import CopperTotal


def check(board_json: bytes) -> list[CopperTotal]:
    totals = copper_check.check_board(json.loads(board_json))
    return [CopperTotal(total.name, total.copper_nm, total.passes) for total in totals]
