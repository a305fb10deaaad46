const matched: [u8] = embed "../boards/matched.json"

fn totals() -> Map<Text, CopperTotal> { copper_totals(Board.read(matched), matched) }

test "the Python checker adds up traces and vias" {
  expect totals().values() == [
    CopperTotal { name: "D_P", copper_nm: 23_671_068, passes: true },
    CopperTotal { name: "D_N", copper_nm: 23_771_068, passes: true },
  ]
}

test "an exception in Python is a failure" {
  expect copper_totals(Board.read(matched), "[]") fails CheckerFailed { .. }
}

test "an answer about other signals is refused" {
  names: List<Text> = each([], ["D_P"], ["D_P", "D_P"], ["D_P", "D_N", "X"])
  OldChecker.check.answer_next(names.map(name => CopperTotal { name, copper_nm: 1, passes: true }))
  expect totals() fails CheckerFailed { message: "its signals aren't the board's" }
}
