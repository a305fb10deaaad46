// Asks the layout team's older Python checker what it makes of a board. old_checker.py answers the
// port by calling legacy/copper_check.py.
import glue
import tasks
import ./board { Board }

pub data CopperTotal { name: Text, copper_nm: Size, passes: Bool }

pub port OldChecker {
  // It reads the board's file for itself, as it does when it's run alone.
  check(board_json: [u8]) readonly -> List<CopperTotal> fails glue.LibraryError
}

pub data CheckerFailed { message: Text }

// Returns a total for each of the board's signals, by name.
pub fn copper_totals(layout: Board, board_json: [u8]) -> Map<Text, CopperTotal> {
  // The call panics if Python's process dies, so it has a task of its own.
  totals = tasks.isolated(() => OldChecker.check(board_json)) catch e {
    match e {
      glue.LibraryError(error) => fail CheckerFailed { message: error.message }
      tasks.StopReport(_) => fail CheckerFailed { message: "it stopped without an answer" }
    }
  }

  names = layout.groups.flat_map(group => group.signals.map(signal => signal.name))
  if totals.map(total => total.name) != names {
    fail CheckerFailed { message: "its signals aren't the board's" }
  }

  Map.of(totals, total => (total.name, total))
}
