// trace-delay BOARD DELAYS
//
// Times each signal along its route, says which signals of each group arrive apart, and compares
// that with the older check of total copper length.
import cli
import io
import system
import ./board { Invalid }
import ./board_reader { read_board }
import ./delays { Delays }
import ./findings { check_board }
import ./matching { check_group, is_matched }
import ./old_checker { copper_totals }
import ./report

// Checks that the signals of each group arrive together.
data Options {
  board: cli.File,   // the board's layers, groups and copper, as JSON
  delays: cli.File,  // the delay of each layer and each passage between layers, as JSON
}

Options is cli.Cli { board as "BOARD", delays as "DELAYS" }

type Failure = bad_input(Text) | no_report(Text)

fn read_file(file: cli.File) -> List<u8> {
  io.read(file.path()) catch e { fail Failure.bad_input("{e.unquoted()}") }
}

fn mistake_in(file: cli.File, invalid: Invalid) -> Failure {
  :bad_input("{file}: {invalid.message}")
}

// Prints the report, and returns true if every group is matched.
fn run(options: Options) -> Bool {
  // Every group counts, and the old checker has no say.
  claim if succeeds {
    any read_board(_) returned layout {
      any Delays.read(_, _) returned speeds {
        result == every group in layout.groups { is_matched(check_group(group, speeds)) }
      }
    }
  }

  // All that's printed is the report of those findings.
  claim if succeeds {
    any check_board(layout, speeds, _) returned found {
      io.printed() == report.text_of(found, layout.layers, speeds).bytes
    }
  }

  board_source = read_file(options.board)
  layout = read_board(board_source) catch e { fail mistake_in(options.board, e) }
  delays_source = read_file(options.delays)
  speeds = Delays.read(delays_source, layout.layers) catch e { fail mistake_in(options.delays, e) }

  copper = copper_totals(layout, board_source) catch e {
    fail Failure.no_report("the old checker failed: {e.message}")
  }

  found = check_board(layout, speeds, copper) catch e { fail mistake_in(options.delays, e) }
  io.write_stdout(report.text_of(found, layout.layers, speeds)) catch e {
    fail Failure.no_report("the output is incomplete: {e}")
  }

  found.all(group => group.is_matched())
}

fn report_error(exit_code: u8, message: Str) -> u8 {
  io.report(exit_code, "trace-delay: {system.unquoted_line(message)}")
}

fn main() -> u8 {
  claim cli.read<Options> called

  // Once the command line is accepted, 0 means that every group is matched, and 1 that one isn't.
  claim if cli.read<Options> returned _ {
    (result == 0) == (run returned true) and (result == 1) == (run returned false)
  }

  // There's no other way to exit with 0, but to ask for help.
  claim result != 0 or run returned true or cli.read<Options> failed _

  options = cli.read<Options>("trace-delay") catch e { return cli.report(e) }
  all_matched = run(options) catch failure {
    return match failure {
      :bad_input(message) => report_error(2, message)
      :no_report(message) => report_error(3, message)
    }
  }

  if all_matched { 0 } else { 1 }
}
