// The command that drives the library.
import cli
import io
import system
import ./input
import ./plan
import ./report

// Trims a week's roster to its labor budget, and prints the result. It exits with 1 if the roster
// is still over the budget.
data Options {
  file: cli.FileOrDash?,  // the roster, in JSON (default: standard input)
}

Options is cli.Cli { file as "FILE" }

fn main() -> u8 {
  options = cli.read<Options>("share-cut") catch e { return cli.report(e) }
  source = io.reader_or_stdin(options.file?.path()).read_all() catch e {
    return report_error(2, "{e}")
  }

  given = input.parse(source) catch e { return report_error(2, e.message) }
  result = plan.trim(given.roster)
  io.write_stdout(report.report(given.roster, result, given.week)) catch e {
    return report_error(3, "the output is incomplete: {e}")
  }

  if result.shortfall > 0 { 1 } else { 0 }
}

fn report_error(exit_code: u8, message: Str) -> u8 {
  io.report(exit_code, "share-cut: {system.unquoted_line(message)}")
}
