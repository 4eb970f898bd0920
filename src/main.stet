// eligibility [FILE]
//
// Reads a club's file, or standard input if none is named, and prints advice on each film.
import cli
import io
import system
import ./club { Club }
import ./report

// Checks a club's films against festivals' rules, and says what to enter and what to hold back.
data Options {
  file: cli.File?,  // the places, jobs, festivals and films, in JSON
}

Options is cli.Cli { file as "FILE" }

fn complain(exit_code: u8, message: Str) -> u8 {
  io.report(exit_code, "eligibility: {system.unquoted_line(message)}")
}

fn main() -> u8 {
  options = cli.read<Options>("eligibility") catch e { return cli.report(e) }
  source = io.reader_or_stdin(options.file?.path()).read_all() catch e { return complain(2, "{e}") }
  text = report.for_club(Club.read(source)) catch e { return complain(1, "{e}") }
  io.with_stdout(add => add(text)) catch e { return complain(3, "the output is incomplete: {e}") }

  0
}
