// rivergate RIVER SCRIPT [--csv]
import cli
import io
import system
import ./csv_output
import ./report
import ./river_file
import ./script
import ./words { Mistake }

// Runs a visitor's script of rain and gate changes on a tabletop river.
data Options {
  river: cli.File,         // the staff's description of the river
  script: cli.FileOrDash,  // the visitor's script, or - for standard input
  csv: Bool,               // print each tick's exact numbers in place of the report
}

Options is cli.Cli { river as "RIVER", script as "SCRIPT" }

data Failure { exit_code: u8, message: Text }

// Reads a file, or standard input if there's no path. `role` names the file in messages.
fn load<T: Owned>(role: Str, path: Path?, parse: fn(Str) -> T fails Mistake) -> T {
  bytes = io.reader_or_stdin(path).read_all() catch e {
    fail Failure { exit_code: 2, message: "{e}" }
  }

  text = bytes.utf8() else fail Failure { exit_code: 1, message: "the {role} isn't UTF-8 text" }
  parse(text) catch mistake {
    position = mistake.line_number.map(number => "{role}, line {number}: ") else ""
    fail Failure { exit_code: 1, message: "{position}{mistake.message}" }
  }
}

fn run(options: Options) {
  river = load("river", options.river.path(), text => river_file.parse(text))
  visit = load("script", options.script.path(), text => script.parse(text, river))
  for line in visit.late_lines() {
    message = "tick {line.tick} is after the run's end, so this line does nothing"
    io.print_error("rivergate: script, line {line.line_number}: {message}")
  }

  io.with_stdout(write => {
    if options.csv { csv_output.run(river, visit, write) } else { write(report.run(river, visit)) }
  }) catch e {
    fail Failure { exit_code: 3, message: "the output is incomplete: {e}" }
  }
}

fn main() -> u8 {
  options = cli.read<Options>("rivergate") catch e { return cli.report(e) }
  run(options) catch failure {
    return io.report(failure.exit_code, "rivergate: {system.unquoted_line(failure.message)}")
  }

  0
}
