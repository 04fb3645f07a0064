// loot-odds FILE
//
// Reads a file of reward tables, and prints what they really award.
import cli
import io
import system
import ./attempt
import ./figures
import ./syntax

// Works out the exact odds of a game's reward tables.
data Options {
  file: cli.FileOrDash,  // the tables, or - for standard input
}

Options is cli.Cli { file as "FILE" }

table Exit  | code: u8 {
  success   | 0
  bad_input | 2
  no_report | 4
}

data Failure { exit: Exit, message: Text }

fn read_tables(file: cli.FileOrDash) -> Text {
  bytes = io.reader_or_stdin(file.path()).read_all() catch e {
    fail Failure { exit: :bad_input, message: "{e}" }
  }

  bytes.into_text() else fail Failure { exit: :bad_input, message: "{file} isn't UTF-8 text" }
}

fn run(options: Options) -> Exit {
  text = read_tables(options.file)
  script = syntax.parse(text) catch mistake {
    fail Failure { exit: :bad_input, message: "{options.file}:{mistake.line}: {mistake.message}" }
  }

  paths = attempt.paths(script)
  var report = ""
  for id, prize in script.prizes {
    report.add("{prize.name} {figures.percent(paths.chance(path => path.has(id)))}\n")
  }

  io.write_stdout(report) catch e {
    fail Failure { exit: :no_report, message: "the report is incomplete: {e}" }
  }

  :success
}

fn main() -> u8 {
  options = cli.read<Options>("loot-odds") catch e { return cli.report(e) }
  exit = run(options) catch failure {
    return io.report(failure.exit.code, "loot-odds: {system.unquoted_line(failure.message)}")
  }

  exit.code
}
