// loot-odds FILE
//
// Reads a file of reward tables, and prints what they really award.
import cli
import io
import system
import ./attempt
import ./audit
import ./chain { Allowance, Refusal, UnbiasedRefusal }
import ./exact_report
import ./percentiles { Horizon }
import ./play { can_get, can_go_without, has_states }
import ./report
import ./solver
import ./syntax

// Works out the exact odds of a game's reward tables.
data Options {
  file: cli.FileOrDash,            // the tables, or - for standard input
  max_states: Allowance = 20_000,  // refuse tables that have more states than this
  horizon: Horizon = 1_000_000,    // follow unlucky players for this many attempts
  json: Bool,                      // print JSON, with exact fractions
}

Options is cli.Cli {
  file as "FILE", max_states as "--max-states N", horizon as "--horizon N"
}

table Exit       | code: u8 {
  success        | 0
  problems_found | 1
  bad_input      | 2
  too_large      | 3
  no_report      | 4
}

data Failure { exit: Exit, message: Text }

fn read_tables(file: cli.FileOrDash) -> Text {
  bytes = io.reader_or_stdin(file.path()).read_all() catch e {
    fail Failure { exit: :bad_input, message: "{e}" }
  }

  bytes.into_text() else fail Failure { exit: :bad_input, message: "{file} isn't UTF-8 text" }
}

fn explain(refusal: Refusal, allowance: Allowance) -> Text {
  rolls = allowance * chain.rolls_per_allowed_state
  match refusal {
    :too_many_states =>
      "the tables have more than {allowance.with_noun("state", "states")}; --max-states allows more"
    :too_many_outcomes =>
      "the outcomes have more than {rolls.with_commas()} rolls in all; --max-states allows more"
    :nested_too_deeply => "the tables nest more than {attempt.max_nesting.with_commas()} deep"
  }
}

fn run(options: Options) -> Exit {
  // A report is only written for tables that fit the allowance which the user gave.
  claim before io.write_stdout(_) {
    last syntax.parse returned tables and not has_states(tables, options.max_states + 1)
  }

  // There's no other way for it to print one.
  claim never uses Stdout except [io.write_stdout]

  // A run only succeeds if no player can break a promise, and players can get just the prizes that
  // aren't retired.
  claim if succeeds and result is :success {
    last syntax.parse returned tables
      and (every promise in tables.promises {
        not can_go_without(tables, promise.prize, promise.within)
      })
      and every prize in 0..tables.prizes.size {
        can_get(tables, prize) == not tables.retired.has(prize)
      }
  }

  // Wrong shown odds and unused climbs fail it too, and it finds no problem that the findings don't
  // list.
  claim if succeeds {
    last audit.run returned found
      and result == if found.is_clean() { :success } else { :problems_found }
  }

  text = read_tables(options.file)
  script = syntax.parse(text) catch mistake {
    fail Failure { exit: :bad_input, message: "{options.file}:{mistake.line}: {mistake.message}" }
  }

  findings = audit.run(script, options.max_states, options.horizon) catch e {
    fail match e {
      Refusal(refusal) => Failure {
        exit: :too_large,
        message: explain(refusal, options.max_states),
      }
      UnbiasedRefusal(unbiased) => Failure {
        exit: :too_large,
        message: "without the bias, {explain(unbiased.refusal, options.max_states)}",
      }
      solver.Unsolved(_) => Failure { exit: :no_report, message: "the solver gave no exact answer" }
    }
  }

  output = if options.json {
    exact_report.text(script, findings)
  } else {
    report.text(script, findings)
  }

  io.write_stdout(output) catch e {
    fail Failure { exit: :no_report, message: "the report is incomplete: {e}" }
  }

  if findings.problems() == 0 { :success } else { :problems_found }
}

fn main() -> u8 {
  options = cli.read<Options>("loot-odds") catch e { return cli.report(e) }
  exit = run(options) catch failure {
    return io.report(failure.exit.code, "loot-odds: {system.unquoted_line(failure.message)}")
  }

  exit.code
}
