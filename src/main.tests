// These tests run the real main on a simulated machine, to try where its input comes from and what
// stops its output. Those in end_to_end/ share the helpers here, and have a file for each subject.
import server/scenarios { CommandResult, run_command, start_command }

pub const chest = """
  table chest
    3 give coins
    1 roll rare
  table rare
    1 give sword
    2 give coins
  """

// The machine has the tables in chest.loot.
pub fn with_tool(tables: Str, scene: fn()) {
  scenarios.run(main, autostart: false, files: [("chest.loot", tables)], scene)
}

// The tables get just this result, as standard input.
pub fn expect_result(tables: Str, options: Str, result: CommandResult) {
  with_tool(chest, () => { expect run_command("- {options}", input: tables) == result })
}

pub fn expect_one_problem(tables: Str) {
  with_tool(chest, () => {
    result = run_command("-", input: tables)
    expect result.exit_code == 1 and result.stdout.ends_with("\n1 problem found.\n")
  })
}

pub fn refusal(exit_code: u8, message: Str) -> CommandResult {
  CommandResult { exit_code, stderr: "loot-odds: {message}\n" }
}

test "the report on a file, or on standard input" with scenarios {
  report = """
    Solved 1 state. A figure with ~ is rounded, and the rest are exact.

    ODDS          first attempt   long run
    coins             ~91.6667%  ~91.6667%
    rare (table)            25%        25%
    sword             ~8.33333%  ~8.33333%

    ATTEMPTS NEEDED      mean  50% by  90% by  99% by     worst
    coins            ~1.09091       1       1       2  no limit
    rare (table)            4       3       9      17  no limit
    sword                  12       8      27      53  no limit

    0 problems found.

    """

  with_tool(chest, () => {
    expect run_command("chest.loot") == CommandResult { stdout: report }
    expect run_command("-", input: chest) == CommandResult { stdout: report }
  })
}

test "comments may have such characters, and names may have accents" with scenarios {
  tables = "\u{feff}#odds\r\ntable chest # the\u{a0}first\u{200b} chest, no#1\r\n"
    + "\t1 give épée\t#rare\r\n  ## common\r\n  3 give coins\r\n"
  report = """
    Solved 1 state. A figure with ~ is rounded, and the rest are exact.

    ODDS   first attempt  long run
    épée             25%       25%
    coins            75%       75%

    ATTEMPTS NEEDED      mean  50% by  90% by  99% by     worst
    épée                    4       3       9      17  no limit
    coins            ~1.33333       1       2       4  no limit

    0 problems found.

    """

  expect_result(tables, "", CommandResult { stdout: report })
}

test "a report that can't be written exits with 4" with scenarios {
  with_tool(chest, () => {
    process = start_command("chest.loot")
    process.close_output()
    expect process.wait_for_exit(1m) == 4
  })
}

test "without an exact answer from the solver, there's no report" with scenarios {
  with_tool(chest, () => {
    solver.Solver.solve.answer_next(:malformed)
    expect run_command("chest.loot") == refusal(4, "the solver gave no exact answer")
  })
}
