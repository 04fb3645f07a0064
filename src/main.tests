// These tests run the real main on a simulated machine.
import server/scenarios { CommandResult, run_command, start_command }

const chest = """
  table chest
    3 give coins
    1 roll rare
  table rare
    1 give sword
    2 give coins
  """

fn with_tool(scene: fn()) {
  scenarios.run(main, autostart: false, files: [("chest.loot", chest)], scene)
}

fn refusal(exit_code: u8, message: Str) -> CommandResult {
  CommandResult { exit_code, stderr: "loot-odds: {message}\n" }
}

test "the report on a file, or on standard input" with scenarios {
  report = """
    Solved 1 state. A figure with ~ is rounded, and the rest are exact.

    ODDS          first attempt   long run
    coins             ~91.6667%  ~91.6667%
    rare (table)            25%        25%
    sword             ~8.33333%  ~8.33333%

    ATTEMPTS NEEDED      mean  50% by  90% by  99% by     worst
    coins            ~1.09091       1       1       2  no limit
    rare (table)            4       3       9      17  no limit
    sword                  12       8      27      53  no limit

    0 problems found.

    """

  with_tool(() => {
    expect run_command("chest.loot") == CommandResult { stdout: report }
    expect run_command("-", input: chest) == CommandResult { stdout: report }
  })
}

test "--json has exact fractions, and every kind of finding" with scenarios {
  tables = "random 0..1 scaled\ntable t\n2 give a\n1 give b\npromise b within 9\nshown b 1/3"
  expected = [
    `{"states":1,"problems":3,"prizes":[`,
    `{"name":"t","is_table":true,"first_attempt":"1","long_run":"1","long_run_without_bias":"1",`,
    `"ever":"1","mean_attempts":"1","percentiles":[{"percent":50,"attempts":1},`,
    `{"percent":90,"attempts":1},{"percent":99,"attempts":1}],"worst_attempts":1},`,
    `{"name":"a","is_table":false,"first_attempt":"1","long_run":"1","long_run_without_bias":"2/3",`,
    `"ever":"1","mean_attempts":"1","percentiles":[{"percent":50,"attempts":1},`,
    `{"percent":90,"attempts":1},{"percent":99,"attempts":1}],"worst_attempts":1},`,
    `{"name":"b","is_table":false,"first_attempt":"0","long_run":"0","long_run_without_bias":"1/3",`,
    `"ever":"0","percentiles":[{"percent":50},{"percent":90},{"percent":99}]}],`,
    `"unreachable":[{"name":"b","obstacle":"random_range"}],`,
    `"promises":[{"name":"b","within":9,"is_guaranteed":false,`,
    `"counterexample":{"before":[],"misses":[],"repeating":["a"]}}],`,
    `"shown":[{"name":"b","basis":"long_run","shown":"1/3","real":"0","agreement":"overstated"}]}`,
  ].join("")

  with_tool(() => {
    expect run_command("- --json", input: tables)
      == CommandResult { exit_code: 1, stdout: "{expected}\n" }
    expect run_command("chest.loot --json --horizon 30").stdout
      .contains(`{"percent":90,"attempts":27},{"percent":99,"more_than":30}`)
  })
}

test "a broken promise exits with 1" with scenarios {
  with_tool(() => {
    result = run_command("-", input: "{chest}\npromise sword within 1000")
    expect result.exit_code == 1 and result.stdout.ends_with("\n1 problem found.\n")
  })
}

test "input that can't be used exits with 2" with scenarios {
  with_tool(() => {
    expect run_command("x") == refusal(2, "\"x\": no such file or folder")
    expect run_command("-", input: [0xff]) == refusal(2, "- isn't UTF-8 text")
    expect run_command("-", input: "table t\n1 roll u")
      == refusal(2, "-:2: there's no table named u")
    expect run_command("").exit_code == 2
  })
}

// The file is bad input, with or without --json.
fn expect_mistake(tables: Str, line: Int, message: Str) {
  scenarios.run(main, autostart: false, files: [("chest.loot", tables)], () => {
    for command in ["chest.loot", "--json chest.loot"] {
      expect run_command(command) == refusal(2, "chest.loot:{line}: {message}")
    }
  })
}

test "a # inside a word is refused" with scenarios {
  message = "a # begins a comment only at the start of a line, or after a space or a tab"
  expect_mistake("table chest\n1 give potion#1\n3 give potion#2\n", 2, message)
  expect_mistake(
    "table chest\n1 give sword\n3 give coins\nshown sword 25%#checked at first\n",
    4,
    message,
  )
  expect_mistake("table chest\n1 give coins#note # more\n", 2, message)
}

test "a character that can't be seen is refused, by its code" with scenarios {
  message = "can't be seen, so it's only allowed in a comment"
  expect_mistake(
    "table chest\n1 give sword\n1 give sword\u{a0}\n2 give coins\nshown sword 25%\n",
    3,
    "U+00A0 {message}",
  )
  expect_mistake(
    "table chest\nafter 2 misses give sword\n1 give sword\n3 give coins\npromise sw\u{200b}ord within 3\n",
    5,
    "U+200B {message}",
  )

  // The designer sees a space before this #, so it's the character that needs explaining.
  expect_mistake("table chest\n1 give sword\u{a0}# rare\n", 2, "U+00A0 {message}")

  // Only one byte order mark is skipped.
  expect_mistake("\u{feff}\u{feff}table chest\n1 give sword\n", 1, "U+FEFF {message}")
}

test "comments may have such characters, and names may have accents" with scenarios {
  tables = "\u{feff}#odds\r\ntable chest # the\u{a0}first\u{200b} chest, no#1\r\n"
    + "\t1 give épée\t#rare\r\n  ## common\r\n  3 give coins\r\n"
  report = """
    Solved 1 state. A figure with ~ is rounded, and the rest are exact.

    ODDS   first attempt  long run
    épée             25%       25%
    coins            75%       75%

    ATTEMPTS NEEDED      mean  50% by  90% by  99% by     worst
    épée                    4       3       9      17  no limit
    coins            ~1.33333       1       2       4  no limit

    0 problems found.

    """

  with_tool(() => {
    expect run_command("-", input: tables) == CommandResult { stdout: report }
  })
}

test "a line break other than LF or CR LF is refused, by its code" with scenarios {
  message = "isn't allowed, even in a comment, since only LF or CR LF ends a line"
  expect_mistake("table chest\n1 give sword\n# common\r3 give coins\n", 3, "U+000D {message}")
  expect_mistake("table chest\n1 give sword # rare\u{2028}3 give coins\n", 2, "U+2028 {message}")
  expect_mistake("table chest\r1 give sword\r", 1, "U+000D {message}")
  expect_mistake("table chest\r\n1 give sword{each("\r", "\r\r\n")}", 2, "U+000D {message}")
}

test "a weight that's too long is refused for its length" with scenarios {
  tables = "table chest\n{"1".repeat(5_001)} give sword\n1 give coins\n"
  expect_mistake(tables, 2, "a number has at most 5,000 digits")
}

test "a report that can't be written exits with 4" with scenarios {
  with_tool(() => {
    process = start_command("chest.loot")
    process.close_output()
    expect process.wait_for_exit(1m) == 4
  })
}

test "tables past the allowance exit with 3, and get no report" with scenarios {
  pity = "table t\n1 give coins\nafter 9 misses give sword"
  wide = "table t\n{"1 give coins\n".repeat(101)}"
  with_tool(() => {
    expect run_command("- --max-states 10", input: pity).exit_code == 0
    expect run_command("- --max-states 9", input: pity)
      == refusal(3, "the tables have more than 9 states; --max-states allows more")
    expect run_command("- --max-states 1", input: wide)
      == refusal(3, "the outcomes have more than 100 rolls in all; --max-states allows more")
  })
}

test "the allowance also covers the tables that a bias is measured against" with scenarios {
  stuck = "random 0..0 modulo\ntable t\n1 give sword\n1 give coins\nafter 9 misses give sword"
  with_tool(() => {
    expect run_command("- --max-states 9", input: stuck) == refusal(
      3,
      "without the bias, the tables have more than 9 states; --max-states allows more",
    )
  })
}

test "without an exact answer from the solver, there's no report" with scenarios {
  with_tool(() => {
    solver.Solver.solve.answer_next(:malformed)
    expect run_command("chest.loot") == refusal(4, "the solver gave no exact answer")
  })
}
