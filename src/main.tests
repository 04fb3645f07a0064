// These tests run the real main on a simulated machine.
import server/scenarios { CommandResult, run_command, start_command }

const chest = """
  table chest
    3 give coins
    1 roll rare
  table rare
    1 give sword
    2 give coins
  """

fn with_tool(scene: fn()) {
  scenarios.run(main, autostart: false, files: [("chest.loot", chest)], scene)
}

fn refusal(exit_code: u8, message: Str) -> CommandResult {
  CommandResult { exit_code, stderr: "loot-odds: {message}\n" }
}

test "the report on a file, or on standard input" with scenarios {
  report = """
    Solved 1 state. A figure with ~ is rounded, and the rest are exact.

    ODDS          first attempt   long run
    coins             ~91.6667%  ~91.6667%
    rare (table)            25%        25%
    sword             ~8.33333%  ~8.33333%

    ATTEMPTS NEEDED      mean  50% by  90% by  99% by     worst
    coins            ~1.09091       1       1       2  no limit
    rare (table)            4       3       9      17  no limit
    sword                  12       8      27      53  no limit

    0 problems found.

    """

  with_tool(() => {
    expect run_command("chest.loot") == CommandResult { stdout: report }
    expect run_command("-", input: chest) == CommandResult { stdout: report }
  })
}

test "--json has exact fractions, and every kind of finding" with scenarios {
  tables = "random 0..1 scaled\ntable t\n2 give a\n1 give b\npromise b within 9\nshown b 1/3"
  expected = [
    `{"states":1,"problems":3,"prizes":[`,
    `{"name":"t","is_table":true,"first_attempt":"1","long_run":"1","long_run_without_bias":"1",`,
    `"ever":"1","mean_attempts":"1","percentiles":[{"percent":50,"attempts":1},`,
    `{"percent":90,"attempts":1},{"percent":99,"attempts":1}],"worst_attempts":1},`,
    `{"name":"a","is_table":false,"first_attempt":"1","long_run":"1","long_run_without_bias":"2/3",`,
    `"ever":"1","mean_attempts":"1","percentiles":[{"percent":50,"attempts":1},`,
    `{"percent":90,"attempts":1},{"percent":99,"attempts":1}],"worst_attempts":1},`,
    `{"name":"b","is_table":false,"first_attempt":"0","long_run":"0","long_run_without_bias":"1/3",`,
    `"ever":"0","percentiles":[{"percent":50},{"percent":90},{"percent":99}]}],`,
    `"unreachable":[{"name":"b","obstacle":"random_range"}],`,
    `"promises":[{"name":"b","within":9,"is_guaranteed":false,`,
    `"counterexample":{"before":[],"misses":[],"repeating":["a"]}}],`,
    `"shown":[{"name":"b","basis":"long_run","shown":"1/3","real":"0","agreement":"overstated"}]}`,
  ].join("")

  with_tool(() => {
    expect run_command("- --json", input: tables)
      == CommandResult { exit_code: 1, stdout: "{expected}\n" }
    expect run_command("chest.loot --json --horizon 30").stdout
      .contains(`{"percent":90,"attempts":27},{"percent":99,"more_than":30}`)
  })
}

test "a broken promise exits with 1" with scenarios {
  with_tool(() => {
    result = run_command("-", input: "{chest}\npromise sword within 1000")
    expect result.exit_code == 1 and result.stdout.ends_with("\n1 problem found.\n")
  })
}

test "input that can't be used exits with 2" with scenarios {
  with_tool(() => {
    expect run_command("x") == refusal(2, "\"x\": no such file or folder")
    expect run_command("-", input: [0xff]) == refusal(2, "- isn't UTF-8 text")
    expect run_command("-", input: "table t\n1 roll u")
      == refusal(2, "-:2: there's no table named u")
    expect run_command("").exit_code == 2
  })
}

// The file is bad input, with or without --json.
fn expect_mistake(tables: Str, line: Int, message: Str) {
  scenarios.run(main, autostart: false, files: [("chest.loot", tables)], () => {
    for command in ["chest.loot", "--json chest.loot"] {
      expect run_command(command) == refusal(2, "chest.loot:{line}: {message}")
    }
  })
}

test "a # inside a word is refused" with scenarios {
  message = "a # begins a comment only at the start of a line, or after a space or a tab"
  expect_mistake("table chest\n1 give potion#1\n3 give potion#2\n", 2, message)
  expect_mistake(
    "table chest\n1 give sword\n3 give coins\nshown sword 25%#checked at first\n",
    4,
    message,
  )
  expect_mistake("table chest\n1 give coins#note # more\n", 2, message)
}

test "a character that can't be seen is refused, by its code" with scenarios {
  message = "can't be seen, so it's only allowed in a comment"
  expect_mistake(
    "table chest\n1 give sword\n1 give sword\u{a0}\n2 give coins\nshown sword 25%\n",
    3,
    "U+00A0 {message}",
  )
  expect_mistake(
    "table chest\nafter 2 misses give sword\n1 give sword\n3 give coins\npromise sw\u{200b}ord within 3\n",
    5,
    "U+200B {message}",
  )

  // The designer sees a space before this #, so it's the character that needs explaining.
  expect_mistake("table chest\n1 give sword\u{a0}# rare\n", 2, "U+00A0 {message}")

  // Only one byte order mark is skipped.
  expect_mistake("\u{feff}\u{feff}table chest\n1 give sword\n", 1, "U+FEFF {message}")
}

test "comments may have such characters, and names may have accents" with scenarios {
  tables = "\u{feff}#odds\r\ntable chest # the\u{a0}first\u{200b} chest, no#1\r\n"
    + "\t1 give épée\t#rare\r\n  ## common\r\n  3 give coins\r\n"
  report = """
    Solved 1 state. A figure with ~ is rounded, and the rest are exact.

    ODDS   first attempt  long run
    épée             25%       25%
    coins            75%       75%

    ATTEMPTS NEEDED      mean  50% by  90% by  99% by     worst
    épée                    4       3       9      17  no limit
    coins            ~1.33333       1       2       4  no limit

    0 problems found.

    """

  with_tool(() => {
    expect run_command("-", input: tables) == CommandResult { stdout: report }
  })
}

test "a line break other than LF or CR LF is refused, by its code" with scenarios {
  message = "isn't allowed, even in a comment, since only LF or CR LF ends a line"
  expect_mistake("table chest\n1 give sword\n# common\r3 give coins\n", 3, "U+000D {message}")
  expect_mistake("table chest\n1 give sword # rare\u{2028}3 give coins\n", 2, "U+2028 {message}")
  expect_mistake("table chest\r1 give sword\r", 1, "U+000D {message}")
  expect_mistake("table chest\r\n1 give sword{each("\r", "\r\r\n")}", 2, "U+000D {message}")
}

test "a weight that's too long is refused for its length" with scenarios {
  tables = "table chest\n{"1".repeat(5_001)} give sword\n1 give coins\n"
  expect_mistake(tables, 2, "a number has at most 5,000 digits")
}

test "a report that can't be written exits with 4" with scenarios {
  with_tool(() => {
    process = start_command("chest.loot")
    process.close_output()
    expect process.wait_for_exit(1m) == 4
  })
}

test "tables past the allowance exit with 3, and get no report" with scenarios {
  pity = "table t\n1 give coins\nafter 9 misses give sword"
  wide = "table t\n{"1 give coins\n".repeat(101)}"
  with_tool(() => {
    expect run_command("- --max-states 10", input: pity).exit_code == 0
    expect run_command("- --max-states 9", input: pity)
      == refusal(3, "the tables have more than 9 states; --max-states allows more")
    expect run_command("- --max-states 1", input: wide)
      == refusal(3, "the outcomes have more than 100 rolls in all; --max-states allows more")
  })
}

test "the allowance also covers the tables that a bias is measured against" with scenarios {
  stuck = "random 0..0 modulo\ntable t\n1 give sword\n1 give coins\nafter 9 misses give sword"
  with_tool(() => {
    expect run_command("- --max-states 9", input: stuck) == refusal(
      3,
      "without the bias, the tables have more than 9 states; --max-states allows more",
    )
  })
}

test "without an exact answer from the solver, there's no report" with scenarios {
  with_tool(() => {
    solver.Solver.solve.answer_next(:malformed)
    expect run_command("chest.loot") == refusal(4, "the solver gave no exact answer")
  })
}

// The file gets just this result, as standard input.
fn expect_result(tables: Str, options: Str, result: CommandResult) {
  with_tool(() => { expect run_command("- {options}", input: tables) == result })
}

test "a climb alone can keep a promise" with scenarios {
  tables = """
    table wish
      ceiling 10000
      60 give phoenix
      9940 give dust
      after 73 misses raise phoenix by 600

    promise phoenix within 90
    shown phoenix 0.6% at first
    shown phoenix 1.6%
    """

  report = """
    Solved 90 states. A figure with ~ is rounded, and the rest are exact.

    ODDS     first attempt   long run
    phoenix           0.6%  ~1.60521%
    dust             99.4%  ~98.3948%

    ATTEMPTS NEEDED      mean  50% by  90% by  99% by     worst
    phoenix          ~62.2973      76      80      83        90
    dust             ~1.00604       1       1       1  no limit

    CLIMBS
    phoenix in wish: peaks at 100% after 89 misses

    PROMISES
    phoenix within 90: guaranteed

    SHOWN TO PLAYERS
    phoenix 0.6% at first: exact
    phoenix 1.6%: right when rounded, and it's really ~1.60521% (up ~0.325324%)

    0 problems found.

    """

  expect_result(tables, "", CommandResult { stdout: report })
}

test "climbs work beside a guarantee, and in an inner table" with scenarios {
  tables = """
    table wish
      5 roll legendary
      15 give gem
      80 give dust
      ceiling 100
      after 7 misses roll legendary
      after 4 misses raise legendary by 20
      after 2 misses of gem or legendary raise gem by 50 up to 90

    table legendary
      1 give phoenix
      3 give golem
      after 1 miss raise phoenix by 2 up to 4

    promise legendary within 8
    """

  report = """
    Solved 72 states. A figure with ~ is rounded, and the rest are exact.

    ODDS               first attempt   long run
    legendary (table)             5%  ~17.8928%
    gem                          15%  ~26.9787%
    dust                         80%  ~55.1285%
    phoenix                    1.25%  ~7.43597%
    golem                      3.75%  ~10.4568%

    ATTEMPTS NEEDED        mean  50% by  90% by  99% by     worst
    legendary (table)  ~5.58884       6       8       8         8
    gem                ~3.05035       3       4       8  no limit
    dust               ~1.25019       1       2       3  no limit
    phoenix            ~13.4481      12      24      39  no limit
    golem              ~7.45179       6      13      23  no limit

    CLIMBS
    legendary in wish: peaks at 65% after 6 misses
    gem in wish: peaks at 90% after 3 misses
    phoenix in legendary: peaks at ~57.1429% after 2 misses

    PROMISES
    legendary within 8: guaranteed

    0 problems found.

    """

  expect_result(tables, "", CommandResult { stdout: report })
}

test "a climb from 0 is counted with the bias, and without it" with scenarios {
  tables = """
    random 0..7 modulo

    table boss
      after 2 misses raise mount by 3 up to 9
      0 give mount
      3 give coins

    promise mount within 5
    promise mount within 4
    """

  report = """
    Solved 5 states. A figure with ~ is rounded, and the rest are exact.

    ODDS   first attempt   long run  without bias            bias
    mount             0%  ~28.8288%     ~26.8657%    up ~7.30731%
    coins           100%  ~71.1712%     ~73.1343%  down ~2.68432%

    ATTEMPTS NEEDED     mean  50% by  90% by  99% by  worst
    mount            3.46875       3       4       5      5
    coins                  1       1       1       1      2

    CLIMBS
    mount in boss: peaks at 100% after 4 misses

    PROMISES
    mount within 5: guaranteed
    mount within 4: BROKEN, since it can take 5 attempts
      A new player can get coins x4.

    1 problem found.

    """

  expect_result(tables, "", CommandResult { exit_code: 1, stdout: report })
}

test "an unused climb and a prize past the ceiling are problems" with scenarios {
  tables = """
    table chest
      after 3 misses give crown
      after 3 misses raise crown by 2
      1 give crown
      9 give coins
      5 give egg
      ceiling 10
    """

  report = """
    Solved 4 states. A figure with ~ is rounded, and the rest are exact.

    ODDS   first attempt   long run
    crown            10%  ~29.0782%
    coins            90%  ~70.9218%
    egg               0%         0%

    ATTEMPTS NEEDED      mean  50% by  90% by  99% by     worst
    crown               3.439       4       4       4         4
    coins            ~1.11111       1       1       2  no limit
    egg                 never   never   never   never  no limit

    CLIMBS
    crown in chest: UNUSED, since no player can draw it while it's raised

    UNREACHABLE
    egg: the ceiling leaves it no slot

    2 problems found.

    """

  expect_result(tables, "", CommandResult { exit_code: 1, stdout: report })
}

test "--json has the climbs after the prizes" with scenarios {
  tables = """
    table deck
      avoid all
      0 give joker
      1 give red
      1 give black
      after 2 misses raise joker by 1 up to 2
    """

  expected = [
    `{"states":15,"problems":0,"prizes":[{"name":"deck","is_table":true,"first_attempt":"1",`,
    `"long_run":"1","ever":"1","mean_attempts":"1","percentiles":[{"percent":50,"attempts":1},`,
    `{"percent":90,"attempts":1},{"percent":99,"attempts":1}],"worst_attempts":1},`,
    `{"name":"joker","is_table":false,"first_attempt":"0","long_run":"25/99","ever":"1",`,
    `"mean_attempts":"61/15","percentiles":[{"percent":50,"attempts":4},{"percent":90,`,
    `"attempts":6},{"percent":99,"attempts":8}]},`,
    `{"name":"red","is_table":false,"first_attempt":"1/2","long_run":"37/99","ever":"1",`,
    `"mean_attempts":"3/2","percentiles":[{"percent":50,"attempts":1},{"percent":90,`,
    `"attempts":2},{"percent":99,"attempts":2}],"worst_attempts":5},`,
    `{"name":"black","is_table":false,"first_attempt":"1/2","long_run":"37/99","ever":"1",`,
    `"mean_attempts":"3/2","percentiles":[{"percent":50,"attempts":1},{"percent":90,`,
    `"attempts":2},{"percent":99,"attempts":2}],"worst_attempts":5}],`,
    `"climbs":[{"name":"joker","table":"deck","peak":"2/3","misses":3}],"unreachable":[],`,
    `"promises":[],"shown":[]}`,
  ].join("")

  expect_result(tables, "--json", CommandResult { stdout: "{expected}\n" })
}

test "--json has no peak for an unused climb, and names the ceiling" with scenarios {
  tables = "table t\nceiling 2\n2 give a\n1 give b\nafter 1 miss raise b by 1"
  with_tool(() => {
    expect run_command("- --json", input: tables).stdout.contains(
      `"climbs":[{"name":"b","table":"t"}],"unreachable":[{"name":"b","obstacle":"ceiling"}]`
    )
  })
}

test "an unused climb alone exits with 1" with scenarios {
  tables = "table t\n1 give a\nafter 1 miss raise a by 1"
  with_tool(() => {
    result = run_command("-", input: tables)
    expect result.exit_code == 1 and result.stdout.ends_with("\n1 problem found.\n")
  })
}

test "a climb that never ends exits with 3" with scenarios {
  expect_result(
    "table boss\n  1 give mount\n  99 give coins\n  after 1 miss raise mount by 1\n",
    "--max-states 500",
    refusal(3, "the tables have more than 500 states; --max-states allows more"),
  )
}

test "a climb that doesn't fit its entry is refused" with scenarios {
  expect_mistake(
    "table chest\n  1 give gem\n  8 give coins\n  after 2 misses raise gem by 1 up to 5\n  1 give gem\n",
    4,
    "exactly one entry of this table has to name gem",
  )
  expect_mistake(
    "table chest\n  5 give gem\n  after 2 misses raise gem by 1 up to 5\n  95 give coins\n",
    3,
    "the maximum has to be above gem's weight of 5",
  )
}

test "a `retired` line is refused for an unknown name, a repeat or two names" with scenarios {
  tables = "table chest\n  1 give coins\n  0 give sled\n  0 give scarf"
  expect_mistake(
    "{tables}\nshown slde 0%\nretired slde\n",
    6,
    "slde isn't a table, and no entry or guarantee gives it",
  )
  expect_mistake("retired sled\n{tables}\nretired sled\n", 6, "sled is already retired on line 1")
  expect_mistake("{tables}\nretired sled scarf\n", 5, "expected `retired NAME`")
}

test "a retired prize is listed, but isn't a problem" with scenarios {
  tables = """
    table chest
      after 9 misses give gem
      10 give gem
      90 give coins
      0 give pumpkin

    retired pumpkin
    promise gem within 10
    shown pumpkin 0%
    """

  report = """
    Solved 10 states. A figure with ~ is rounded, and the rest are exact.

    ODDS     first attempt   long run
    gem                10%  ~15.3534%
    coins              90%  ~84.6466%
    pumpkin             0%         0%

    ATTEMPTS NEEDED      mean  50% by  90% by  99% by     worst
    gem              ~6.51322       7      10      10        10
    coins            ~1.11111       1       1       2  no limit
    pumpkin             never   never   never   never  no limit

    UNREACHABLE
    pumpkin: it's retired

    PROMISES
    gem within 10: guaranteed

    SHOWN TO PLAYERS
    pumpkin 0%: exact

    0 problems found.

    """

  expect_result(tables, "", CommandResult { stdout: report })
}

test "a `retired` line covers only its own name, and moves no prize" with scenarios {
  tables = """
    retired scarf

    table chest
      1 give gem
      retired winter  # until December
      3 give coins
      0 roll winter

    table winter
      1 give sled
      1 give scarf
    """

  report = """
    Solved 1 state. A figure with ~ is rounded, and the rest are exact.

    ODDS            first attempt  long run
    gem                       25%       25%
    coins                     75%       75%
    winter (table)             0%        0%
    sled                       0%        0%
    scarf                      0%        0%

    ATTEMPTS NEEDED      mean  50% by  90% by  99% by     worst
    gem                     4       3       9      17  no limit
    coins            ~1.33333       1       2       4  no limit
    winter (table)      never   never   never   never  no limit
    sled                never   never   never   never  no limit
    scarf               never   never   never   never  no limit

    UNREACHABLE
    winter: it's retired
    sled: it's only in tables that are unreachable
    scarf: it's retired

    1 problem found.

    """

  expect_result(tables, "", CommandResult { exit_code: 1, stdout: report })
}

test "a retired prize's promise, shown odds and climb are still problems" with scenarios {
  tables = """
    table chest
      ceiling 10
      10 give coins
      1 give crown
      after 2 misses raise crown by 1 up to 2

    retired crown
    promise crown within 5
    shown crown 1%
    """

  report = """
    Solved 3 states. A figure with ~ is rounded, and the rest are exact.

    ODDS   first attempt  long run
    coins           100%      100%
    crown             0%        0%

    ATTEMPTS NEEDED   mean  50% by  90% by  99% by     worst
    coins                1       1       1       1         1
    crown            never   never   never   never  no limit

    CLIMBS
    crown in chest: UNUSED, since no player can draw it while it's raised

    UNREACHABLE
    crown: it's retired

    PROMISES
    crown within 5: BROKEN, since it can be missed forever
      A new player can get coins x2, then (coins) over and over.

    SHOWN TO PLAYERS
    crown 1%: OVERSTATED, since it's really 0% (down 100%)

    3 problems found.

    """

  expect_result(tables, "", CommandResult { exit_code: 1, stdout: report })
}

test "--json names being retired as the obstacle" with scenarios {
  tables = """
    random 0..3 modulo

    table nest
      2 give retired
      2 give twig
      1 give egg

    retired egg
    """

  expected = [
    `{"states":1,"problems":0,"prizes":[{"name":"nest","is_table":true,"first_attempt":"1",`,
    `"long_run":"1","long_run_without_bias":"1","ever":"1","mean_attempts":"1",`,
    `"percentiles":[{"percent":50,"attempts":1},{"percent":90,"attempts":1},{"percent":99,`,
    `"attempts":1}],"worst_attempts":1},`,
    `{"name":"retired","is_table":false,"first_attempt":"1/2","long_run":"1/2",`,
    `"long_run_without_bias":"2/5","ever":"1","mean_attempts":"2","percentiles":[{"percent":50,`,
    `"attempts":1},{"percent":90,"attempts":4},{"percent":99,"attempts":7}]},`,
    `{"name":"twig","is_table":false,"first_attempt":"1/2","long_run":"1/2",`,
    `"long_run_without_bias":"2/5","ever":"1","mean_attempts":"2","percentiles":[{"percent":50,`,
    `"attempts":1},{"percent":90,"attempts":4},{"percent":99,"attempts":7}]},`,
    `{"name":"egg","is_table":false,"first_attempt":"0","long_run":"0",`,
    `"long_run_without_bias":"1/5","ever":"0","percentiles":[{"percent":50},{"percent":90},`,
    `{"percent":99}]}],`,
    `"unreachable":[{"name":"egg","obstacle":"retired"}],"promises":[],"shown":[]}`,
  ].join("")

  expect_result(tables, "--json", CommandResult { stdout: "{expected}\n" })
}

test "a retired prize that a guarantee still gives is a problem" with scenarios {
  tables = """
    table chest
      99 give coins
      0 give crown
      after 9 misses give crown

    retired crown
    """

  report = """
    Solved 10 states. A figure with ~ is rounded, and the rest are exact.

    ODDS   first attempt  long run
    coins           100%       90%
    crown             0%       10%

    ATTEMPTS NEEDED  mean  50% by  90% by  99% by  worst
    coins               1       1       1       1      2
    crown              10      10      10      10     10

    RETIRED
    crown: STILL AWARDED

    1 problem found.

    """

  expect_result(tables, "", CommandResult { exit_code: 1, stdout: report })
}

test "retired tables and rewards that are still awarded are listed in the prizes' order"
    with scenarios {
  tables = """
    retired sled
    retired scarf
    retired winter

    table chest
      3 give coins
      0 roll winter
      after 2 misses raise winter by 1 up to 1

    table winter
      1 give sled
      0 give scarf

    retired chest
    promise chest within 1
    """

  report = """
    Solved 3 states. A figure with ~ is rounded, and the rest are exact.

    ODDS            first attempt   long run
    coins                    100%  ~83.3333%
    winter (table)             0%  ~16.6667%
    sled                       0%  ~16.6667%
    scarf                      0%         0%

    ATTEMPTS NEEDED   mean  50% by  90% by  99% by     worst
    coins                1       1       1       1         2
    winter (table)       6       5      11      19  no limit
    sled                 6       5      11      19  no limit
    scarf            never   never   never   never  no limit

    CLIMBS
    winter in chest: peaks at 25% after 2 misses

    UNREACHABLE
    scarf: it's retired

    RETIRED
    chest: STILL AWARDED
    winter: STILL AWARDED
    sled: STILL AWARDED

    PROMISES
    chest within 1: guaranteed

    3 problems found.

    """

  expect_result(tables, "", CommandResult { exit_code: 1, stdout: report })
}

test "a climb whose gain is all past the ceiling is unused" with scenarios {
  tables = """
    table wish
      ceiling 10000
      9940 give dust
      60 give phoenix
      after 73 misses raise phoenix by 600
    """

  report = """
    Solved 90 states. A figure with ~ is rounded, and the rest are exact.

    ODDS     first attempt  long run
    dust             99.4%     99.4%
    phoenix           0.6%      0.6%

    ATTEMPTS NEEDED      mean  50% by  90% by  99% by     worst
    dust             ~1.00604       1       1       1  no limit
    phoenix          ~166.667     116     383     766  no limit

    CLIMBS
    phoenix in wish: UNUSED, since raising it never improves its chance

    1 problem found.

    """

  expect_result(tables, "", CommandResult { exit_code: 1, stdout: report })
}

test "--json has a climb that the bias undoes, and a prize that's still awarded" with scenarios {
  tables = """
    random 0..3 modulo

    table nest
      3 give twig
      1 give egg
      after 1 miss raise egg by 1 up to 2

    retired egg
    """

  expected = [
    `{"states":2,"problems":2,"prizes":[{"name":"nest","is_table":true,"first_attempt":"1",`,
    `"long_run":"1","long_run_without_bias":"1","ever":"1","mean_attempts":"1",`,
    `"percentiles":[{"percent":50,"attempts":1},{"percent":90,"attempts":1},{"percent":99,`,
    `"attempts":1}],"worst_attempts":1},`,
    `{"name":"twig","is_table":false,"first_attempt":"3/4","long_run":"3/4",`,
    `"long_run_without_bias":"15/23","ever":"1","mean_attempts":"4/3",`,
    `"percentiles":[{"percent":50,"attempts":1},{"percent":90,"attempts":2},{"percent":99,`,
    `"attempts":4}]},`,
    `{"name":"egg","is_table":false,"first_attempt":"1/4","long_run":"1/4",`,
    `"long_run_without_bias":"8/23","ever":"1","mean_attempts":"4","percentiles":[{"percent":50,`,
    `"attempts":3},{"percent":90,"attempts":9},{"percent":99,"attempts":17}]}],`,
    `"climbs":[{"name":"egg","table":"nest"}],"unreachable":[],"still_awarded":["egg"],`,
    `"promises":[],"shown":[]}`,
  ].join("")

  expect_result(tables, "--json", CommandResult { exit_code: 1, stdout: "{expected}\n" })
}

test "a climb passes if it only gains while another entry is avoided" with scenarios {
  tables = """
    table chest
      ceiling 4
      avoid last 1
      2 give coins
      1 give ore
      1 give gem
      after 1 miss raise gem by 1 up to 2
    """

  report = """
    Solved 4 states. A figure with ~ is rounded, and the rest are exact.

    ODDS   first attempt  long run
    coins            50%     37.5%
    ore              25%       25%
    gem              25%     37.5%

    ATTEMPTS NEEDED  mean  50% by  90% by  99% by     worst
    coins            1.85       1       3       6  no limit
    ore              3.25       2       6      12  no limit
    gem              2.25       2       4       6  no limit

    CLIMBS
    gem in chest: peaks at ~66.6667% after 1 miss

    0 problems found.

    """

  expect_result(tables, "", CommandResult { stdout: report })
}
