// Files that get no report, because they're bad input or too large.
import server/scenarios { run_command }
import ../main { chest, expect_result, refusal, with_tool }

// The file is bad input, with or without --json.
fn expect_mistake(tables: Str, line: Int, message: Str) {
  with_tool(tables, () => {
    for command in ["chest.loot", "--json chest.loot"] {
      expect run_command(command) == refusal(2, "chest.loot:{line}: {message}")
    }
  })
}

test "input that can't be used exits with 2" with scenarios {
  with_tool(chest, () => {
    expect run_command("x") == refusal(2, "\"x\": no such file or folder")
    expect run_command("-", input: [0xff]) == refusal(2, "- isn't UTF-8 text")
    expect run_command("-", input: "table t\n1 roll u")
      == refusal(2, "-:2: there's no table named u")
    expect run_command("").exit_code == 2
  })
}

test "a # inside a word is refused" with scenarios {
  message = "a # begins a comment only at the start of a line, or after a space or a tab"
  expect_mistake("table chest\n1 give potion#1\n3 give potion#2\n", 2, message)
  expect_mistake(
    "table chest\n1 give sword\n3 give coins\nshown sword 25%#checked at first\n",
    4,
    message,
  )
  expect_mistake("table chest\n1 give coins#note # more\n", 2, message)
}

test "a character that can't be seen is refused, by its code" with scenarios {
  message = "can't be seen, so it's only allowed in a comment"
  expect_mistake(
    "table chest\n1 give sword\n1 give sword\u{a0}\n2 give coins\nshown sword 25%\n",
    3,
    "U+00A0 {message}",
  )
  expect_mistake(
    "table chest\nafter 2 misses give sword\n1 give sword\n3 give coins\npromise sw\u{200b}ord within 3\n",
    5,
    "U+200B {message}",
  )

  // The designer sees a space before this #, so it's the character that needs explaining.
  expect_mistake("table chest\n1 give sword\u{a0}# rare\n", 2, "U+00A0 {message}")

  // Only one byte order mark is skipped.
  expect_mistake("\u{feff}\u{feff}table chest\n1 give sword\n", 1, "U+FEFF {message}")
}

test "a line break other than LF or CR LF is refused, by its code" with scenarios {
  message = "isn't allowed, even in a comment, since only LF or CR LF ends a line"
  expect_mistake("table chest\n1 give sword\n# common\r3 give coins\n", 3, "U+000D {message}")
  expect_mistake("table chest\n1 give sword # rare\u{2028}3 give coins\n", 2, "U+2028 {message}")
  expect_mistake("table chest\r1 give sword\r", 1, "U+000D {message}")
  expect_mistake("table chest\r\n1 give sword{each("\r", "\r\r\n")}", 2, "U+000D {message}")
}

test "a weight that's too long is refused for its length" with scenarios {
  tables = "table chest\n{"1".repeat(5_001)} give sword\n1 give coins\n"
  expect_mistake(tables, 2, "a number has at most 5,000 digits")
}

test "tables in a circle are refused, even if a weight in it is 0" with scenarios {
  tables = "table chest\n  1 give coins\n  1 roll bag\n\ntable bag\n  1 give gem\n  0 roll chest\n"
  expect_mistake(tables, 1, "tables call each other in a circle: chest -> bag -> chest")
}

test "a climb that doesn't fit its entry is refused" with scenarios {
  expect_mistake(
    "table chest\n  1 give gem\n  8 give coins\n  after 2 misses raise gem by 1 up to 5\n  1 give gem\n",
    4,
    "exactly one entry of this table has to name gem",
  )
  expect_mistake(
    "table chest\n  5 give gem\n  after 2 misses raise gem by 1 up to 5\n  95 give coins\n",
    3,
    "the maximum has to be above gem's weight of 5",
  )
}

test "a `retired` line is refused for an unknown name, a repeat or two names" with scenarios {
  tables = "table chest\n  1 give coins\n  0 give sled\n  0 give scarf"
  expect_mistake(
    "{tables}\nshown slde 0%\nretired slde\n",
    6,
    "slde isn't a table, and no entry or guarantee gives it",
  )
  expect_mistake("retired sled\n{tables}\nretired sled\n", 6, "sled is already retired on line 1")
  expect_mistake("{tables}\nretired sled scarf\n", 5, "expected `retired NAME`")
}

test "tables past the allowance exit with 3, and get no report" with scenarios {
  pity = "table t\n1 give coins\nafter 9 misses give sword"
  wide = "table t\n{"1 give coins\n".repeat(101)}"
  with_tool(chest, () => {
    expect run_command("- --max-states 10", input: pity).exit_code == 0
  })

  expect_result(
    pity,
    "--max-states 9",
    refusal(3, "the tables have more than 9 states; --max-states allows more"),
  )
  expect_result(
    wide,
    "--max-states 1",
    refusal(3, "the outcomes have more than 100 rolls in all; --max-states allows more"),
  )
}

test "a climb that never ends exits with 3" with scenarios {
  expect_result(
    "table boss\n  1 give mount\n  99 give coins\n  after 1 miss raise mount by 1\n",
    "--max-states 500",
    refusal(3, "the tables have more than 500 states; --max-states allows more"),
  )
}

test "the allowance also covers the tables that a bias is measured against" with scenarios {
  stuck = "random 0..0 modulo\ntable t\n1 give sword\n1 give coins\nafter 9 misses give sword"
  expect_result(
    stuck,
    "--max-states 9",
    refusal(3, "without the bias, the tables have more than 9 states; --max-states allows more"),
  )
}

test "a climb that only the bias ends exits with 3" with scenarios {
  tables = """
    random 0..3 modulo

    table boss
      1 give mount
      9 give coins
      after 1 miss raise mount by 1
    """

  expect_result(
    tables,
    "--max-states 50",
    refusal(3, "without the bias, the tables have more than 50 states; --max-states allows more"),
  )
}
