fn complaint(text: Str) -> Text {
  _ = parse(text) catch mistake { return "{mistake.line}: {mistake.message}" }
  "accepted"
}

fn entry(weight: u64, prize: PrizeId) -> Entry { Entry { weight: Nat.from_u64(weight), prize } }

test "tables call tables that come later" {
  script = parse("""
    # The first table is the one that an attempt rolls.
    table chest
      9 give coins  # a comment

      1 roll rare
    table rare
      0 give coins
      5 give épée
    """)

  expect script.start == 0
  expect script.prizes.map(prize => prize.name) == ["chest", "coins", "rare", "épée"]
  expect script.prizes[0].table?.entries == [entry(9, 1), entry(1, 2)]
  expect script.prizes[2].table?.entries == [entry(0, 1), entry(5, 3)]
  expect script.prizes[1].table is none
}

test "a file from Windows reads the same" {
  expect parse("\u{feff}table a\r\n\t1 give b\r\n") == parse("table a\n1 give b")
}

test "a malformed line is refused" {
  expect complaint("table") == "1: expected `table NAME`"
  expect complaint("1 give a") == "1: this line has to be below a `table NAME`"
  expect complaint("table t\n1 a") == "2: expected `WEIGHT give REWARD` or `WEIGHT roll TABLE`"
  expect complaint("table t\n1 drop a") == "2: expected `give` or `roll` before a"
  expect complaint("table t\n{each("-1", "0.5", "x")} give a")
    == "2: a weight is a whole number, such as 25"
  expect complaint("table t\n1 give a\u{1b}") == "2: a name can't have a control character"
}

test "tables that don't fit together are refused" {
  expect complaint("") == "1: there's no table"
  expect complaint("table t\n1 roll u") == "2: there's no table named u"
  expect complaint("table t\n1 give t") == "2: t is a table, so write `roll t`"
  expect complaint("table t\n1 give a\ntable t") == "3: the table t is already on line 1"
  expect complaint(each("table t", "table t\n0 give a"))
    == "1: the table t needs an entry with a weight above 0"
  expect complaint("table t\n1 roll u\ntable u\n1 roll t")
    == "1: tables call each other in a circle: t -> u -> t"
}

test "the random range includes its largest number" {
  expect parse("random 0..18446744073709551615 scaled\ntable t\n1 give a").generator
    == Generator { range: Nat.from_u64(1).shl(64), reduction: :scaled }
  expect complaint(
    "random {each("256 modulo", "1..6 modulo", "0..255", "0..255 round", "0..-1 modulo")}"
  ) == "1: expected `random 0..LARGEST modulo` or `random 0..LARGEST scaled`"
  expect complaint("random 0..9 modulo\nrandom 0..9 modulo") == "2: there's already a `random` line"
}

test "a guarantee counts its own prize as a hit, unless it names others" {
  script = parse("table t\n1 give a\nafter 9 misses give b\nafter 1 miss of a or b give c")
  expect script.prizes[0].table?.guarantees == [
    Guarantee { counter: Counter { id: 0, threshold: 9, hits: [2] }, prize: 2 },
    Guarantee { counter: Counter { id: 1, threshold: 1, hits: [1, 2] }, prize: 3 },
  ]
}

test "a malformed guarantee is refused" {
  expect complaint(each("after 9 give a", "after 9 misses of give a", "after 9 misses or a give a"))
    == "1: expected `after N misses [of NAME or NAME] give REWARD`, or `roll TABLE`"
  expect complaint("after 0 misses give a")
    == "1: expected a whole number from 1 to 9223372036854775807, and found 0"
  expect complaint("table t\n1 give a\nafter 9 misses of b give a")
    == "3: no table gives or rolls b"
  expect complaint("table t\n1 give a\nafter 9 misses roll t")
    == "1: tables call each other in a circle: t -> t"
}

test "a climb may come before its entry and its ceiling" {
  script = parse("table t\nafter 3 misses raise a by 2 up to 9\n0 give a\n1 give b\nceiling 7")
  (step, limit) = (Nat.from_u64(2), Nat.from_u64(7))
  expect script.prizes[0].table?.climbs == [
    Climb { counter: Counter { id: 0, threshold: 3, hits: [1] }, entry: entry(0, 1), step, limit },
  ]
}

test "a prize may have the name of any keyword" {
  name = each("raise", "by", "up", "to", "of", "or", "ceiling")
  rule = "table t\n1 give a\n1 give {name}\nafter 2 misses of {name} or {name}"
  expect parse("{rule} give {name}").prizes[0].table?.guarantees
    == [Guarantee { counter: Counter { id: 0, threshold: 2, hits: [2, 2] }, prize: 2 }]
  expect parse("{rule} raise {name} by 1").prizes[0].table?.climbs == [
    Climb {
      counter: Counter { id: 0, threshold: 2, hits: [2, 2] },
      entry: entry(1, 2),
      step: Nat.from_u64(1),
      limit: none,
    },
  ]
}

test "a malformed climb is refused" {
  rest = each(
    "tries raise a by 1",
    "misses raise",
    "misses raise a",
    "misses raise a to 1",
    "misses raise a by 1 up 5",
    "misses raise a by 1 up to 5 more",
    "misses or b raise a by 1",
  )

  expect complaint("after 2 {rest}")
    == "1: expected `after N misses [of NAME or NAME] raise NAME by STEP [up to MAX]`"
  expect complaint("after 2 misses raise a by 1") == "1: this line has to be below a `table NAME`"
  expect complaint("table t\nafter 0 misses raise a by 1")
    == "2: expected a whole number from 1 to 9223372036854775807, and found 0"
  expect complaint("table t\nafter 2 misses raise a by {each("0", "-1", "+1", "0.5")}")
    == "2: a step is a whole number above 0, such as 25"
  expect complaint("table t\nafter 2 misses raise a by 1 up to {each("-1", "+9", "5%")}")
    == "2: a maximum is a whole number, such as 25"
  expect complaint("table t\n1 give a\nafter 2 misses of b raise a by 1")
    == "3: no table gives or rolls b"
}

test "a climb is refused at its own line unless one entry of its table has the name" {
  climb = "table t\nafter 2 misses raise a by 1"
  rest = each("", "1 give a\n0 give a", "after 1 miss give a", "table u\n1 give a")
  expect complaint("{climb}\n1 give b\n{rest}")
    == "2: exactly one entry of this table has to name a"
}

test "a table has one climb of a name, whose limits are above its weight" {
  climb = "table t\nafter 2 misses raise a by 1"
  expect complaint("{climb}\n5 give a\nafter 3 misses raise a by 2")
    == "4: this table already has a climb of a"
  expect complaint("{climb} up to {each(0, 5)}\n5 give a\n{each("", "ceiling 6")}")
    == "2: the maximum has to be above a's weight of 5"
  expect complaint("{climb} {each("", "up to 6")}\n5 give a\nceiling {each(4, 5)}")
    == "2: the ceiling has to be above a's weight of 5"
  expect complaint("{climb} up to 6\n5 give a\nceiling 6") == "accepted"
}

test "a climb doesn't give a table something to pick" {
  climb = "table t\n0 give a\nafter 1 miss raise a by 1"
  expect complaint(climb) == "1: the table t needs an entry with a weight above 0"
  expect complaint("{climb}\n1 give b\navoid last 1")
    == "1: the table t would have nothing left to pick after avoiding its last 1"
}

test "a table has to keep something to pick while it avoids repeats" {
  expect complaint("table t\navoid last 1\n1 give a\n1 give b") == "accepted"
  expect complaint("table t\navoid last 1\n1 give a\n{each("1 give a", "0 give b")}")
    == "1: the table t would have nothing left to pick after avoiding its last 1"
  expect complaint("table t\navoid repeats") == "2: expected `avoid last N` or `avoid all`"
  expect complaint("table t\navoid all\navoid last 1")
    == "3: this table already has an `avoid` line"
}

test "a table may have one ceiling, above 0" {
  expect parse("table t\nceiling 07\n9 give a").prizes[0].table?.ceiling == Nat.from_u64(7)
  expect complaint(each("ceiling", "ceiling 1 2")) == "1: expected `ceiling TOTAL`"
  expect complaint("ceiling 5") == "1: this line has to be below a `table NAME`"
  expect complaint("table t\nceiling {each("0", "00", "-1", "+1", "1.5", "x")}")
    == "2: a ceiling is a whole number above 0, such as 25"
  expect complaint("table t\nceiling 5\n1 give a\nceiling 5")
    == "4: this table already has a `ceiling` line"
}

test "a promise may come before the tables" {
  script = parse("promise a within 5\ntable t\n1 give a")
  expect script.start == 1 and script.promises == [Promise { prize: 0, within: 5 }]
  expect complaint("promise a in 5") == "1: expected `promise NAME within N`"
}

test "shown odds are for the long run, unless they say otherwise" {
  script = parse("table t\n1 give a\nshown a 5%\nshown a 1/2 at first")
  expect script.listings.map(listing => listing.basis) == [:long_run, :first_attempt]
  expect complaint("shown a 5% at last")
    == "1: expected `shown NAME CHANCE`, or `shown NAME CHANCE at first`"
  expect complaint("shown a 0.5") == "1: a chance is from 0% to 100%, or a fraction such as 1/200"
}

test "a `retired` line may stand anywhere, and changes nothing else that's read" {
  text = every_kind_of_line.replace("retired é", "")
  plain = parse(text)
  prize = each(0..plain.prizes.size)
  label = "retired {plain.prizes[prize].name}"
  var lines = text.lines()
  lines.insert(each(0..=lines.size), label)
  expect parse(lines.join("\n")) == Script { ..plain, retired: [prize] }
}

test "any table may be retired, and any reward that an entry or a guarantee gives" {
  tables = "table t\n1 give a\n0 give retired\nafter 1 miss give b\ntable u\n1 give c"
  expect complaint("retired {each("t", "u", "a", "b", "c", "retired")}\n{tables}") == "accepted"
  expect complaint("retired d\n{tables}\n{each("", "promise d within 1", "shown d 0%")}")
    == "1: d isn't a table, and no entry or guarantee gives it"
}

test "a `retired` line has one name" {
  expect complaint(each("retired", "retired # a", "retired a b", "retired give a"))
    == "1: expected `retired NAME`"
}

// This list is written from README.md, and not from the code.
fn invisible_codes() -> List<Int> {
  var codes: List<Int> = [0x00a0, 0x00ad, 0x1680, 0x180e, 0x3000, 0xfeff]
  for (first, last) in [(0x2000, 0x200f), (0x202a, 0x202f), (0x205f, 0x206f)] {
    for code in first..=last { codes.push(code) }
  }

  codes
}

fn character(code: Int) -> Char { Char.of(u32(code)) else panic("the test names a character") }

fn is_refused_for(text: Str, line: Int, code: Int) -> Bool {
  complaint(text).starts_with("{line}: U+{code.hex(4).upper_ascii()} ")
}

const every_kind_of_line = """
  #odds
  random 0..9 scaled
  table t # no#1
  \tavoid all

    after 2 misses of é or 剣 give 剣\t#rare
    3 give é
    after 1 miss raise é by 2 up to 6
    ceiling 8
    ## common
  promise 剣 within 3
  retired é
  shown é 7.5% at first
  """

test "an invisible character is refused anywhere but in a comment, where it changes nothing" {
  good = each("", "\u{feff}") + every_kind_of_line
  script = parse(good)
  for at in 0..=good.size {
    if not good.is_boundary(at) { continue }
    lines_before = good[..at].split('\n').list()
    is_in_comment = lines_before[lines_before.size - 1].has('#')
    for code in invisible_codes() {
      changed = "{good[..at]}{character(code)}{good[at..]}"
      if is_in_comment or changed == "\u{feff}{every_kind_of_line}" {
        expect parse(changed) == script
      } else {
        expect is_refused_for(changed, lines_before.size, code)
      }
    }
  }
}

test "a line break is refused anywhere, unless it makes an LF into a CR LF" {
  good = every_kind_of_line.replace("\n", each("\n", "\r\n"))
  script = parse(good)
  for at in 0..=good.size {
    if not good.is_boundary(at) { continue }
    (before, after) = (good[..at], good[at..])
    for code in [0x0b, 0x0c, 0x0d, 0x85, 0x2028, 0x2029] {
      changed = "{before}{character(code)}{after}"
      line = before.count("\n") + 1
      if before.ends_with("\r") {
        expect is_refused_for(changed, line, 0x0d)
      } else if code == 0x0d and after.starts_with("\n") {
        expect parse(changed) == script
      } else {
        expect is_refused_for(changed, line, code)
      }
    }
  }
}

test "a name may have any other character, and is compared byte for byte" {
  invisible = Set.of(invisible_codes())
  var name = ""
  for code in 0x21..=0x10ffff {
    c = Char.of(u32(code)) else continue
    if c != '#' and not c.is_unsafe_to_print() and not invisible.has(code) { name.push_char(c) }
  }

  script = parse("table t\n1 give {name}\n1 give \u{e9}\n1 give e\u{301}")
  expect script.prizes.map(prize => prize.name) == ["t", name, "\u{e9}", "e\u{301}"]
}

// A line for each place that takes a long number, where that number has this many digits.
fn lines_with_number(digits: Size) -> List<Text> {
  number = "1".pad_start(digits, '0')
  [
    "{number} give b",
    "{number} roll u",
    "ceiling {number}",
    "after 1 miss raise a by {number}",
    "after 1 miss raise a by 1 up to {"2".pad_start(digits, '0')}",
    "random 0..{number} modulo",
    "shown a {number}%",
    "shown a {number[..1]}.{number[1..]}% at first",
    "shown a {number[..digits - 1]}.{number[digits - 1..]}%",
    "shown a {number}/2",
    "shown a 1/{number}",
  ]
}

test "a number is refused for its length exactly when it has over 5,000 digits" {
  tables = "table t\n1 give a\ntable u\n1 give a\ntable v\n1 give a"
  digits = each(2, 4_999, 5_000, 5_001, 100_000)
  for line in lines_with_number(digits) {
    expect complaint("{tables}\n{line}")
      == if digits <= 5_000 { "accepted" } else { "7: a number has at most 5,000 digits" }
  }
}

test "a long word that isn't a number is refused as a short one is" {
  (before, after) =
    each(("", " give a"), ("random 0..", " modulo"), ("shown a ", "%"), ("shown a 1/", ""))
  expect complaint("{before}{"1".repeat(5_001)}x{after}") == complaint("{before}1x{after}")
}
