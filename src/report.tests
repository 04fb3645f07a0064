import ./helpers { parse }

fn report_on(tables: Str) -> Text {
  script = parse(tables)
  text(script, audit.run(script, 10_000, 1000))
}

test "a promise is guaranteed up to its very limit" {
  pity = "table t; 9 give coins; after 9 misses give sword"
  expect report_on("{pity}; promise sword within 10").contains("sword within 10: guaranteed\n")
  expect report_on("{pity}; promise sword within 9").contains(
    "sword within 9: BROKEN, since it can take 10 attempts\n  A new player can get coins x9.\n"
  )
}

test "an example says how a player came to be in a bad state" {
  expect report_on("table t; avoid all; 1 give a; 1 give b; 1 give c; promise a within 4")
    .contains("  After a, a player can get b, c, b, c.\n")
}

test "an example that goes round a loop is only written once" {
  expect report_on(
    "table t; avoid last 1; 1 give a; 1 give b; 1 give c; promise c within 999999999999"
  ).contains("missed forever\n  A new player can get a, then (b, a) over and over.\n")
}

test "a long example is cut short" {
  expect report_on(
    "table t; avoid last 1; 1 give a; 1 give b; after 30 misses give c; promise c within 20"
  ).contains("can get a, b, a, b, a, b, a, b, a, b, a, b and 8 more.\n")
}

test "a promise of something that no table gives is broken" {
  expect report_on("table t; 1 give a; promise dragon within 5").contains("dragon within 5: BROKEN")
}

test "a prize that some players never get has no mean" {
  expect report_on("table t; 1 give coins; 1 give sword; after 2 misses of sword give coins")
    .contains("25% never get it")
}

test "a consolation prize locks nobody out if it counts as a hit, and neither way is a problem" {
  hits = each("sword", "sword or shard")
  report = report_on("table t; 1 give sword; 99 give coins; after 9 misses of {hits} give shard")
  expect report.contains("never get it") == (hits == "sword")
  expect report.ends_with("\n0 problems found.\n")
}

test "a shown percentage with another digit is stricter" {
  report = report_on("table t; 1 give crown; 199 give coins; shown crown 1%; shown crown 1.0%")
  expect report.contains("crown 1%: right when rounded")
    and report.contains("crown 1.0%: OVERSTATED")
}

test "a wait past the horizon is marked as a bound" {
  expect report_on("table t; 999 give coins; 1 give sword")
    .contains("1000     693   >1000   >1000  no limit")
}

test "the bias is the change from perfect random numbers" {
  expect report_on("random 0..255 modulo; table t; 1 give sword; 99 give coins").contains("""
    ODDS   first attempt   long run  without bias             bias
    sword      ~1.17188%  ~1.17188%            1%      up 17.1875%
    coins      ~98.8281%  ~98.8281%           99%  down ~0.173611%
    """)
}

test "a peak's count is one miss, or a plain number of misses" {
  entries = "table t; 1 give gem; 1 give coins"
  expect report_on("{entries}; after 1 miss raise gem by 2 up to 3")
    .contains("\nCLIMBS\ngem in t: peaks at 75% after 1 miss\n")
  expect report_on("{entries}; after 1000 misses raise gem by 2 up to 3")
    .contains("\nCLIMBS\ngem in t: peaks at 75% after 1000 misses\n")
}

test "an unreachable reward is a problem" {
  expect report_on("table t; 1 give a; 0 give b")
    .ends_with("\nUNREACHABLE\nb: its weight is 0\n\n1 problem found.\n")
}

test "a retired prize that players can still get is a problem, and isn't called unreachable" {
  rest = each("1 give b", "after 2 misses give b", "after 2 misses raise b by 1 up to 2")
  tables = "table t; 1 give a; 0 give b; {rest}"
  name = each("b", "t")
  ending = "RETIRED\n{name}: STILL AWARDED\n\n1 problem"
  expect report_on("{tables}; retired {name}") == report_on(tables).replace("0 problems", ending)
}

test "shown odds are compared with the real ones" {
  report = report_on("""
    table t; 1 give sword; 1 give coins; after 1 miss give sword
    shown sword 50% at first; shown sword 67%; shown sword 50%; shown coins 1/2
    """)

  expect report.ends_with("""
    SHOWN TO PLAYERS
    sword 50% at first: exact
    sword 67%: right when rounded, and it's really ~66.6667% (down ~0.497512%)
    sword 50%: UNDERSTATED, since it's really ~66.6667% (up ~33.3333%)
    coins 1/2: OVERSTATED, since it's really ~33.3333% (down ~33.3333%)

    2 problems found.

    """)
}
