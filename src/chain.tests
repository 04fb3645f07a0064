import random
import tasks
import ./fraction { Fraction }
import ./helpers { game, parse }
import ./model { Attempt, Name, Sample }

// The odds of each reward that can follow these ones, as in "coins 3/4, sword 1/4".
fn odds_after(text: Str, rewards: Str) -> Text {
  played = game(text)
  var at = 0
  for name in rewards.words() {
    tickets = played.chain.states[at].tickets
    at = tickets.first_where(ticket => ticket.value.path.has(played.id(name)))?.value.next
      else return "impossible"
  }

  var odds = List<Text>()
  for id, prize in played.script.prizes {
    chance = played.chain.states[at].chance(outcome => outcome.path.has(id))
    if prize.table is none and not chance.is_zero() { odds.push("{prize.name} {chance}") }
  }

  odds.join(", ")
}

test "tables with no counters have one state" {
  nested = "table t; 3 give coins; 1 roll u; table u; 1 give sword; 2 give coins"
  expect game(nested).chain.states.size == 1
  expect odds_after(nested, "") == "coins 11/12, sword 1/12"
}

test "a guarantee comes after its misses, and any hit starts the count again" {
  pity = "table t; 3 give coins; 1 give sword; after 2 misses give sword"
  expect game(pity).chain.states.size == 3
  expect odds_after(pity, "coins") == "coins 3/4, sword 1/4"
  expect odds_after(pity, "coins coins") == "sword 1"
  expect odds_after(pity, "coins coins sword") == "coins 3/4, sword 1/4"
  expect odds_after(pity, "coins sword coins") == "coins 3/4, sword 1/4"
}

test "a table only counts its own rolls" {
  nested = "table t; 1 give coins; 1 roll u; table u; 1 give axe; 1 give bow; after 1 miss give bow"
  expect odds_after(nested, "coins") == "coins 1/2, axe 1/4, bow 1/4"
  expect odds_after(nested, "axe coins") == "coins 1/2, bow 1/2"
}

test "of two guarantees that are due, the first wins and the other stays due" {
  both = "table t; 1 give coins; after 2 misses give axe; after 2 misses give bow"
  expect odds_after(both, "coins coins") == "axe 1"
  expect odds_after(both, "coins coins axe") == "bow 1"
}

test "a guarantee can count other prizes as hits" {
  either = "table t; 1 give coins; 1 give axe; after 1 miss of axe or bow give bow"
  expect odds_after(either, "axe") == "coins 1/2, axe 1/2"
  expect odds_after(either, "coins") == "bow 1"
}

test "a hit may be any of a guarantee's names, from any table below it" {
  deep = """
    table t; 1 give coins; 1 roll u; after 1 miss of axe or bow or cap give axe
    table u; 1 roll v; table v; 1 roll w; table w; 1 roll x
    table x; 1 give bow; 1 give cap; 2 give rags
    """

  expect odds_after(deep, each("bow", "cap")) == "coins 1/2, bow 1/8, cap 1/8, rags 1/4"
  expect odds_after(deep, "rags") == "axe 1"
}

test "a pick comes back just when it leaves a long history" {
  five = "table t; avoid last 4; 1 give a; 1 give b; 1 give c; 1 give d; 1 give e"
  expect odds_after(five, "d b a c") == "e 1"
  expect odds_after(five, "d b a c e") == "d 1"
}

test "the last picks are left out, and their weight with them" {
  varied = "table t; avoid last 2; 1 give a; 2 give b; 3 give c; 4 give d"
  expect odds_after(varied, "a") == "b 2/9, c 1/3, d 4/9"
  expect odds_after(varied, "a b") == "c 3/7, d 4/7"
  expect odds_after(varied, "a b c") == "a 1/5, d 4/5"
}

test "a table that avoids all repeats starts over when it runs out" {
  deck = "table t; avoid all; 1 give a; 1 give b; 2 give c; 0 give d"
  expect game(deck).chain.states.size == 7
  expect odds_after(deck, "b a") == "c 1"
  expect odds_after(deck, "b a c") == "a 1/4, b 1/4, c 1/2"
}

test "a guarantee may repeat a pick, and its prize is then avoided" {
  forced = "table t; avoid last 1; 1 give a; 1 give b; 1 give c; after 1 miss of b give a"
  expect odds_after(forced, "a") == "a 1"
  expect odds_after(
    "table t; avoid last 1; 1 give a; 1 give b; 1 give c; after 1 miss give a",
    "b a",
  ) == "b 1/2, c 1/2"
}

test "the random number is reduced to the entries that are left" {
  expect odds_after("random 0..3 modulo; table t; avoid last 1; 1 give a; 1 give b; 2 give c", "a")
    == "b 1/2, c 1/2"
}

test "a ceiling keeps the first slots, and leaves a smaller total as it is" {
  entries = "table t; 2 give a; 3 give b; 5 give c"
  expect odds_after("{entries}; ceiling 1", "") == "a 1"
  expect odds_after("{entries}; ceiling 5", "") == "a 2/5, b 3/5"
  expect odds_after("{entries}; ceiling 6", "") == "a 1/3, b 1/2, c 1/6"
  expect odds_after("{entries}; ceiling {each(10, 11)}", "") == "a 1/5, b 3/10, c 1/2"
}

test "a ceiling comes after avoiding, and before the random number" {
  capped = "table t; ceiling 4; avoid last 1; 3 give a; 3 give b; 3 give c"
  expect odds_after(capped, "a") == "b 3/4, c 1/4"
  expect odds_after("random 0..4 modulo; {capped}", "a") == "b 4/5, c 1/5"
}

test "a guarantee can pick what the ceiling cuts off" {
  expect odds_after("table t; ceiling 1; 1 give a; 1 give b; after 1 miss give b", "a") == "b 1"
}

test "a climb adds a step with each miss from the Nth on, and a hit starts it again" {
  soft = "table t; 1 give gem; 9 give coins; after 2 misses raise gem by 2 up to 6"
  expect odds_after(soft, "coins") == "gem 1/10, coins 9/10"
  expect odds_after(soft, "coins coins") == "gem 1/4, coins 3/4"
  expect odds_after(soft, "coins coins coins") == "gem 5/14, coins 9/14"
  expect odds_after(soft, "coins ".repeat(each(4, 5, 50))) == "gem 2/5, coins 3/5"
  expect odds_after(soft, "coins coins coins gem") == "gem 1/10, coins 9/10"
}

test "a climb's count stops at the first value that gives its limit" {
  soft = "table t; 1 give gem; 1 give coins; after 2 misses of coins raise gem by 2"
  expect game("{soft} up to {each(4, 5)}").chain.states.size == 4
  expect game("{soft} up to 6").chain.states.size == 5
  expect game("{soft} {each("", "up to 99")}; ceiling 5").chain.states.size == 4
  expect game("{soft} up to 5; ceiling 99").chain.states.size == 4
}

test "a climb with no limit is refused, unless something ends the streak" {
  endless = "table t; 1 give gem; 9 give coins; after 1 miss raise gem by 1"
  expect explore(parse(endless), 1000) fails :too_many_states
  expect explore(parse("{endless} up to {"9".repeat(30)}"), 1000) fails :too_many_states
  expect game("{endless}; after 4 misses give gem").chain.states.size == 5
}

test "a climb counts the rolls that a guarantee decides, or that avoid its entry" {
  soft = "table t; 1 give a; 1 give b; 1 give c; after 2 misses of b raise a by 1 up to 9"
  expect odds_after("{soft}; after 1 miss give d", "a") == "d 1"
  expect odds_after("{soft}; after 1 miss give d", "a d") == "a 1/2, b 1/4, c 1/4"
  expect odds_after("{soft}; avoid last 1", "c a") == "b 1/2, c 1/2"
  expect odds_after("{soft}; avoid last 1", "c a c") == "a 3/4, b 1/4"
}

test "a raised entry squeezes out the last ones" {
  soft = "table t; ceiling 6; 1 give a; 1 give b; 4 give c; after 1 miss raise b by 3"
  expect odds_after(soft, "a") == "a 1/6, b 2/3, c 1/6"
  expect odds_after(soft, "a a") == "a 1/6, b 5/6"
}

test "a round of `avoid all` doesn't wait for an entry that's written as 0" {
  deck = "table t; avoid all; 0 give j; 1 give a; 1 give b; after 1 miss raise j by 2 up to 2"
  expect odds_after(deck, "a b") == "j 1/2, a 1/4, b 1/4"
  expect odds_after(deck, "a b j a") == "b 1"
}

test "tables are refused exactly when they have more states than the allowance" {
  pity = parse("table t; 9 give coins; after 49 misses give sword")
  expect explore(pity, 50).states.size == 50
  expect explore(pity, 49) fails :too_many_states
  expect explore(
    parse("table t; 1 give a; after 9223372036854775807 misses give b"),
    100,
  ) fails :too_many_states
}

test "a first attempt with far too many endings is refused in little memory" {
  zones = List.filled_by(100, n => "table zone{n}; avoid last 1; 1 roll items; 1 give coins;")
  script = parse("""
    table t; {List.filled_by(100, n => "1 roll zone{n};").join("")}
    {zones.join("")}
    table items; avoid last 1; {List.filled_by(100, n => "1 give item{n};").join("")}
    """)

  limits = tasks.Limits { memory: 16 << 20 }
  expect tasks.isolated(
    limits,
    f: () => explore(script, 400).states.size,
  ) fails Refusal.too_many_states
}

// Tables that each roll the next one from `entries` entries.
fn ladder(tables: Int, entries: Size) -> Script {
  steps = List.filled_by(tables - 1, n => "table t{n};{"1 roll t{n + 1};".repeat(entries)}")
  parse("{steps.join("")}table t{tables - 1}; 1 give coins")
}

test "too many outcomes are refused before they're all listed" {
  expect explore(ladder(3, 10), 3).states[0].tickets.size == 100
  expect explore(ladder(3, 10), 2) fails :too_many_outcomes
  expect explore(ladder(2, 50), 1).states[0].tickets.size == 50
  expect explore(ladder(2, 51), 1) fails :too_many_outcomes
  expect explore(ladder(80, 2), 10) fails :too_many_outcomes
}

test "tables can nest 1,000 deep" {
  expect explore(ladder(1000, 1), 10).states.size == 1
  expect explore(ladder(1001, 1), 20) fails :nested_too_deeply
}

test "every attempt of a long run has the model's odds" (sample: Sample, seed: u64) {
  played = game(sample.text())
  var rng = random.new(seed), past = List<Attempt>(), at = 0
  for _ in 0..30 {
    state = played.chain.states[at]
    attempts = state.tickets.map(ticket => ticket.value.path.map(id => {
      Name.from_name(played.script.prizes[id].name) else panic("the model wrote the names")
    }))

    odds = List.filled_by(
      attempts.size,
      i => (attempts[i], Fraction(state.tickets[i].weight, state.total)),
    )
    expect Map.of_pairs(odds) == sample.odds(past)

    chosen = rng.below(attempts.size)
    past.push(attempts[chosen])
    at = state.tickets[chosen].value.next
  }
}
