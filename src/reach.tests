import ./helpers { game }
import ./model { Name, Sample }
import ./odds
import ./track

fn why(text: Str, name: Str) -> Obstacle? {
  played = game(text)
  obstacle(played.script, played.chain, played.unbiased(), played.id(name))
}

test "each obstacle is named" {
  expect why("random 0..32767 modulo; table t; 99999 give a; 1 give b", "b") == :random_range
  expect why("table t; 1 give a; promise b within 3", "b") == :not_listed
  expect why("table t; 1 give a; table u; 1 give b", "u") == :not_listed
  expect why("table t; 1 give a; 0 roll u; table u; 1 give b", "b") == :no_table
  expect why("table t; 1 give a; 0 give b; table u; 1 give b", "b") == :no_weight
  expect why("table t; 1 give a; after 5 misses of a give b", "b") == :guarantees
}

test "the ceiling is the reason if it cuts off a prize that has weight" {
  capped = "table t; ceiling 5; 5 give a"
  expect why("{capped}; 1 give b", "b") == :ceiling
  expect why("{capped}; 1 give b; after 5 misses of a give b", "b") == :ceiling
  expect why("{capped}; 0 give b", "b") == :no_weight
  expect why("{capped}; 1 roll u; table u; ceiling 1; 1 give a; 1 give b", "u") == :ceiling
  expect why("{capped}; 1 roll u; table u; ceiling 1; 1 give a; 1 give b", "b") == :no_table
  expect why("{capped}; 1 give b; avoid last 1", "b") is none
}

test "a climb can reach a prize, unless the ceiling cuts off what it gains" {
  climb = "table t; 5 give a; 0 give b; after 2 misses raise b by 1 up to 3"
  expect why("{climb}; ceiling 6", "b") is none
  expect why("{climb}; ceiling 5", "b") == :ceiling
  expect why("{climb}; ceiling 5; after 2 misses of b give a", "b") == :no_weight
}

test "the random range comes before the ceiling, and the ceiling before the rest" {
  range = "random 0..0 modulo; table t"
  expect why("{range}; 1 roll u; 1 give b; table u; ceiling 1; 1 give a; 1 give b", "b")
    == :random_range
  expect why("{range}; ceiling 1; 1 give a; 1 give b", "b") == :ceiling
  expect why(
    "table t; 1 roll u; after 5 misses of a give b; table u; ceiling 1; 1 give a; 1 give b",
    "b",
  ) == :ceiling
}

test "being retired takes the place of any other reason" {
  tables = each(
    "random 0..0 modulo; table t; 1 give a; 1 give b",
    "table t; ceiling 1; 1 give a; 1 give b",
    "table t; 1 give a; table b; 1 give a",
    "table t; 1 give a; table u; 1 give b",
    "table t; 1 give a; 0 give b",
    "table t; 1 give a; after 5 misses of a give b",
  )

  expect why("{tables}; retired b", "b") == :retired
}

test "a prize can be reached by a guarantee alone, or only once an entry is avoided" {
  expect why("table t; 1 give a; 0 give b; after 50 misses give b", "b") is none
  expect why("random 0..3 modulo; table t; avoid last 1; 9 give a; 1 give b", "b") is none
}

test "a prize is unreachable just when a new player has no chance of it" (
  sample: Sample,
  name: Name,
) {
  played = game(sample.text())
  prize = played.id(name.name)
  expect is_reachable(played.chain, prize)
    == not odds.first_hit(track.of(played.chain, prize)).ever.is_zero()
}
