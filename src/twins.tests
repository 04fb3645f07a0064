import ./helpers { game }

fn are_related(text: Str, a: Str, b: Str) -> Bool {
  played = game(text)
  found = families(played.chain, played.unbiased(), played.script.prizes.size)
  found[played.id(a)] == found[played.id(b)]
}

const pack = "table t; after 3 misses roll u; 1 roll u; 9 give coins; table u; 1 give a; 1 give b"

test "cards of one table are twins if they weigh the same" {
  expect are_related("{pack}; 2 give c", "a", "b")
  expect not are_related("{pack}; 2 give c", "a", "c")
}

test "cards aren't twins if a rule tells them apart" {
  rule = each(
    "after 2 misses give a",
    "after 2 misses of a or coins give coins",
    "after 2 misses raise a by 1 up to 2",
    "avoid last 1",
    "ceiling 1",
    "1 roll v; table v; 1 give a",
  )

  expect not are_related("{pack}; {rule}", "a", "b")
}

test "twins are alike both with the bias and without it" {
  expect are_related("random 0..3 modulo; {pack}", "a", "b")
  expect not are_related("random 0..2 modulo; {pack}", "a", "b")
  expect not are_related("random 0..1 modulo; {pack}; 1 give b", "a", "b")
}
