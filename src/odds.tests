import ./helpers { game }
import ./model { Sample }

fn track_of(text: Str, name: Str) -> Track {
  played = game(text)
  track.of(played.chain, played.id(name))
}

test "a plain table has its stated odds" {
  sword = track_of("table t; 997 give coins; 3 give sword", "sword")
  expect long_run(sword) == Fraction.of(3, 1000)
  expect first_hit(sword) == Wait { ever: Fraction.of(1), mean: Fraction.of(1000, 3) }
}

test "a guarantee cuts the geometric series short" {
  sword = track_of("table t; 994 give coins; 6 give sword; after 89 misses give sword", "sword")
  all_miss = Fraction(Nat.from_u64(994).pow(90), Nat.from_u64(1000).pow(90))
  mean = Fraction.of(1).distance(all_miss).mul(Fraction.of(1000, 6))
  expect first_hit(sword).mean == mean
  expect long_run(sword).mul(mean).is_one()
}

test "avoiding repeats evens out the weights" {
  // In the long run, a weight w out of 10 gets a share in proportion to w * (10 - w).
  expect long_run(track_of("table t; avoid last 1; 7 give a; 2 give b; 1 give c", "a"))
    == Fraction.of(21, 21 + 16 + 9)
  expect long_run(track_of("table t; avoid all; 97 give a; 2 give b; 1 give c", "c"))
    == Fraction.of(1, 3)
}

test "a guarantee that never resets locks a prize away" {
  sword =
    track_of("table t; 1 give coins; 1 give sword; after 2 misses of sword give coins", "sword")
  expect first_hit(sword) == Wait { ever: Fraction.of(3, 4), mean: none }
  expect long_run(sword).is_zero()
}

test "there's no mean, however few players are locked out" {
  sword =
    track_of("table t; 1 give coins; 1 give sword; after 200 misses of sword give coins", "sword")
  locked_out = Fraction(Nat.from_u64(1), Nat.from_u64(1).shl(200))
  expect first_hit(sword) == Wait { ever: Fraction.of(1).distance(locked_out), mean: none }
}

test "players who end up in different ruts are averaged" {
  ruts = "table t; 1 give a; 3 give b; after 1 miss of b give a; after 1 miss of a give b"
  expect long_run(track_of(ruts, "a")) == Fraction.of(1, 4)
}

test "a prize that can't come up has no odds" {
  sword = track_of("table t; 1 give coins; 0 give sword", "sword")
  expect first_hit(sword) == Wait { ever: Fraction.of(0), mean: none }
  expect long_run(sword).is_zero()
}

test "the long-run odds of the rewards add to exactly one" (sample: Sample) {
  played = game(sample.text())
  var sum = Fraction.of(0)
  for id, prize in played.script.prizes {
    if prize.table is none { sum = sum.add(long_run(track.of(played.chain, id))) }
  }

  expect sum.is_one()
}
