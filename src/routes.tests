import ./helpers { game }
import ./model { Name, Sample }

const zones = """
  table t; 2 roll u; 1 roll v
  table u; after 4 misses give bow; 1 give bow; 9 roll purse
  table v; after 3 misses give axe; 1 give axe; 7 roll purse
  table purse; 3 give coins; 1 give ore
  """

test "a route keeps only the counters along it" {
  played = game(zones)
  parts = split(played.chain, played.id(each("purse", "coins")), 20) else panic("it has two routes")
  expect parts.map(part => part.states.size) == [5, 4]
}

test "a prize is only split if that leaves fewer states" {
  played = game(zones)
  expect split(played.chain, played.id("coins"), 9) is none
  expect split(played.chain, played.id("bow"), 20) is none
}

test "the routes' odds add up to the prize's" (sample: Sample, name: Name) {
  played = game(sample.text())
  prize = played.id(name.name)

  // This isn't merged, so that the routes are often the smaller.
  whole = track.of(played.chain, prize)
  expect long_run(played.chain, prize, whole) == odds.long_run(whole)
}
