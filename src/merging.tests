import ./helpers { game }
import ./model { Name, Sample }
import ./odds

test "a prize keeps only the states that matter to it" {
  played = game("""
    table t; after 9 misses roll rare; 1 roll rare; 9 roll common
    table rare; after 1 miss give crown; 1 give crown; 1 give ring
    table common; avoid last 2; 1 give a; 2 give b; 3 give c; 4 give d
    """)

  expect played.chain.states.size > 200
  expect merged(track.of(played.chain, played.id("t"))).states.size == 1
  expect merged(track.of(played.chain, played.id("rare"))).states.size == 10
  expect merged(track.of(played.chain, played.id("crown"))).states.size == 20
}

test "merging changes no odds" (sample: Sample, name: Name) {
  played = game(sample.text())
  whole = track.of(played.chain, played.id(name.name))
  expect odds.long_run(merged(whole)) == odds.long_run(whole)
  expect odds.first_hit(merged(whole)) == odds.first_hit(whole)
}
