import ./helpers { game }

// Each climb's peak, as in "gem in t: 1/2 at 3".
fn peaks_of(text: Str) -> List<Text> {
  played = game(text)
  find(played.script, played.chain).map(check => {
    name = played.script.prizes[check.climb.entry.prize].name
    finding = match check.effect {
      :peaks(peak) => "{peak.chance} at {peak.misses}"
      :never_drawn => "unused"
      :no_gain => "no gain"
    }

    "{name} in {played.script.prizes[check.table].name}: {finding}"
  })
}

const soft = "table t; 1 give gem; 3 give coins; after 2 misses raise gem by 1 up to 5"

test "a climb peaks at its limit, or just before a guarantee takes over" {
  expect peaks_of(soft) == ["gem in t: 5/8 at 5"]
  expect peaks_of("{soft}; after 4 misses give gem") == ["gem in t: 1/2 at 3"]
  expect peaks_of("{soft}; after 2 misses give gem") == ["gem in t: unused"]
}

test "a peak counts the bias, and has the least count of a tie" {
  expect peaks_of("random 0..5 modulo; {soft}") == ["gem in t: 5/6 at 5"]
  expect peaks_of("random 0..3 scaled; {soft}") == ["gem in t: 3/4 at 4"]
}

test "a peak may come early, if another climb squeezes the entry out" {
  both = "table t; ceiling 10; 1 give a; 1 give b; 8 give c; after 1 miss of b raise a by 3"
  expect peaks_of("{both}; after 1 miss raise b by 2") == ["a in t: 1 at 3", "b in t: 3/10 at 1"]
}

test "a peak is a chance within its own table, and the climbs are in the file's order" {
  tables = """
    promise v within 9; table t; 1 roll u; 1 roll v
    table u; 1 give a; 1 give b; after 1 miss raise b by 1 up to 2; after 1 miss raise a by 2 up to 3
    table v; 1 give a; 1 give b; after 3 misses raise a by 3 up to 4
    """

  expect peaks_of(tables) == ["b in u: 2/3 at 1", "a in u: 3/4 at 1", "a in v: 4/5 at 3"]
}

test "a climb is unused if no player can roll its table once it's raised" {
  inner = "table u; 1 give a; 1 give b; after 1 miss raise b by 1 up to 2"
  expect peaks_of("table t; 1 give c; {inner}") == ["b in u: unused"]
  expect peaks_of("table t; 1 roll u; after 1 miss of b give c; {inner}") == ["b in u: unused"]
}

test "a climb is unused if its entry is always avoided or cut off while it's raised" {
  expect peaks_of("table t; avoid last 1; 1 give a; 1 give b; after 1 miss of b raise a by 1")
    == ["a in t: unused"]
  expect peaks_of("table t; ceiling 2; 2 give a; 1 give b; after 1 miss raise b by 1")
    == ["b in t: unused"]
}

test "a climb has no gain if its entry is certain anyway, or the bias undoes it" {
  expect peaks_of("table t; avoid last 1; 1 give a; 1 give b; after 1 miss raise a by 1")
    == ["a in t: no gain"]

  // Of the ten numbers, a gets eight as it's written, and eight when it's raised.
  expect peaks_of(
    "random 0..9 modulo; table t; 1 give b; 4 give a; after 1 miss raise a by 1 up to 5"
  ) == ["a in t: no gain"]
}

test "a gain is measured with the other climbs still raised" {
  // Both keep the 1/2 that they began with, but either would have 1/3 without its own climb.
  rises = ["a", "b"].map(name => "after 1 miss of c raise {name} by 1 up to 2").join(";")
  expect peaks_of("table t; 1 give a; 1 give b; 0 give c; {rises}")
    == ["a in t: 1/2 at 1", "b in t: 1/2 at 1"]

  // Here a takes the only slot that b could have gained.
  expect peaks_of("table t; ceiling 3; 1 give a; 1 give b; 0 give c; {rises}")
    == ["a in t: 2/3 at 1", "b in t: no gain"]
}
