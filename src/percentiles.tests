import ./helpers { game }
import ./merging
import ./model { Name, Sample }
import ./odds
import ./track

fn ranks(text: Str, horizon: Horizon = 1_000_000) -> List<Percentile> {
  played = game(text)
  sword = track.of(played.chain, played.id("sword"))
  find(sword, odds.first_hit(sword).ever, horizon)
}

fn counts(attempts: [Int]) -> List<Percentile> { attempts.map(n => Percentile.attempts(n)) }

test "a plain table's wait is geometric, until a guarantee ends it" {
  expect ranks("table t; 99 give coins; 1 give sword") == counts([69, 230, 459])
  expect ranks("table t; 99 give coins; 1 give sword; after 299 misses give sword")
    == counts([69, 230, 300])
  expect ranks("table t; 99999 give coins; 1 give sword") == counts([69_315, 230_258, 460_515])
}

test "a tie counts, and a hair short of one doesn't" {
  expect ranks("table t; 1 give coins; 1 give sword") == counts([1, 4, 7])
  expect ranks("table t; 1 give coins; 9 give sword") == counts([1, 1, 2])
  expect ranks("table t; 1{"0".repeat(29)}1 give coins; 9{"0".repeat(30)} give sword")
    == counts([1, 2, 3])
}

test "a near tie after a long wait is settled quickly" {
  // One player in ten is still waiting after 690,528.00000008 attempts.
  expect ranks("table t; 299892 give coins; 1 give sword")
    == [:attempts(207_870), :attempts(690_529), :more_than(1_000_000)]
}

test "past the horizon, a wait is only given as a bound" {
  plain = "table t; 99 give coins; 1 give sword"
  expect ranks(plain, 230) == [:attempts(69), :attempts(230), :more_than(230)]
  expect ranks(plain, 229) == [:attempts(69), :more_than(229), :more_than(229)]

  near_tie = "table t; 1{"0".repeat(29)}1 give coins; 9{"0".repeat(30)} give sword"
  expect ranks(near_tie, 1) == [:attempts(1), :more_than(1), :more_than(1)]
}

test "players who never get the prize count as the unluckiest" {
  expect ranks("table t; 1 give coins; 0 give sword") == [:not_ever, :not_ever, :not_ever]
  expect ranks("table t; 1 give coins; 1 give sword; after 1 miss of sword give coins")
    == [:attempts(1), :not_ever, :not_ever]

  // Half of the players get the sword in the end, but there's no attempt by which they all have.
  expect ranks("""
    table t; 1 give coins; 1 roll u
    table u; 1 give rags; 1 give sword; after 1 miss of sword give rags
    """)
    == [:not_ever, :not_ever, :not_ever]
}

test "the horizon holds when just half of the players ever get the prize" {
  half = """
    table t; 1 give coins; 1 roll u; after 1 miss of u give coins; after 1 miss of coins roll u
    table u; 1 give rags; after 20 misses give sword
    """

  expect ranks(half, 21) == [:attempts(21), :not_ever, :not_ever]
  expect ranks(half, 20) == [:more_than(20), :not_ever, :not_ever]
}

test "when half of the players ever get the prize, the unluckiest of them sets the median" {
  half = """
    table t; 1 give coins; 1 roll u; after 1 miss of u give coins; after 1 miss of coins roll u
    table u; 1 give rags; 999 give sword
    """

  expect ranks("{half}; after 50 misses give sword") == [:attempts(51), :not_ever, :not_ever]
  expect ranks(half) == [:not_ever, :not_ever, :not_ever]
}

test "an endless wait that only follows the first hit doesn't count" {
  // A first sword is sure by the second attempt, but later ones can be missed forever.
  once = """
    table t; 1 give coins; 1 roll u; after 1 miss of u give coins; after 1 miss of coins roll u
    table u; 1 roll first; after 2 misses of coins roll later
    table first; avoid all; 1 give rags; 1 give sword
    table later; 1 give rags; 1 give sword
    """

  expect ranks(once) == [:attempts(2), :not_ever, :not_ever]
}

test "the bounds hold the exact chance, and give the exact count" (sample: Sample, name: Name) {
  played = game(sample.text())
  hits = merging.merged(track.of(played.chain, played.id(name.name)))
  var waiting = Waiting(hits), exact = List.filled(hits.states.size, Fraction.of(1))
  for _ in 0..6 {
    waiting.add_attempt(proof_only(hits))
    exact = hits.states.map(state => {
      var sum = Fraction.of(0)
      for ticket in state.tickets.filter(ticket => not ticket.value.is_hit) {
        sum = sum.add(Fraction(ticket.weight, state.total).mul(exact[ticket.value.next]))
      }

      sum
    })

    for at, chance in waiting.chances {
      expect not exact[at].is_below(Fraction.of(u64(chance.low), certainty))
      expect not Fraction.of(u64(chance.high), certainty).is_below(exact[at])
    }
  }

  found = find(hits, odds.first_hit(hits).ever, 50)
  for at, rank in Rank.all {
    expect count_exactly(hits, rank, 50)
      == if found[at] is :not_ever { Percentile.more_than(50) } else { found[at] }
    if found[at] is not :not_ever and count_closely(hits, rank, 50) is some(wait) {
      expect wait == found[at]
    }
  }
}
