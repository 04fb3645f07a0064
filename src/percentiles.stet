// How long unlucky players wait: the attempts after which only one new player in two, in ten or in
// a hundred is still without the prize.
//
// A player who never gets the prize is locked out. If more than a rank's share are, that rank is
// never reached. Otherwise there are four ways to find it, and a count from any of them is exact.
//
// If fewer are locked out, the share that's still waiting is followed until it falls to the rank's.
// After n attempts, that share has about n digits, so these are tried in turn until one can tell:
// 1. `count_quickly` keeps it between two bounds of 60 bits, which is nearly always enough.
// 2. `count_closely` starts again with far longer bounds, which settles a near tie.
// 3. `count_exactly` starts again with no rounding, which is slow but settles even a tie.
//
// If exactly the rank's share are locked out, the share that's waiting can't fall below it, and may
// only get closer forever. Bounds can't tell whether it gets there, so:
// 4. `count_to_last_hit` looks for the attempt by which all the other players have had the prize.
part percentiles/bounds, percentiles/ties, percentiles/lockout, proofs/lockout, proofs/percentiles

import big { Nat, power }
import ./fraction { Fraction, exact_quotient, least_common_multiple }
import ./lottery { Lottery, Ticket, divides_evenly, product_of_totals, weight_of }
import ./solver { Equation, Term }
import ./track { Move, Track }

pub table Rank | percent: Int | one_in: u64 {
  median       | 50           | 2
  unlucky      | 90           | 10
  very_unlucky | 99           | 100
}

// The percentage that a report prints is the one that the counts are proved for.
claim every rank: Rank { (100 - rank.percent) * rank.one_in == 100 }

// The most attempts that a wait is followed for.
pub type Horizon = Int where it >= 1

pub type Percentile = attempts(Int) | more_than(Horizon) | not_ever

spec fn waits_past(track: Track, rank: Rank, count: Int) -> Bool {
  every attempts in 0..=count { track.leaves_waiting(rank.one_in, attempts) }
}

// A count is the first that's enough, and a bound is one that isn't.
spec fn Percentile.is_true_of(self, track: Track, rank: Rank) -> Bool {
  match self {
    :attempts(count) =>
      waits_past(track, rank, count - 1) and not track.leaves_waiting(rank.one_in, count)
    :more_than(count) => waits_past(track, rank, count)
    :not_ever => true  // This rests on the equations for `ever`, which are only tested.
  }
}

// No wait is followed past the horizon, or given up on before it.
pub spec fn Percentile.keeps_to(self, horizon: Int) -> Bool {
  match self {
    :attempts(count) => count <= horizon
    :more_than(count) => count == horizon
    :not_ever => true
  }
}

pub spec fn are_percentiles(found: [Percentile], track: Track) -> Bool {
  found.size == Rank.all.size and every at, rank in Rank.all { found[at].is_true_of(track, rank) }
}

// Returns one for each of `Rank.all`. `ever` is the chance that the prize comes at all.
pub fn find(track: Track, ever: Fraction, horizon: Horizon) -> List<Percentile> {
  claim if succeeds { are_percentiles(result, track) }
  claim if succeeds {
    every wait in result { wait.keeps_to(horizon) }
  }

  locked_out = ever.distance(Fraction.of(1))
  var waiting = Waiting(track), found = List<Percentile>()
  for at, rank in Rank.all {
    // Each rank carries on from the one before, which can't have waited longer.
    invariant every later in Rank.all[at..] { waits_past(track, later, waiting.attempts - 1) }

    share = Fraction.of(1, rank.one_in)
    wait: Percentile = if share.is_below(locked_out) {
      :not_ever
    } else if share == locked_out {
      count_to_last_hit(track, rank, horizon)
    } else {
      waiting.count_quickly(proof_only(track), rank, horizon)
        else count_closely(track, rank, horizon)
        else count_exactly(track, rank, horizon)
    }

    found.push(wait)
  }

  found
}
