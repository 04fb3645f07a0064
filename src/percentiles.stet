// How long unlucky players wait: the attempts after which only one new player in two, in ten or in
// a hundred is still without the prize.
//
// The exact chance of n misses has about n digits, so it's followed between a lower and an upper
// bound instead. The count of attempts is still exact, since it's only accepted if both bounds give
// the same one. If they don't, it's worked out again with no rounding.
import big { Nat }
import ./fraction { Fraction, exact_quotient, least_common_multiple }
import ./track { Track }

pub table Rank | percent: Int | one_in: u64 {
  median       | 50           | 2
  unlucky      | 90           | 10
  very_unlucky | 99           | 100
}

// The most attempts that a wait is followed for.
pub type Horizon = Int where it >= 1

pub type Percentile = attempts(Int) | more_than(Horizon) | not_ever

// Returns one for each of `Rank.all`. `ever` is the chance that the prize comes at all.
pub fn find(track: Track, ever: Fraction, horizon: Horizon) -> List<Percentile> {
  hopeless = ever.distance(Fraction.of(1))
  var waiting = Waiting(track)
  Rank.all.map(rank => {
    share = Fraction.of(1, rank.one_in)
    if share.is_below(hopeless) { return :not_ever }
    if share == hopeless {
      // Everyone else must have had it. That's either before any state comes round again, or never.
      return if count_exactly(track, rank, track.states.size) is some(n) {
        :attempts(n)
      } else {
        :not_ever
      }
    }

    while waiting.is_surely_above(rank) {
      if waiting.attempts == horizon { return :more_than(horizon) }
      waiting.add_attempt()
    }

    if waiting.is_surely_within(rank) { return :attempts(waiting.attempts) }
    if count_exactly(track, rank, horizon) is some(n) { :attempts(n) } else { :more_than(horizon) }
  })
}

const precision = 60
const certainty = 1 << precision

// A chance is at least `low / certainty`, and at most `high / certainty`.
data Bounds { low: Int, high: Int }

fn bounds(weight: Nat, total: Nat) -> Bounds {
  division = weight.shl(precision).div_rem(total) else panic("a lottery has a total")
  low = Int(division.quotient.to_u64() else panic("a chance is at most one"))
  Bounds { low, high: if division.remainder.is_zero() { low } else { low + 1 } }
}

data Miss { chance: Bounds, next: Int }

// For each state, `chances` has the chance that the next `attempts` attempts are all misses.
type Waiting {
  misses: List<List<Miss>>,
  attempts: Int = 0,
  chances: List<Bounds>,
  spare: List<Bounds>,
}

fn Waiting.new(track: Track) -> Waiting {
  misses = track.states.map(state => {
    state.tickets
      .filter(ticket => not ticket.value.is_hit)
      .map(ticket => Miss { chance: bounds(ticket.weight, state.total), next: ticket.value.next })
  })

  chances = List.filled(misses.size, Bounds { low: certainty, high: certainty })
  Waiting { misses, chances, spare: chances }
}

fn Waiting.add_attempt(edit self) {
  for state, misses in @misses {
    var low: i128 = 0, high: i128 = 0
    for miss in misses {
      later = @chances[miss.next]
      low += i128(miss.chance.low) * i128(later.low)
      high += i128(miss.chance.high) * i128(later.high)
    }

    @spare[state] = Bounds {
      low: Int(low >> precision),
      high: Int((high + certainty - 1) >> precision),
    }
  }

  swap(edit @chances, edit @spare)
  @attempts += 1
}

fn Waiting.is_surely_above(self, rank: Rank) -> Bool {
  @chances[0].low > certainty / Int(rank.one_in)
}

fn Waiting.is_surely_within(self, rank: Rank) -> Bool {
  @chances[0].high <= certainty / Int(rank.one_in)
}

// Returns none if it takes more than `limit` attempts.
fn count_exactly(track: Track, rank: Rank, limit: Int) -> Int? {
  var common = Nat.from_u64(1)
  for state in track.states { common = least_common_multiple(common, state.total) }

  // Each state's chance of missing every attempt so far is its top over `bottom`.
  var tops = List.filled(track.states.size, Nat.from_u64(1)), bottom = Nat.from_u64(1)
  for attempts in 1..=limit {
    tops = track.states.map(state => {
      var sum = Nat.zero()
      for ticket in state.tickets {
        if not ticket.value.is_hit { sum = sum.add(ticket.weight.mul(tops[ticket.value.next])) }
      }

      sum.mul(exact_quotient(common, state.total))
    })

    bottom = bottom.mul(common)
    if tops[0].mul(Nat.from_u64(rank.one_in)).compare(bottom) <= 0 { return attempts }
  }

  none
}
