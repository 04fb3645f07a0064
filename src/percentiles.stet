// How long unlucky players wait: the attempts after which only one new player in two, in ten or in
// a hundred is still without the prize.
//
// The exact chance of n misses has about n digits, so it's followed between a lower and an upper
// bound instead. The count of attempts is still exact, since it's only accepted if both bounds give
// the same one. If they don't, it's worked out again with far longer bounds, and as a last resort
// with no rounding.
part lockout, proofs/lockout, proofs/percentiles

import big { Nat, power }
import ./fraction { Fraction, exact_quotient, least_common_multiple }
import ./lottery { Lottery, Ticket, divides_evenly, product_of_totals, weight_of }
import ./solver { Equation, Term }
import ./track { Move, Track }

pub table Rank | percent: Int | one_in: u64 {
  median       | 50           | 2
  unlucky      | 90           | 10
  very_unlucky | 99           | 100
}

// The percentage that a report prints is the one that the counts are proved for.
claim every rank: Rank { (100 - rank.percent) * rank.one_in == 100 }

// The most attempts that a wait is followed for.
pub type Horizon = Int where it >= 1

pub type Percentile = attempts(Int) | more_than(Horizon) | not_ever

spec fn waits_past(track: Track, rank: Rank, count: Int) -> Bool {
  every attempts in 0..=count { track.leaves_waiting(rank.one_in, attempts) }
}

// A count is the first that's enough, and a bound is one that isn't.
spec fn Percentile.is_true_of(self, track: Track, rank: Rank) -> Bool {
  match self {
    :attempts(count) =>
      waits_past(track, rank, count - 1) and not track.leaves_waiting(rank.one_in, count)
    :more_than(count) => waits_past(track, rank, count)
    :not_ever => true  // This rests on the equations for `ever`, which are only tested.
  }
}

// No wait is followed past the horizon, or given up on before it.
pub spec fn Percentile.keeps_to(self, horizon: Int) -> Bool {
  match self {
    :attempts(count) => count <= horizon
    :more_than(count) => count == horizon
    :not_ever => true
  }
}

pub spec fn are_percentiles(found: [Percentile], track: Track) -> Bool {
  found.size == Rank.all.size and every at, rank in Rank.all { found[at].is_true_of(track, rank) }
}

// Returns one for each of `Rank.all`. `ever` is the chance that the prize comes at all.
pub fn find(track: Track, ever: Fraction, horizon: Horizon) -> List<Percentile> {
  claim if succeeds { are_percentiles(result, track) }
  claim if succeeds {
    every wait in result { wait.keeps_to(horizon) }
  }

  hopeless = ever.distance(Fraction.of(1))
  var waiting = Waiting(track), found = List<Percentile>()
  for at, rank in Rank.all {
    // Each rank carries on from the one before, which can't have waited longer.
    invariant every later in Rank.all[at..] { waits_past(track, later, waiting.attempts - 1) }

    found.push(waiting.wait_for(track, rank, hopeless, horizon))
  }

  found
}

fn Waiting.wait_for(
  edit self,
  track: Track,
  rank: Rank,
  hopeless: Fraction,
  horizon: Horizon,
) -> Percentile {
  proved require @follows(track) and waits_past(track, rank, @attempts - 1)
  proved require @attempts <= horizon
  claim @follows(track) and waits_past(track, rank, @attempts - 1) and @attempts <= horizon
  claim if succeeds { result.is_true_of(track, rank) and result.keeps_to(horizon) }

  share = Fraction.of(1, rank.one_in)
  if share.is_below(hopeless) { return :not_ever }
  if share == hopeless {
    // Everyone else must have had it. That's either before any state comes round again, or never.
    limit = min(track.states.size, horizon)
    if count_to_last_hit(track, rank, limit) is some(n) { return :attempts(n) }
    return if limit < track.states.size { :more_than(horizon) } else { :not_ever }
  }

  while @is_surely_above(rank) {
    proof @is_sure(track, rank)
    if @attempts == horizon { return :more_than(horizon) }
    @add_attempt(proof_only(track))
  }

  proof @is_sure(track, rank)
  if @is_surely_within(rank) { return :attempts(@attempts) }
  if count_closely(track, rank, horizon) is some(wait) { return wait }
  if count_exactly(track, rank, horizon) is some(n) { :attempts(n) } else { :more_than(horizon) }
}

const precision = 60
const certainty = 1 << precision

// A chance is at least `low / certainty`, and at most `high / certainty`.
data Bounds { low: Int, high: Int }

spec fn Bounds.hold(self, top: Int, bottom: Int) -> Bool {
  0 <= @low and @low * bottom <= top * certainty <= @high * bottom
}

fn bounds(weight: Nat, total: Nat) -> Bounds {
  claim result.hold(weight.value(), total.value())

  division = weight.shl(precision).div_rem(total) else panic("a lottery has a total")
  low = Int(division.quotient.to_u64() else panic("a chance is at most one"))
  Bounds { low, high: if division.remainder.is_zero() { low } else { low + 1 } }
}

data Miss { chance: Bounds, next: Int }

spec fn stand_for(misses: [Miss], tickets: [Ticket<Move>], total: Int) -> Bool {
  misses.size == tickets.size and every at, miss in misses {
    miss.next == tickets[at].value.next and miss.chance.hold(tickets[at].weight.value(), total)
  }
}

spec fn are_misses_of(misses: [Miss], state: Lottery<Move>) -> Bool {
  stand_for(misses, state.tickets.filter(ticket => not ticket.value.is_hit), state.total.value())
}

fn misses_of(state: Lottery<Move>) -> List<Miss> {
  claim are_misses_of(result, state)

  state.tickets
    .filter(ticket => not ticket.value.is_hit)
    .map(ticket => Miss { chance: bounds(ticket.weight, state.total), next: ticket.value.next })
}

// For each state, `chances` has the chance that the next `attempts` attempts are all misses.
type Waiting {
  misses: List<List<Miss>>,
  attempts: Int = 0,
  chances: List<Bounds>,
  spare: List<Bounds>,
}

spec fn Waiting.follows(self, track: Track) -> Bool {
  @attempts >= 0
    and @misses.size == track.states.size
    and @spare.size == track.states.size
    and hold_after(@chances, track, @attempts)
    and every at, state in track.states { are_misses_of(@misses[at], state) }
}

spec fn hold_after(chances: [Bounds], track: Track, count: Int) -> Bool {
  chances.size == track.states.size
    and every at, chance in chances { chance.hold_from(track, at, count) }
}

spec fn Bounds.hold_from(self, track: Track, state: Int, count: Int) -> Bool {
  scale = product_of_totals(track.states)
  @hold(track.ways_to_miss(scale, state, count), power(scale, count))
}

fn Waiting.new(track: Track) -> Waiting {
  claim result.follows(track) and result.attempts == 0

  chances = List.filled(track.states.size, Bounds { low: certainty, high: certainty })
  Waiting { misses: track.states.map(misses_of), chances, spare: chances }
}

fn Waiting.add_attempt(edit self, track: ProofOnly<Track>) {
  proved require @follows(track)
  claim @follows(track) and @attempts == old @attempts + 1

  for state, misses in @misses {
    @spare[state] = one_more_miss(misses, @chances)
    proof bounds_carry_over(track, state, @attempts, misses, @chances, @spare[state])
  }

  swap(edit @chances, edit @spare)
  @attempts += 1
}

// The lower bound is rounded down, and the upper one up.
fn one_more_miss(misses: [Miss], chances: [Bounds]) -> Bounds {
  claim result.round_outward(low_sum(misses, chances), high_sum(misses, chances))

  var low: i128 = 0, high: i128 = 0
  for miss in misses {
    later = chances[miss.next]
    low += i128(miss.chance.low) * i128(later.low)
    high += i128(miss.chance.high) * i128(later.high)
  }

  Bounds { low: Int(low >> precision), high: Int((high + certainty - 1) >> precision) }
}

fn Waiting.is_surely_above(self, rank: Rank) -> Bool {
  @chances[0].low > certainty / Int(rank.one_in)
}

fn Waiting.is_surely_within(self, rank: Rank) -> Bool {
  @chances[0].high <= certainty / Int(rank.one_in)
}

// Returns none for a tie, or for something very like one.
fn count_closely(track: Track, rank: Rank, horizon: Horizon) -> Percentile? {
  claim if result is some(wait) { wait.is_true_of(track, rank) and wait.keeps_to(horizon) }

  // Each state's chance of missing every attempt so far is about its top over `bottom`. Every
  // attempt rounds the tops down by less than one.
  bottom = common_total(track).shl(2 * precision)
  enough = bottom.div_rem(Nat.from_u64(rank.one_in)) else panic("no rank is one in 0")
  var tops = List.filled(track.states.size, bottom)
  for done in 0..horizon {
    invariant are_close(tops, bottom.value(), track, done)
    invariant done == 0 or tops.size > 0
    invariant track.states.is_empty() or waits_past(track, rank, done)

    spec earlier = tops
    tops = track.states.map(state => top_after(state, tops))
    proof closeness_carries_over(track, bottom.value(), done, earlier, tops)
    proof closeness_decides(tops, bottom.value(), track, rank, done + 1)
    if tops[0].compare(enough.quotient) <= 0 {
      most = tops[0].add(Nat.from_u64(u64(done + 1)))
      return if most.compare(enough.quotient) <= 0 { :attempts(done + 1) } else { none }
    }
  }

  :more_than(horizon)
}

fn top_after(state: Lottery<Move>, tops: [Nat]) -> Nat {
  claim is_rounded_down(result.value(), exact_sum(state.tickets, tops), state.total.value())

  (weigh_misses(state, tops).div_rem(state.total) else panic("a lottery has a total")).quotient
}

// Returns none if it takes more than `limit` attempts.
fn count_exactly(track: Track, rank: Rank, limit: Int) -> Int? {
  claim if result is some(count) {
    count <= limit and Percentile.attempts(count).is_true_of(track, rank)
  } else {
    track.states.is_empty() or waits_past(track, rank, limit)
  }

  // Each state's chance of missing every attempt so far is its top over `bottom`.
  common = common_total(track)
  var tops = List.filled(track.states.size, Nat.from_u64(1)), bottom = Nat.from_u64(1)
  for done in 0..limit {
    invariant are_ways(tops, track, common.value(), done)
      and bottom.value() == power(common.value(), done)
    invariant track.states.is_empty() or waits_past(track, rank, done)

    spec earlier = tops
    tops = track.states.map(state => ways_after(state, common, tops))
    bottom = bottom.mul(common)
    proof ways_carry_over(track, common.value(), done, earlier, tops)
    proof track.any_scale_will_do(common.value(), rank.one_in, done + 1)
    if tops[0].mul(Nat.from_u64(rank.one_in)).compare(bottom) <= 0 { return done + 1 }
  }

  none
}

fn ways_after(state: Lottery<Move>, common: Nat, tops: [Nat]) -> Nat {
  claim common.value() % state.total.value() == 0
  claim result.value() == common.value() / state.total.value() * exact_sum(state.tickets, tops)

  weigh_misses(state, tops).mul(exact_quotient(common, state.total))
}

fn weigh_misses(state: Lottery<Move>, tops: [Nat]) -> Nat {
  claim result.value() == exact_sum(state.tickets, tops)

  var sum = Nat.zero()
  for ticket in state.tickets {
    if not ticket.value.is_hit { sum = sum.add(ticket.weight.mul(tops[ticket.value.next])) }
  }

  sum
}

// The least number that every state's total divides.
fn common_total(track: Track) -> Nat {
  claim result.value() > 0

  var common = Nat.from_u64(1)
  for state in track.states { common = least_common_multiple(common, state.total) }

  common
}
