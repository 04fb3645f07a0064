// The quick way to a percentile. It follows each state's chance of a run of misses between a lower
// and an upper bound, and only accepts a count if both bounds give the same one.
part of percentiles

const precision = 60
const certainty = 1 << precision

// A chance is at least `low / certainty`, and at most `high / certainty`.
data Bounds { low: Int, high: Int }

spec fn Bounds.hold(self, top: Int, bottom: Int) -> Bool {
  0 <= @low and @low * bottom <= top * certainty <= @high * bottom
}

fn bounds(weight: Nat, total: Nat) -> Bounds {
  claim result.hold(weight.value(), total.value())

  division = weight.shl(precision).div_rem(total) else panic("a lottery has a total")
  low = Int(division.quotient.to_u64() else panic("a chance is at most one"))
  Bounds { low, high: if division.remainder.is_zero() { low } else { low + 1 } }
}

data Miss { chance: Bounds, next: Int }

spec fn stand_for(misses: [Miss], tickets: [Ticket<Move>], total: Int) -> Bool {
  misses.size == tickets.size and every at, miss in misses {
    miss.next == tickets[at].value.next and miss.chance.hold(tickets[at].weight.value(), total)
  }
}

spec fn are_misses_of(misses: [Miss], state: Lottery<Move>) -> Bool {
  stand_for(misses, state.tickets.filter(ticket => not ticket.value.is_hit), state.total.value())
}

fn misses_of(state: Lottery<Move>) -> List<Miss> {
  claim are_misses_of(result, state)

  state.tickets
    .filter(ticket => not ticket.value.is_hit)
    .map(ticket => Miss { chance: bounds(ticket.weight, state.total), next: ticket.value.next })
}

// For each state, `chances` has the chance that the next `attempts` attempts are all misses.
type Waiting {
  misses: List<List<Miss>>,
  attempts: Int = 0,
  chances: List<Bounds>,
  spare: List<Bounds>,
}

spec fn Waiting.follows(self, track: Track) -> Bool {
  @attempts >= 0
    and @misses.size == track.states.size
    and @spare.size == track.states.size
    and hold_after(@chances, track, @attempts)
    and every at, state in track.states { are_misses_of(@misses[at], state) }
}

spec fn hold_after(chances: [Bounds], track: Track, count: Int) -> Bool {
  chances.size == track.states.size
    and every at, chance in chances { chance.hold_from(track, at, count) }
}

spec fn Bounds.hold_from(self, track: Track, state: Int, count: Int) -> Bool {
  scale = product_of_totals(track.states)
  @hold(track.ways_to_miss(scale, state, count), power(scale, count))
}

fn Waiting.new(track: Track) -> Waiting {
  claim result.follows(track) and result.attempts == 0

  chances = List.filled(track.states.size, Bounds { low: certainty, high: certainty })
  Waiting { misses: track.states.map(misses_of), chances, spare: chances }
}

// Returns none if the rank's share falls between the bounds, so that they can't tell.
fn Waiting.count_quickly(
  edit self,
  track: ProofOnly<Track>,
  rank: Rank,
  horizon: Horizon,
) -> Percentile? {
  proved require @follows(track) and waits_past(track, rank, @attempts - 1)
  proved require @attempts <= horizon
  claim @follows(track) and waits_past(track, rank, @attempts - 1) and @attempts <= horizon
  claim if result is some(wait) { wait.is_true_of(track, rank) and wait.keeps_to(horizon) }

  while @is_surely_above(rank) {
    proof @is_sure(track, rank)
    if @attempts == horizon { return :more_than(horizon) }
    @add_attempt(track)
  }

  proof @is_sure(track, rank)
  if @is_surely_within(rank) { :attempts(@attempts) } else { none }
}

fn Waiting.add_attempt(edit self, track: ProofOnly<Track>) {
  proved require @follows(track)
  claim @follows(track) and @attempts == old @attempts + 1

  for state, misses in @misses {
    @spare[state] = one_more_miss(misses, @chances)
    proof bounds_carry_over(track, state, @attempts, misses, @chances, @spare[state])
  }

  swap(edit @chances, edit @spare)
  @attempts += 1
}

// The lower bound is rounded down, and the upper one up.
fn one_more_miss(misses: [Miss], chances: [Bounds]) -> Bounds {
  claim result.round_outward(low_sum(misses, chances), high_sum(misses, chances))

  var low: i128 = 0, high: i128 = 0
  for miss in misses {
    later = chances[miss.next]
    low += i128(miss.chance.low) * i128(later.low)
    high += i128(miss.chance.high) * i128(later.high)
  }

  Bounds { low: Int(low >> precision), high: Int((high + certainty - 1) >> precision) }
}

fn Waiting.is_surely_above(self, rank: Rank) -> Bool {
  @chances[0].low > certainty / Int(rank.one_in)
}

fn Waiting.is_surely_within(self, rank: Rank) -> Bool {
  @chances[0].high <= certainty / Int(rank.one_in)
}
