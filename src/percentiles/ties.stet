// The two slower ways to a percentile, for when the share that's waiting is too near the rank's for
// the quick bounds to tell them apart.
part of percentiles

// Returns none if even these bounds can't tell, as in a tie.
fn count_closely(track: Track, rank: Rank, horizon: Horizon) -> Percentile? {
  claim if result is some(wait) { wait.is_true_of(track, rank) and wait.keeps_to(horizon) }

  // Each state's chance of missing every attempt so far is about its top over `bottom`. Every
  // attempt rounds the tops down by less than one.
  bottom = common_total(track).shl(2 * precision)
  enough = bottom.div_rem(Nat.from_u64(rank.one_in)) else panic("no rank is one in 0")
  var tops = List.filled(track.states.size, bottom)
  for done in 0..horizon {
    invariant are_close(tops, bottom.value(), track, done)
    invariant done == 0 or tops.size > 0
    invariant track.states.is_empty() or waits_past(track, rank, done)

    spec earlier = tops
    tops = track.states.map(state => top_after(state, tops))
    proof closeness_carries_over(track, bottom.value(), done, earlier, tops)
    proof closeness_decides(tops, bottom.value(), track, rank, done + 1)
    if tops[0].compare(enough.quotient) <= 0 {
      most = tops[0].add(Nat.from_u64(u64(done + 1)))
      return if most.compare(enough.quotient) <= 0 { :attempts(done + 1) } else { none }
    }
  }

  :more_than(horizon)
}

fn top_after(state: Lottery<Move>, tops: [Nat]) -> Nat {
  claim is_rounded_down(result.value(), exact_sum(state.tickets, tops), state.total.value())

  (weigh_misses(state, tops).div_rem(state.total) else panic("a lottery has a total")).quotient
}

fn count_exactly(track: Track, rank: Rank, horizon: Horizon) -> Percentile {
  claim result.is_true_of(track, rank) and result.keeps_to(horizon) and result is not :not_ever

  // Each state's chance of missing every attempt so far is its top over `bottom`.
  common = common_total(track)
  var tops = List.filled(track.states.size, Nat.from_u64(1)), bottom = Nat.from_u64(1)
  for done in 0..horizon {
    invariant are_ways(tops, track, common.value(), done)
      and bottom.value() == power(common.value(), done)
    invariant done == 0 or tops.size > 0
    invariant track.states.is_empty() or waits_past(track, rank, done)

    spec earlier = tops
    tops = track.states.map(state => ways_after(state, common, tops))
    bottom = bottom.mul(common)
    proof ways_carry_over(track, common.value(), done, earlier, tops)
    proof track.any_scale_will_do(common.value(), rank.one_in, done + 1)
    if tops[0].mul(Nat.from_u64(rank.one_in)).compare(bottom) <= 0 { return :attempts(done + 1) }
  }

  :more_than(horizon)
}

fn ways_after(state: Lottery<Move>, common: Nat, tops: [Nat]) -> Nat {
  claim common.value() % state.total.value() == 0
  claim result.value() == common.value() / state.total.value() * exact_sum(state.tickets, tops)

  weigh_misses(state, tops).mul(exact_quotient(common, state.total))
}

fn weigh_misses(state: Lottery<Move>, tops: [Nat]) -> Nat {
  claim result.value() == exact_sum(state.tickets, tops)

  var sum = Nat.zero()
  for ticket in state.tickets {
    if not ticket.value.is_hit { sum = sum.add(ticket.weight.mul(tops[ticket.value.next])) }
  }

  sum
}

// The least number that every state's total divides.
fn common_total(track: Track) -> Nat {
  claim result.value() > 0

  var common = Nat.from_u64(1)
  for state in track.states { common = least_common_multiple(common, state.total) }

  common
}
