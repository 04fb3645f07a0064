// Why the bounds always hold the exact chance, and what follows when both are on one side of a
// rank.
part of percentiles

proof fn Waiting.is_sure(self, track: Track, rank: Rank) {
  require @follows(track), @chances.size > 0
  claim if @chances[0].low > certainty / rank.one_in {
    track.leaves_waiting(rank.one_in, @attempts)
  }

  claim if @chances[0].high <= certainty / rank.one_in {
    not track.leaves_waiting(rank.one_in, @attempts)
  }

  prove @chances[0].hold_from(track, 0, @attempts)
}

spec fn low_sum(misses: [Miss], chances: [Bounds]) -> Int {
  misses.sum(miss => if chances.get(miss.next) is some(later) {
    miss.chance.low * later.low
  } else {
    0
  })
}

spec fn high_sum(misses: [Miss], chances: [Bounds]) -> Int {
  misses.sum(miss => if chances.get(miss.next) is some(later) {
    miss.chance.high * later.high
  } else {
    0
  })
}

spec fn Bounds.round_outward(self, low: Int, high: Int) -> Bool {
  (low < 0 or @low >= 0) and @low * certainty <= low and high <= @high * certainty
}

proof fn bounds_carry_over(
  track: Track,
  state: Int,
  count: Int,
  misses: [Miss],
  chances: [Bounds],
  next: Bounds,
) {
  require count >= 0, 0 <= state < track.states.size, hold_after(chances, track, count)
  require are_misses_of(misses, track.states[state])
  require next.round_outward(low_sum(misses, chances), high_sum(misses, chances))
  claim next.hold_from(track, state, count + 1)

  scale = product_of_totals(track.states)
  total = track.states[state].total.value()
  tickets = track.states[state].tickets.filter(ticket => not ticket.value.is_hit)
  lottery.product_divides_evenly(track.states)
  sums_hold(track, count, misses, chances, tickets, total)
  ways = track.ways_through(scale, tickets, count)
  prove ways == track.ways_through(scale, track.states[state].tickets, count)
  rounding_holds(
    next,
    low_sum(misses, chances),
    high_sum(misses, chances),
    ways,
    total * power(scale, count),
    scale / total,
  )
  prove scale / total * (total * power(scale, count)) == power(scale, count + 1)
}

// As `Bounds.hold`, for a product of two bounds.
spec fn finely_hold(low: Int, high: Int, top: Int, bottom: Int) -> Bool {
  0 <= low and low * bottom <= top * certainty * certainty <= high * bottom
}

proof fn sums_hold(
  track: Track,
  count: Int,
  misses: [Miss],
  chances: [Bounds],
  tickets: [Ticket<Move>],
  total: Int,
) {
  spec scale = product_of_totals(track.states)

  require total > 0, hold_after(chances, track, count), stand_for(misses, tickets, total)
  require every ticket in tickets { not ticket.value.is_hit }

  claim finely_hold(
    low_sum(misses, chances),
    high_sum(misses, chances),
    track.ways_through(scale, tickets, count),
    total * power(scale, count),
  )

  decreases misses.size

  last = misses.size - 1
  if last < 0 { return }
  sums_hold(track, count, misses[..last], chances, tickets[..last], total)
  miss = misses[last]
  weight = tickets[last].weight.value()
  later = chances.get(miss.next) else Bounds { low: 0, high: 0 }
  ways = track.ways_to_miss(scale, miss.next, count)
  products_hold(miss.chance, weight, total, later, ways, power(scale, count))

  // Each of the three sums grows by one of those products.
  prove low_sum(misses, chances) == low_sum(misses[..last], chances) + miss.chance.low * later.low
  prove high_sum(misses, chances)
    == high_sum(misses[..last], chances) + miss.chance.high * later.high
  prove track.ways_through(scale, tickets, count)
    == track.ways_through(scale, tickets[..last], count) + weight * ways
}

proof fn products_hold(
  first: Bounds,
  top: Int,
  bottom: Int,
  later: Bounds,
  later_top: Int,
  later_bottom: Int,
) {
  require bottom > 0, later_bottom > 0, first.hold(top, bottom), later.hold(later_top, later_bottom)
  claim finely_hold(
    first.low * later.low,
    first.high * later.high,
    top * later_top,
    bottom * later_bottom,
  )

  products_keep_order(
    first.low * bottom,
    top * certainty,
    later.low * later_bottom,
    later_top * certainty,
  )
  products_keep_order(
    top * certainty,
    first.high * bottom,
    later_top * certainty,
    later.high * later_bottom,
  )
}

proof fn products_keep_order(a: Int, above_a: Int, b: Int, above_b: Int) {
  require 0 <= a <= above_a, 0 <= b <= above_b
  claim a * b <= above_a * above_b
}

proof fn rounding_holds(rounded: Bounds, low: Int, high: Int, top: Int, bottom: Int, factor: Int) {
  require rounded.round_outward(low, high),
    finely_hold(low, high, top, bottom),
    bottom > 0,
    factor >= 0
  claim rounded.hold(factor * top, factor * bottom)

  prove rounded.hold(top, bottom)
}

spec fn exact_sum(tickets: [Ticket<Move>], tops: [Nat]) -> Int {
  tickets.sum(ticket => if not ticket.value.is_hit and tops.get(ticket.value.next) is some(top) {
    ticket.weight.value() * top.value()
  } else {
    0
  })
}

spec fn are_ways(tops: [Nat], track: Track, scale: Int, count: Int) -> Bool {
  tops.size == track.states.size
    and every at, top in tops { top.value() == track.ways_to_miss(scale, at, count) }
}

proof fn ways_carry_over(track: Track, scale: Int, count: Int, earlier: [Nat], tops: [Nat]) {
  require count >= 0, are_ways(earlier, track, scale, count), tops.size == track.states.size
  require every at, state in track.states {
    tops[at].value() == scale / state.total.value() * exact_sum(state.tickets, earlier)
  }

  claim are_ways(tops, track, scale, count + 1)

  prove every state in track.states {
    exact_sum(state.tickets, earlier) == track.ways_through(scale, state.tickets, count)
  }
}

// Whether `ways / all_ways` is from `low / bottom` to `high / bottom`.
spec fn lie_around(low: Int, high: Int, bottom: Int, ways: Int, all_ways: Int) -> Bool {
  low * all_ways <= ways * bottom <= high * all_ways
}

// Whether a top has lost at most one for each of `count` attempts.
spec fn is_close(top: Int, bottom: Int, track: Track, state: Int, count: Int) -> Bool {
  scale = product_of_totals(track.states)
  lie_around(top, top + count, bottom, track.ways_to_miss(scale, state, count), power(scale, count))
}

spec fn are_close(tops: [Nat], bottom: Int, track: Track, count: Int) -> Bool {
  tops.size == track.states.size
    and every at, top in tops { is_close(top.value(), bottom, track, at, count) }
}

spec fn is_rounded_down(top: Int, sum: Int, total: Int) -> Bool {
  top * total <= sum <= (top + 1) * total
}

proof fn closeness_decides(tops: [Nat], bottom: Int, track: Track, rank: Rank, count: Int) {
  require bottom > 0, count >= 0, are_close(tops, bottom, track, count)
  claim if tops.first() is some(top) and top.value() > bottom / rank.one_in {
    track.leaves_waiting(rank.one_in, count)
  }

  claim if tops.first() is some(top) and top.value() + count <= bottom / rank.one_in {
    not track.leaves_waiting(rank.one_in, count)
  }

  top = tops.first() else return
  scale = product_of_totals(track.states)
  sides_agree(
    top.value(),
    top.value() + count,
    bottom,
    track.ways_to_miss(scale, 0, count),
    power(scale, count),
    rank.one_in,
  )
}

proof fn sides_agree(low: Int, high: Int, bottom: Int, ways: Int, all_ways: Int, one_in: Int) {
  require bottom > 0, all_ways > 0, one_in > 0, lie_around(low, high, bottom, ways, all_ways)
  claim if low > bottom / one_in { ways * one_in > all_ways }
  claim if high <= bottom / one_in { ways * one_in <= all_ways }
}

proof fn closeness_carries_over(
  track: Track,
  bottom: Int,
  count: Int,
  earlier: [Nat],
  tops: [Nat],
) {
  require count >= 0, are_close(earlier, bottom, track, count), tops.size == track.states.size
  require every at, state in track.states {
    is_rounded_down(tops[at].value(), exact_sum(state.tickets, earlier), state.total.value())
  }

  claim are_close(tops, bottom, track, count + 1)

  scale = product_of_totals(track.states)
  lottery.product_divides_evenly(track.states)
  prove every at, top in tops { is_close(top.value(), bottom, track, at, count + 1) } by {
    tickets = track.states[at].tickets
    total = track.states[at].total.value()
    sums_are_close(track, bottom, count, earlier, tickets)
    division_loses_one(
      top.value(),
      count,
      exact_sum(tickets, earlier),
      total,
      bottom,
      track.ways_through(scale, tickets, count),
      power(scale, count),
      scale / total,
    )
    prove scale / total * (total * power(scale, count)) == power(scale, count + 1)
  }
}

proof fn sums_are_close(
  track: Track,
  bottom: Int,
  count: Int,
  tops: [Nat],
  tickets: [Ticket<Move>],
) {
  spec scale = product_of_totals(track.states)

  require count >= 0, are_close(tops, bottom, track, count)

  claim lie_around(
    exact_sum(tickets, tops),
    exact_sum(tickets, tops) + count * weight_of(tickets),
    bottom,
    track.ways_through(scale, tickets, count),
    power(scale, count),
  )

  decreases tickets.size

  last = tickets.last() else return
  rest = tickets[..tickets.size - 1]
  sums_are_close(track, bottom, count, tops, rest)
  weight = last.weight.value()
  is_miss = not last.value.is_hit and 0 <= last.value.next < tops.size
  top = if is_miss { tops[last.value.next].value() } else { 0 }
  ways = if is_miss { track.ways_to_miss(scale, last.value.next, count) } else { 0 }
  prove if is_miss { is_close(top, bottom, track, last.value.next, count) }
  prove lie_around(weight * top, weight * (top + count), bottom, weight * ways, power(scale, count))

  // Each of the three sums grows by the last ticket's part.
  prove weight_of(tickets) == weight_of(rest) + weight
  prove exact_sum(tickets, tops) == exact_sum(rest, tops) + weight * top
  prove track.ways_through(scale, tickets, count)
    == track.ways_through(scale, rest, count) + weight * ways
}

proof fn division_loses_one(
  top: Int,
  lost: Int,
  sum: Int,
  total: Int,
  bottom: Int,
  ways: Int,
  all_ways: Int,
  factor: Int,
) {
  require is_rounded_down(top, sum, total), all_ways > 0, factor >= 0
  require lie_around(sum, sum + lost * total, bottom, ways, all_ways)
  claim lie_around(top, top + lost + 1, bottom, factor * ways, factor * (total * all_ways))
}
