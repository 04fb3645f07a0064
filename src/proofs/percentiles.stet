// Why the bounds always hold the exact chance, and what follows when both are on one side of a
// rank.
part of percentiles

proof fn Waiting.is_sure(self, track: Track, rank: Rank) {
  require @follows(track), @chances.size > 0
  claim if @chances[0].low > certainty / rank.one_in {
    track.leaves_waiting(rank.one_in, @attempts)
  }

  claim if @chances[0].high <= certainty / rank.one_in {
    not track.leaves_waiting(rank.one_in, @attempts)
  }

  prove @chances[0].hold_from(track, 0, @attempts)
}

spec fn low_sum(misses: [Miss], chances: [Bounds]) -> Int {
  misses.sum(miss => if chances.get(miss.next) is some(later) {
    miss.chance.low * later.low
  } else {
    0
  })
}

spec fn high_sum(misses: [Miss], chances: [Bounds]) -> Int {
  misses.sum(miss => if chances.get(miss.next) is some(later) {
    miss.chance.high * later.high
  } else {
    0
  })
}

spec fn Bounds.round_outward(self, low: Int, high: Int) -> Bool {
  (low < 0 or @low >= 0) and @low * certainty <= low and high <= @high * certainty
}

proof fn bounds_carry_over(
  track: Track,
  state: Int,
  count: Int,
  misses: [Miss],
  chances: [Bounds],
  next: Bounds,
) {
  require count >= 0, 0 <= state < track.states.size, hold_after(chances, track, count)
  require are_misses_of(misses, track.states[state])
  require next.round_outward(low_sum(misses, chances), high_sum(misses, chances))
  claim next.hold_from(track, state, count + 1)

  scale = product_of_totals(track.states)
  total = track.states[state].total.value()
  tickets = track.states[state].tickets.filter(ticket => not ticket.value.is_hit)
  lottery.product_divides_evenly(track.states)
  sums_hold(track, count, misses, chances, tickets, total)
  ways = track.ways_through(scale, tickets, count)
  prove ways == track.ways_through(scale, track.states[state].tickets, count)
  rounding_holds(
    next,
    low_sum(misses, chances),
    high_sum(misses, chances),
    ways,
    total * power(scale, count),
    scale / total,
  )
  prove scale / total * (total * power(scale, count)) == power(scale, count + 1)
}

// As `Bounds.hold`, for a product of two bounds.
spec fn finely_hold(low: Int, high: Int, top: Int, bottom: Int) -> Bool {
  0 <= low and low * bottom <= top * certainty * certainty <= high * bottom
}

proof fn sums_hold(
  track: Track,
  count: Int,
  misses: [Miss],
  chances: [Bounds],
  tickets: [Ticket<Move>],
  total: Int,
) {
  spec scale = product_of_totals(track.states)

  require total > 0, hold_after(chances, track, count), stand_for(misses, tickets, total)
  require every ticket in tickets { not ticket.value.is_hit }

  claim finely_hold(
    low_sum(misses, chances),
    high_sum(misses, chances),
    track.ways_through(scale, tickets, count),
    total * power(scale, count),
  )

  decreases misses.size

  last = misses.size - 1
  if last < 0 { return }
  sums_hold(track, count, misses[..last], chances, tickets[..last], total)
  miss = misses[last]
  weight = tickets[last].weight.value()
  later = chances.get(miss.next) else Bounds { low: 0, high: 0 }
  ways = track.ways_to_miss(scale, miss.next, count)
  products_hold(miss.chance, weight, total, later, ways, power(scale, count))

  // Each of the three sums grows by one of those products.
  prove low_sum(misses, chances) == low_sum(misses[..last], chances) + miss.chance.low * later.low
  prove high_sum(misses, chances)
    == high_sum(misses[..last], chances) + miss.chance.high * later.high
  prove track.ways_through(scale, tickets, count)
    == track.ways_through(scale, tickets[..last], count) + weight * ways
}

proof fn products_hold(
  first: Bounds,
  top: Int,
  bottom: Int,
  later: Bounds,
  later_top: Int,
  later_bottom: Int,
) {
  require bottom > 0, later_bottom > 0, first.hold(top, bottom), later.hold(later_top, later_bottom)
  claim finely_hold(
    first.low * later.low,
    first.high * later.high,
    top * later_top,
    bottom * later_bottom,
  )

  products_keep_order(
    first.low * bottom,
    top * certainty,
    later.low * later_bottom,
    later_top * certainty,
  )
  products_keep_order(
    top * certainty,
    first.high * bottom,
    later_top * certainty,
    later.high * later_bottom,
  )
}

proof fn products_keep_order(a: Int, above_a: Int, b: Int, above_b: Int) {
  require 0 <= a <= above_a, 0 <= b <= above_b
  claim a * b <= above_a * above_b
}

proof fn rounding_holds(rounded: Bounds, low: Int, high: Int, top: Int, bottom: Int, factor: Int) {
  require rounded.round_outward(low, high),
    finely_hold(low, high, top, bottom),
    bottom > 0,
    factor >= 0
  claim rounded.hold(factor * top, factor * bottom)

  prove rounded.hold(top, bottom)
}

spec fn exact_sum(tickets: [Ticket<Move>], tops: [Nat]) -> Int {
  tickets.sum(ticket => if not ticket.value.is_hit and tops.get(ticket.value.next) is some(top) {
    ticket.weight.value() * top.value()
  } else {
    0
  })
}

spec fn are_ways(tops: [Nat], track: Track, scale: Int, count: Int) -> Bool {
  tops.size == track.states.size
    and every at, top in tops { top.value() == track.ways_to_miss(scale, at, count) }
}

proof fn ways_carry_over(track: Track, scale: Int, count: Int, earlier: [Nat], tops: [Nat]) {
  require count >= 0, are_ways(earlier, track, scale, count), tops.size == track.states.size
  require every at, state in track.states {
    tops[at].value() == scale / state.total.value() * exact_sum(state.tickets, earlier)
  }

  claim are_ways(tops, track, scale, count + 1)

  prove every state in track.states {
    exact_sum(state.tickets, earlier) == track.ways_through(scale, state.tickets, count)
  }
}
