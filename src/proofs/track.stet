// Why a share of players doesn't depend on the scale that it's counted in.
part of track

pub proof fn Track.any_scale_will_do(self, scale: Int, one_in: Int, count: Int) {
  require divides_evenly(scale, @states)
  claim @leaves_waiting(one_in, count)
    == (@ways_to_miss(scale, 0, count) * one_in > power(scale, count))

  product = product_of_totals(@states)
  lottery.product_divides_evenly(@states)
  @ways_are_in_proportion(scale, product, 0, count)
  equal_shares(
    @ways_to_miss(scale, 0, count),
    power(scale, count),
    @ways_to_miss(product, 0, count),
    power(product, count),
    one_in,
  )
}

proof fn equal_shares(top: Int, bottom: Int, other_top: Int, other_bottom: Int, one_in: Int) {
  require bottom > 0, other_bottom > 0, top * other_bottom == other_top * bottom
  claim (top * one_in > bottom) == (other_top * one_in > other_bottom)
}

proof fn Track.ways_are_in_proportion(self, scale: Int, other: Int, state: Int, count: Int) {
  require divides_evenly(scale, @states), divides_evenly(other, @states)
  claim @ways_to_miss(scale, state, count) * power(other, count)
    == @ways_to_miss(other, state, count) * power(scale, count)
  decreases count

  if count <= 0 or not 0 <= state < @states.size { return }
  moves = @states[state]
  prove every ticket in moves.tickets {
    @ways_to_miss(scale, ticket.value.next, count - 1) * power(other, count - 1)
      == @ways_to_miss(other, ticket.value.next, count - 1) * power(scale, count - 1)
  } by {
    @ways_are_in_proportion(scale, other, ticket.value.next, count - 1)
  }

  @sums_are_in_proportion(scale, other, moves.tickets, count - 1)
  stay_in_proportion(
    @ways_through(scale, moves.tickets, count - 1),
    power(scale, count - 1),
    scale,
    @ways_through(other, moves.tickets, count - 1),
    power(other, count - 1),
    other,
    moves.total.value(),
  )
}

// The sum in `ways_to_miss`.
pub spec fn Track.ways_through(self, scale: Int, tickets: [Ticket<Move>], count: Int) -> Int {
  tickets.sum(ticket => {
    ticket.weight.value()
      * if ticket.value.is_hit { 0 } else { @ways_to_miss(scale, ticket.value.next, count) }
  })
}

proof fn Track.sums_are_in_proportion(
  self,
  scale: Int,
  other: Int,
  tickets: [Ticket<Move>],
  count: Int,
) {
  require every ticket in tickets {
    @ways_to_miss(scale, ticket.value.next, count) * power(other, count)
      == @ways_to_miss(other, ticket.value.next, count) * power(scale, count)
  }

  claim @ways_through(scale, tickets, count) * power(other, count)
    == @ways_through(other, tickets, count) * power(scale, count)
  decreases tickets.size

  if tickets.size > 0 {
    @sums_are_in_proportion(scale, other, tickets[..tickets.size - 1], count)
  }
}

proof fn stay_in_proportion(
  top: Int,
  bottom: Int,
  scale: Int,
  other_top: Int,
  other_bottom: Int,
  other: Int,
  total: Int,
) {
  require total > 0,
    scale % total == 0,
    other % total == 0,
    top * other_bottom == other_top * bottom
  claim scale / total * top * (other * other_bottom) == other / total * other_top * (scale * bottom)
}
