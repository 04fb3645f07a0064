// Why more players are waiting than never get the prize, for just as long as one of them has hope.
part of percentiles

// Whether `number` is at least `floor`, and above it just when it should be.
spec fn rests_on(number: Int, floor: Int, is_above: Bool) -> Bool {
  if is_above { number > floor } else { number == floor }
}

spec fn Lockout.is_hope(
  self,
  has_hope: Bool,
  top: Int,
  track: Track,
  state: Int,
  count: Int,
) -> Bool {
  scale = product_of_totals(track.states)
  rests_on(
    track.ways_to_miss(scale, state, count) * @bottom.value(),
    top * power(scale, count),
    has_hope,
  )
}

spec fn Lockout.are_hopes(self, hopes: [Bool], track: Track, count: Int) -> Bool {
  hopes.size == @tops.size and hopes.size == @is_visited.size and every at, has_hope in hopes {
    if @is_visited[at] { @is_hope(has_hope, @tops[at].value(), track, at, count) }
  }
}

proof fn Lockout.hope_decides(self, track: Track, rank: Rank, hopes: [Bool], count: Int) {
  require @is_sound(track, rank), @are_hopes(hopes, track, count)
  claim track.leaves_waiting(rank.one_in, count) == hopes[0]

  scale = product_of_totals(track.states)
  top_cancels(
    track.ways_to_miss(scale, 0, count),
    power(scale, count),
    @tops[0].value(),
    @bottom.value(),
    rank.one_in,
  )
}

proof fn top_cancels(ways: Int, all_ways: Int, top: Int, bottom: Int, one_in: Int) {
  require top > 0, top * one_in == bottom
  claim (ways * one_in > all_ways) == (ways * bottom > top * all_ways)
}

proof fn Lockout.hope_lasts(self, track: Track, rank: Rank, hopes: [Bool], count: Int, limit: Int) {
  require count >= 0, @is_sound(track, rank), @are_hopes(hopes, track, count)
  require are_hopes_after(hopes, track, hopes), hopes[0], waits_past(track, rank, count)
  claim waits_past(track, rank, limit)
  decreases limit - count

  if count >= limit { return }
  @hopes_carry_over(track, rank, count, hopes, hopes)
  @hope_decides(track, rank, hopes, count + 1)
  @hope_lasts(track, rank, hopes, count + 1, limit)
}

proof fn Lockout.hopes_carry_over(
  self,
  track: Track,
  rank: Rank,
  count: Int,
  hopes: [Bool],
  later: [Bool],
) {
  require count >= 0, @is_sound(track, rank), @are_hopes(hopes, track, count)
  require are_hopes_after(later, track, hopes)
  claim @are_hopes(later, track, count + 1)

  scale = product_of_totals(track.states)
  lottery.product_divides_evenly(track.states)
  prove every at, has_hope in later {
    if @is_visited[at] { @is_hope(has_hope, @tops[at].value(), track, at, count + 1) }
  } by {
    tickets = track.states[at].tickets
    total = track.states[at].total.value()
    prove @follows_misses(track.states[at], @tops[at])
    @hopes_add_up(track, count, hopes, tickets)
    scaling_keeps_hope(
      track.ways_through(scale, tickets, count),
      @bottom.value(),
      @tops[at].value(),
      total,
      power(scale, count),
      scale / total,
      has_hope,
    )
    prove scale / total * (total * power(scale, count)) == power(scale, count + 1)
  }
}

proof fn scaling_keeps_hope(
  ways: Int,
  bottom: Int,
  top: Int,
  total: Int,
  all_ways: Int,
  factor: Int,
  has_hope: Bool,
) {
  require factor > 0, rests_on(ways * bottom, top * total * all_ways, has_hope)
  claim rests_on(factor * ways * bottom, top * (factor * (total * all_ways)), has_hope)
}

proof fn Lockout.hopes_add_up(
  self,
  track: Track,
  count: Int,
  hopes: [Bool],
  tickets: [Ticket<Move>],
) {
  spec scale = product_of_totals(track.states)

  require @are_hopes(hopes, track, count)
  require every ticket in tickets {
    ticket.weight.value() > 0
      and (ticket.value.is_hit or @is_visited.get(ticket.value.next) == true)
  }

  claim rests_on(
    track.ways_through(scale, tickets, count) * @bottom.value(),
    exact_sum(tickets, @tops) * power(scale, count),
    keeps_hope(tickets, hopes),
  )

  decreases tickets.size

  last = tickets.last() else return
  rest = tickets[..tickets.size - 1]
  @hopes_add_up(track, count, hopes, rest)
  weight = last.weight.value()
  is_miss = not last.value.is_hit
  top = if is_miss { @tops[last.value.next].value() } else { 0 }
  ways = if is_miss { track.ways_to_miss(scale, last.value.next, count) } else { 0 }
  has_hope = is_miss and hopes[last.value.next]
  prove rests_on(ways * @bottom.value(), top * power(scale, count), has_hope)
  prove rests_on(weight * ways * @bottom.value(), weight * top * power(scale, count), has_hope)

  // Each side grows by the last ticket's part.
  prove keeps_hope(tickets, hopes) == (keeps_hope(rest, hopes) or has_hope)
  prove exact_sum(tickets, @tops) == exact_sum(rest, @tops) + weight * top
  prove track.ways_through(scale, tickets, count)
    == track.ways_through(scale, rest, count) + weight * ways
}
