// Why more players are waiting than are locked out, for just as long as there can be a straggler.
part of percentiles

// Whether `number` is at least `floor`, and above it just when it should be.
spec fn rests_on(number: Int, floor: Int, is_above: Bool) -> Bool {
  if is_above { number > floor } else { number == floor }
}

// Whether the chance of `count` misses from a state is above that of being locked out just when the
// flag says so, and otherwise equal to it.
spec fn Lockout.is_straggler_flag(
  self,
  has_straggler: Bool,
  top: Int,
  track: Track,
  state: Int,
  count: Int,
) -> Bool {
  scale = product_of_totals(track.states)
  rests_on(
    track.ways_to_miss(scale, state, count) * @bottom.value(),
    top * power(scale, count),
    has_straggler,
  )
}

spec fn Lockout.are_stragglers(self, stragglers: [Bool], track: Track, count: Int) -> Bool {
  stragglers.size == @tops.size
    and stragglers.size == @is_visited.size
    and every at, has_straggler in stragglers {
      if @is_visited[at] {
        @is_straggler_flag(has_straggler, @tops[at].value(), track, at, count)
      }
    }
}

proof fn Lockout.stragglers_decide(self, track: Track, rank: Rank, stragglers: [Bool], count: Int) {
  require @is_sound(track, rank), @are_stragglers(stragglers, track, count)
  claim track.leaves_waiting(rank.one_in, count) == stragglers[0]

  scale = product_of_totals(track.states)
  top_cancels(
    track.ways_to_miss(scale, 0, count),
    power(scale, count),
    @tops[0].value(),
    @bottom.value(),
    rank.one_in,
  )
}

proof fn top_cancels(ways: Int, all_ways: Int, top: Int, bottom: Int, one_in: Int) {
  require top > 0, top * one_in == bottom
  claim (ways * one_in > all_ways) == (ways * bottom > top * all_ways)
}

proof fn Lockout.stragglers_last(
  self,
  track: Track,
  rank: Rank,
  stragglers: [Bool],
  count: Int,
  limit: Int,
) {
  require count >= 0, @is_sound(track, rank), @are_stragglers(stragglers, track, count)
  require are_stragglers_after(stragglers, track, stragglers),
    stragglers[0],
    waits_past(track, rank, count)
  claim waits_past(track, rank, limit)
  decreases limit - count

  if count >= limit { return }
  @stragglers_carry_over(track, rank, count, stragglers, stragglers)
  @stragglers_decide(track, rank, stragglers, count + 1)
  @stragglers_last(track, rank, stragglers, count + 1, limit)
}

proof fn Lockout.stragglers_carry_over(
  self,
  track: Track,
  rank: Rank,
  count: Int,
  stragglers: [Bool],
  later: [Bool],
) {
  require count >= 0, @is_sound(track, rank), @are_stragglers(stragglers, track, count)
  require are_stragglers_after(later, track, stragglers)
  claim @are_stragglers(later, track, count + 1)

  scale = product_of_totals(track.states)
  lottery.product_divides_evenly(track.states)
  prove every at, has_straggler in later {
    if @is_visited[at] {
      @is_straggler_flag(has_straggler, @tops[at].value(), track, at, count + 1)
    }
  } by {
    tickets = track.states[at].tickets
    total = track.states[at].total.value()
    prove @follows_misses(track.states[at], @tops[at])
    @stragglers_add_up(track, count, stragglers, tickets)
    scaling_keeps_floor(
      track.ways_through(scale, tickets, count),
      @bottom.value(),
      @tops[at].value(),
      total,
      power(scale, count),
      scale / total,
      has_straggler,
    )
    prove scale / total * (total * power(scale, count)) == power(scale, count + 1)
  }
}

proof fn scaling_keeps_floor(
  ways: Int,
  bottom: Int,
  top: Int,
  total: Int,
  all_ways: Int,
  factor: Int,
  has_straggler: Bool,
) {
  require factor > 0, rests_on(ways * bottom, top * total * all_ways, has_straggler)
  claim rests_on(factor * ways * bottom, top * (factor * (total * all_ways)), has_straggler)
}

proof fn Lockout.stragglers_add_up(
  self,
  track: Track,
  count: Int,
  stragglers: [Bool],
  tickets: [Ticket<Move>],
) {
  spec scale = product_of_totals(track.states)

  require @are_stragglers(stragglers, track, count)
  require every ticket in tickets {
    ticket.weight.value() > 0
      and (ticket.value.is_hit or @is_visited.get(ticket.value.next) == true)
  }

  claim rests_on(
    track.ways_through(scale, tickets, count) * @bottom.value(),
    exact_sum(tickets, @tops) * power(scale, count),
    leads_to_straggler(tickets, stragglers),
  )

  decreases tickets.size

  last = tickets.last() else return
  rest = tickets[..tickets.size - 1]
  @stragglers_add_up(track, count, stragglers, rest)
  weight = last.weight.value()
  is_miss = not last.value.is_hit
  top = if is_miss { @tops[last.value.next].value() } else { 0 }
  ways = if is_miss { track.ways_to_miss(scale, last.value.next, count) } else { 0 }
  has_straggler = is_miss and stragglers[last.value.next]
  prove rests_on(ways * @bottom.value(), top * power(scale, count), has_straggler)
  prove rests_on(weight * ways * @bottom.value(), weight * top * power(scale, count), has_straggler)

  // Each side grows by the last ticket's part.
  prove leads_to_straggler(tickets, stragglers)
    == (leads_to_straggler(rest, stragglers) or has_straggler)
  prove exact_sum(tickets, @tops) == exact_sum(rest, @tops) + weight * top
  prove track.ways_through(scale, tickets, count)
    == track.ways_through(scale, rest, count) + weight * ways
}
