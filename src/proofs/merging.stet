// Why a state that acts as its class does has the same chance of any run of misses.
part of merging

spec fn have_same_odds(a: [Ticket<Move>], b: [Ticket<Move>]) -> Bool {
  weight_of(a) > 0 and weight_of(b) > 0 and are_in_proportion(a, weight_of(a), b, weight_of(b))
}

spec fn are_in_proportion(
  a: [Ticket<Move>],
  a_total: Int,
  b: [Ticket<Move>],
  b_total: Int,
) -> Bool {
  every move: Move {
    weight_for(a, move) * b_total == weight_for(b, move) * a_total
  }
}

spec fn relabeled(tickets: [Ticket<Move>], classes: [Int]) -> [Ticket<Move>] {
  tickets.map(ticket => {
    Ticket {
      ..ticket,
      value: Move { ..ticket.value, next: classes.get(ticket.value.next) else -1 },
    }
  })
}

spec fn acts_as_class(track: Track, classes: [Int], merged: [Lottery<Move>], at: Int) -> Bool {
  state = track.states.get(at) else return false
  class = merged.get(classes.get(at) else -1) else return false
  are_in_proportion(
    relabeled(state.tickets, classes),
    state.total.value(),
    class.tickets,
    class.total.value(),
  )
}

proof fn same_odds_carry_over(a: [Ticket<Move>], shared: [Ticket<Move>], b: [Ticket<Move>]) {
  require have_same_odds(a, shared), have_same_odds(b, shared)
  claim every move: Move {
    weight_for(a, move) * weight_of(b) == weight_for(b, move) * weight_of(a)
  }
}

proof fn waits_are_kept(track: Track, classes: [Int], merged: Track) {
  require classes.size == track.states.size, merged.states.size <= track.states.size
  require classes.is_empty() or classes[0] == 0
  require every at in 0..classes.size { acts_as_class(track, classes, merged.states, at) }
  claim every one_in: Int {
    every count: Int {
      merged.leaves_waiting(one_in, count) == track.leaves_waiting(one_in, count)
    }
  } by {
    both = track.states + merged.states
    scale = product_of_totals(both)
    lottery.product_divides_evenly(both)
    track.any_scale_will_do(scale, one_in, count)
    merged.any_scale_will_do(scale, one_in, count)  // Both are now counted in one scale.
    ways_are_kept(track, classes, merged, scale, 0, count)
  }
}

proof fn ways_are_kept(
  track: Track,
  classes: [Int],
  merged: Track,
  scale: Int,
  at: Int,
  count: Int,
) {
  require divides_evenly(scale, track.states), divides_evenly(scale, merged.states)
  require classes.size == track.states.size
  require every i in 0..classes.size { acts_as_class(track, classes, merged.states, i) }
  claim track.ways_to_miss(scale, at, count)
    == merged.ways_to_miss(scale, classes.get(at) else -1, count)
  decreases count

  if not 0 <= at < classes.size { return }
  prove acts_as_class(track, classes, merged.states, at)
  if count <= 0 { return }
  state = track.states[at]
  class = merged.states[classes[at]]
  prove every ticket in state.tickets {
    track.ways_to_miss(scale, ticket.value.next, count - 1)
      == merged.ways_to_miss(scale, classes.get(ticket.value.next) else -1, count - 1)
  } by {
    ways_are_kept(track, classes, merged, scale, ticket.value.next, count - 1)
  }

  moves = relabeled(state.tickets, classes)
  ways = track.ways_through(scale, state.tickets, count - 1)
  prove ways == merged.ways_through(scale, moves, count - 1)
  sums_follow_weights(
    merged,
    scale,
    count - 1,
    moves,
    state.total.value(),
    class.tickets,
    class.total.value(),
  )
  equal_parts(
    scale,
    ways,
    state.total.value(),
    merged.ways_through(scale, class.tickets, count - 1),
    class.total.value(),
  )
}

proof fn equal_parts(scale: Int, a: Int, a_total: Int, b: Int, b_total: Int) {
  require a_total > 0, b_total > 0, scale % a_total == 0, scale % b_total == 0
  require a * b_total == b * a_total
  claim scale / a_total * a == scale / b_total * b
}

// Takes one move at a time out of both lists.
proof fn sums_follow_weights(
  track: Track,
  scale: Int,
  count: Int,
  a: [Ticket<Move>],
  a_total: Int,
  b: [Ticket<Move>],
  b_total: Int,
) {
  require are_in_proportion(a, a_total, b, b_total)
  claim track.ways_through(scale, a, count) * b_total
    == track.ways_through(scale, b, count) * a_total
  decreases a.size + b.size

  if a.is_empty() and b.is_empty() { return }
  move = if a.is_empty() { b[0].value } else { a[0].value }
  take_out(track, scale, count, a, move)
  take_out(track, scale, count, b, move)
  prove weight_for(a, move) * b_total == weight_for(b, move) * a_total
  sums_follow_weights(track, scale, count, without(a, move), a_total, without(b, move), b_total)
}

spec fn without(tickets: [Ticket<Move>], move: Move) -> [Ticket<Move>] {
  tickets.filter(ticket => ticket.value != move)
}

proof fn take_out(track: Track, scale: Int, count: Int, tickets: [Ticket<Move>], move: Move) {
  spec ways = if move.is_hit { 0 } else { track.ways_to_miss(scale, move.next, count) }
  claim track.ways_through(scale, tickets, count)
    == track.ways_through(scale, without(tickets, move), count) + weight_for(tickets, move) * ways
  claim every other: Move {
    weight_for(without(tickets, move), other)
      == if other == move { 0 } else { weight_for(tickets, other) }
  }
}
