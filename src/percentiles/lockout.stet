// The way to a percentile when exactly the rank's share of players are locked out.
//
// A straggler is a player who has missed every attempt so far, but will get the prize in the end.
// The rank is reached once there can't be one, which only depends on which runs of misses are
// possible, and not on their chances.
part of percentiles

fn count_to_last_hit(track: Track, rank: Rank, horizon: Horizon) -> Percentile {
  claim if succeeds { result.is_true_of(track, rank) and result.keeps_to(horizon) }
  claim if succeeds and result is :not_ever { waits_past(track, rank, track.states.size) }

  // A straggler who misses once for each state has gone round a circle, and could do so any number
  // of times. A lower horizon stops the search before that, so it only gives a bound.
  limit = min(track.states.size, horizon)
  past_limit: Percentile = if limit < track.states.size { :more_than(horizon) } else { :not_ever }

  // The claims rest on this check, and not on the equations.
  lockout = Lockout(track)
  if not lockout.passes_check(track, rank) { panic("each chance follows from the next") }

  // For each state, whether a player who starts there can be a straggler after `done` attempts.
  var stragglers = lockout.tops.map(top => top.compare(lockout.bottom) < 0)
  for done in 0..limit {
    // More than the rank's share is waiting for just as long as a new player can be one.
    invariant lockout.are_stragglers(stragglers, track, done)
      and waits_past(track, rank, done)
      and stragglers[0]

    later = stragglers_after(track, stragglers)
    proof lockout.stragglers_carry_over(track, rank, done, stragglers, later)
    proof lockout.stragglers_decide(track, rank, later, done + 1)
    if not later[0] { return :attempts(done + 1) }
    if later == stragglers {
      proof lockout.stragglers_last(track, rank, stragglers, done, limit)
      return past_limit
    }

    stragglers = later
  }

  past_limit
}

// For each state that a new player's misses can lead to, the chance of never getting the prize is
// its top over `bottom`.
type Lockout { is_visited: List<Bool>, tops: List<Nat>, bottom: Nat }

// The answer of `odds.first_hit` won't do, since it's only a new player's chance, and comes from
// equations that are only tested. The proof of the count needs every state's chance, so that
// `passes_check` can test each against those of the states that follow it.
fn Lockout.new(track: Track) -> Lockout {
  require track.states.size > 0

  is_visited = track.graph(move => not move.is_hit).reached([0])
  can_hit = track.can_hit()
  one = Nat.from_u64(1)
  equations = List.filled_by(track.states.size, at => {
    if not (is_visited[at] and can_hit[at]) {
      return Equation { scale: one, constant: one, terms: [] }
    }

    terms = track.states[at].tickets
      .filter(ticket => not ticket.value.is_hit)
      .map(ticket => Term { unknown: ticket.value.next, factor: ticket.weight })
    Equation { scale: track.states[at].total, constant: Nat.zero(), terms }
  })

  solution = solver.solve(equations)
  Lockout { is_visited, tops: solution.tops, bottom: solution.bottom }
}

spec fn Lockout.is_sound(self, track: Track, rank: Rank) -> Bool {
  @tops.size == track.states.size
    and @is_visited.size == track.states.size
    and @is_visited.first() == true
    and @bottom.value() > 0
    and @tops[0].value() * rank.one_in == @bottom.value()
    and every at, state in track.states {
      if @is_visited[at] { @follows_misses(state, @tops[at]) }
    }
}

spec fn Lockout.follows_misses(self, state: Lottery<Move>, top: Nat) -> Bool {
  top.value() <= @bottom.value()
    and top.value() * state.total.value() == exact_sum(state.tickets, @tops)
    and every ticket in state.tickets {
      ticket.value.is_hit or @is_visited.get(ticket.value.next) == true
    }
}

fn Lockout.passes_check(self, track: Track, rank: Rank) -> Bool {
  require @tops.size == track.states.size and @is_visited.size == track.states.size
  require not @bottom.is_zero()
  claim if result { @is_sound(track, rank) }

  for at, state in track.states {
    invariant every each in 0..at {
      if @is_visited[each] { @follows_misses(track.states[each], @tops[each]) }
    }

    if not @is_visited[at] { continue }
    follows = @tops[at].compare(@bottom) <= 0
      and @tops[at].mul(state.total).compare(weigh_misses(state, @tops)) == 0
      and state.tickets.all(ticket => ticket.value.is_hit or @is_visited[ticket.value.next])
    if not follows { return false }
  }

  @is_visited[0] and @tops[0].mul(Nat.from_u64(rank.one_in)).compare(@bottom) == 0
}

spec fn leads_to_straggler(tickets: [Ticket<Move>], stragglers: [Bool]) -> Bool {
  any ticket in tickets {
    not ticket.value.is_hit and stragglers.get(ticket.value.next) == true
  }
}

spec fn are_stragglers_after(later: [Bool], track: Track, stragglers: [Bool]) -> Bool {
  later.size == track.states.size and every at, state in track.states {
    later[at] == leads_to_straggler(state.tickets, stragglers)
  }
}

fn stragglers_after(track: Track, stragglers: [Bool]) -> List<Bool> {
  claim are_stragglers_after(result, track, stragglers)

  track.states.map(
    state => state.tickets.any(ticket => not ticket.value.is_hit and stragglers[ticket.value.next])
  )
}
