// The wait when the players who never get the prize are exactly a rank's share. That rank is only
// reached once all the others have had it, however unlucky they are. No bounds can show that, but
// it only depends on which runs of misses are possible.
part of percentiles

// Returns none if it takes more than `limit` attempts.
fn count_to_last_hit(track: Track, rank: Rank, limit: Int) -> Int? {
  claim if succeeds {
    if result is some(count) {
      count <= limit and Percentile.attempts(count).is_true_of(track, rank)
    } else {
      waits_past(track, rank, limit)
    }
  }

  // The claim rests on this check, and not on the equations.
  lockout = Lockout(track)
  if not lockout.passes_check(track, rank) { panic("each chance follows from the next") }

  // For each state, whether a player can miss every attempt so far, and still get the prize later.
  var hopes = lockout.tops.map(top => top.compare(lockout.bottom) < 0)
  for done in 0..limit {
    // More than the rank's share is waiting for just as long as a new player has hope.
    invariant lockout.are_hopes(hopes, track, done) and waits_past(track, rank, done) and hopes[0]

    later = hopes_after(track, hopes)
    proof lockout.hopes_carry_over(track, rank, done, hopes, later)
    proof lockout.hope_decides(track, rank, later, done + 1)
    if not later[0] { return done + 1 }
    if later == hopes {
      proof lockout.hope_lasts(track, rank, hopes, done, limit)
      return none
    }

    hopes = later
  }

  none
}

// For each state that a new player's misses can lead to, the chance of never getting the prize is
// its top over `bottom`.
type Lockout { is_visited: List<Bool>, tops: List<Nat>, bottom: Nat }

fn Lockout.new(track: Track) -> Lockout {
  is_visited = track.graph(move => not move.is_hit).reached([0])
  has_hope = track.can_hit()
  one = Nat.from_u64(1)
  equations = List.filled_by(track.states.size, at => {
    if not (is_visited[at] and has_hope[at]) {
      return Equation { scale: one, constant: one, terms: [] }
    }

    terms = track.states[at].tickets
      .filter(ticket => not ticket.value.is_hit)
      .map(ticket => Term { unknown: ticket.value.next, factor: ticket.weight })
    Equation { scale: track.states[at].total, constant: Nat.zero(), terms }
  })

  solution = solver.solve(equations)
  Lockout { is_visited, tops: solution.tops, bottom: solution.bottom }
}

spec fn Lockout.is_sound(self, track: Track, rank: Rank) -> Bool {
  @tops.size == track.states.size
    and @is_visited.size == track.states.size
    and @is_visited.first() == true
    and @bottom.value() > 0
    and @tops[0].value() * rank.one_in == @bottom.value()
    and every at, state in track.states {
      if @is_visited[at] { @follows_misses(state, @tops[at]) }
    }
}

spec fn Lockout.follows_misses(self, state: Lottery<Move>, top: Nat) -> Bool {
  top.value() <= @bottom.value()
    and top.value() * state.total.value() == exact_sum(state.tickets, @tops)
    and every ticket in state.tickets {
      ticket.value.is_hit or @is_visited.get(ticket.value.next) == true
    }
}

fn Lockout.passes_check(self, track: Track, rank: Rank) -> Bool {
  require @tops.size == track.states.size and @is_visited.size == track.states.size
  require not @bottom.is_zero()
  claim if result { @is_sound(track, rank) }

  for at, state in track.states {
    invariant every each in 0..at {
      if @is_visited[each] { @follows_misses(track.states[each], @tops[each]) }
    }

    if not @is_visited[at] { continue }
    follows = @tops[at].compare(@bottom) <= 0
      and @tops[at].mul(state.total).compare(weigh_misses(state, @tops)) == 0
      and state.tickets.all(ticket => ticket.value.is_hit or @is_visited[ticket.value.next])
    if not follows { return false }
  }

  @is_visited[0] and @tops[0].mul(Nat.from_u64(rank.one_in)).compare(@bottom) == 0
}

spec fn keeps_hope(tickets: [Ticket<Move>], hopes: [Bool]) -> Bool {
  any ticket in tickets {
    not ticket.value.is_hit and hopes.get(ticket.value.next) == true
  }
}

spec fn are_hopes_after(later: [Bool], track: Track, hopes: [Bool]) -> Bool {
  later.size == track.states.size
    and every at, state in track.states { later[at] == keeps_hope(state.tickets, hopes) }
}

fn hopes_after(track: Track, hopes: [Bool]) -> List<Bool> {
  claim are_hopes_after(result, track, hopes)

  track.states.map(
    state => state.tickets.any(ticket => not ticket.value.is_hit and hopes[ticket.value.next])
  )
}
