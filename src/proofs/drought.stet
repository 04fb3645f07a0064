// Why a run of misses through a chain's states is one that a player can have, and the reverse.
part of drought

proof fn states_miss_as_players_do(chain: Chain, prize: PrizeId) {
  claim every count: Int {
    if can_anyone_miss(chain, prize, count) { can_go_without(chain.script, prize, count) }
  } by {
    prove every state in 0..chain.states.size {
      if can_miss(chain, prize, state, count) { can_go_without(chain.script, prize, count) }
    } by {
      play_on(chain, prize, chain.plays[state], state, count, count)
    }
  }

  claim every count: Int {
    if can_go_without(chain.script, prize, count) { can_anyone_miss(chain, prize, count) }
  } by {
    prove every play: Play {
      if play.is_possible(chain.script) and play.last_misses(prize) >= count {
        can_anyone_miss(chain, prize, count)
      }
    } by {
      chain.has_state_for(play)
      if chain.memories.find(play.memory()) is some(state) {
        trace_back(chain, prize, play, state, 0, count)
      }
    }
  }
}

// A player who's in this state can have the `more` misses that follow it.
proof fn play_on(chain: Chain, prize: PrizeId, play: Play, state: Int, more: Int, count: Int) {
  require play.is_possible(chain.script), chain.memories.get(state) == play.memory()
  require can_miss(chain, prize, state, more), play.last_misses(prize) + more >= count
  claim can_go_without(chain.script, prize, count)
  decreases more

  if more <= 0 { return }
  found = chain.states[state].tickets.first_where(ticket => {
    not ticket.value.path.has(prize) and can_miss(chain, prize, ticket.value.next, more - 1)
  })

  if found is some(miss) {
    chain.outcome_is_possible(state, miss)
    turn = Turn { path: miss.value.path, after: chain.memories[miss.value.next] }
    play_on(chain, prize, play.then(turn), miss.value.next, more - 1, count)
  }
}

// The misses that a play ends with can be put in front of the `more` that follow its state.
proof fn trace_back(chain: Chain, prize: PrizeId, play: Play, state: Int, more: Int, count: Int) {
  require play.is_possible(chain.script), chain.memories.get(state) == play.memory()
  require can_miss(chain, prize, state, more), play.last_misses(prize) + more >= count
  require 0 <= more <= max(count, 0)
  claim can_anyone_miss(chain, prize, count)
  decreases count - more

  if more >= count { return }

  earlier = play.without_last()
  chain.has_state_for(earlier)
  if chain.memories.find(earlier.memory()) is some(from) and play.turns.last() is some(last) {
    chain.has_outcome_for(from, last)
    trace_back(chain, prize, earlier, from, more + 1, count)
  }
}

// Whether a miss of `b` can lead wherever a miss of `a` can.
pub spec fn has_misses_of(tickets: [Ticket<Outcome>], a: PrizeId, b: PrizeId) -> Bool {
  every miss in tickets {
    miss.value.path.has(a) or any other in tickets {
      not other.value.path.has(b) and other.value.next == miss.value.next
    }
  }
}

pub proof fn droughts_carry_over(chain: Chain, a: PrizeId, b: PrizeId) {
  require every state in chain.states { has_misses_of(state.tickets, a, b) }
  claim every count: Int {
    if can_go_without(chain.script, a, count) { can_go_without(chain.script, b, count) }
  }

  states_miss_as_players_do(chain, a)
  states_miss_as_players_do(chain, b)
  prove every state in 0..chain.states.size {
    every count: Int {
      if can_miss(chain, a, state, count) { can_miss(chain, b, state, count) }
    }
  } by {
    miss_along(chain, a, b, state, count)
  }
}

proof fn miss_along(chain: Chain, a: PrizeId, b: PrizeId, state: Int, count: Int) {
  require every each in chain.states { has_misses_of(each.tickets, a, b) }
  claim if can_miss(chain, a, state, count) { can_miss(chain, b, state, count) }
  decreases count

  if count <= 0 or not 0 <= state < chain.states.size { return }
  found = chain.states[state].tickets.first_where(ticket => {
    not ticket.value.path.has(a) and can_miss(chain, a, ticket.value.next, count - 1)
  })

  if found is some(miss) { miss_along(chain, a, b, miss.value.next, count - 1) }
}
