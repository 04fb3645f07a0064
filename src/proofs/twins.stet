// Why what's true of a prize is true of its twin. Each proof uses its lemma once for each of the
// two, to show that the figure only depends on the hits that they share.
part of twins

pub proof fn have_same_first_chance(chain: Chain, a: PrizeId, b: PrizeId) {
  require are_twins(chain.states, a, b)
  claim prize_weight(chain.states[0].tickets, a) == prize_weight(chain.states[0].tickets, b)

  hits_weigh_the_prize(chain.states[0].tickets, a)
  hits_weigh_the_prize(chain.states[0].tickets, b)
}

proof fn hits_weigh_the_prize(tickets: [Ticket<Outcome>], prize: PrizeId) {
  claim prize_weight(tickets, prize) == weight_of(hits_of(tickets, prize))
}

pub proof fn have_same_tracks(chain: Chain, a: PrizeId, b: PrizeId) {
  require are_twins(chain.states, a, b)
  claim every hits: Track {
    if hits.is_view_of(chain, a) { hits.is_view_of(chain, b) }
  }

  prove every state in chain.states {
    every move: Move {
      move_weight(state.tickets, a, move) == move_weight(state.tickets, b, move)
    }
  } by {
    hits_fix_the_moves(state.tickets, a, move)
    hits_fix_the_moves(state.tickets, b, move)
  }
}

// Whatever leads to a state and isn't a hit is a miss.
proof fn hits_fix_the_moves(tickets: [Ticket<Outcome>], prize: PrizeId, move: Move) {
  spec hits = weight_for(hits_of(tickets, prize), move.next)
  spec both =
    tickets.sum(ticket => if ticket.value.next == move.next { ticket.weight.value() } else { 0 })
  claim move_weight(tickets, prize, move) == if move.is_hit { hits } else { both - hits }
}

pub proof fn have_same_misses(chain: Chain, a: PrizeId, b: PrizeId) {
  require are_twins(chain.states, a, b)
  claim every count: Int {
    can_go_without(chain.script, a, count) == can_go_without(chain.script, b, count)
  }

  prove every state in chain.states {
    drought.has_misses_of(state.tickets, a, b) and drought.has_misses_of(state.tickets, b, a)
  } by {
    misses_carry_over(state, a, b)
    misses_carry_over(state, b, a)
  }

  drought.droughts_carry_over(chain, a, b)
  drought.droughts_carry_over(chain, b, a)
}

proof fn misses_carry_over(state: Lottery<Outcome>, a: PrizeId, b: PrizeId) {
  require hits_of(state.tickets, a) == hits_of(state.tickets, b)
  claim drought.has_misses_of(state.tickets, a, b)

  prove every miss in state.tickets {
    miss.value.path.has(a) or any other in state.tickets {
      not other.value.path.has(b) and other.value.next == miss.value.next
    }
  } by {
    move = Move { is_hit: false, next: miss.value.next }
    hits_fix_the_moves(state.tickets, a, move)
    hits_fix_the_moves(state.tickets, b, move)
  }
}
