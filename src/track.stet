// The states as one prize sees them: all that matters of an attempt is whether it's a hit.
part proofs/track

import big { power }
import graph
import ./chain { Chain, Outcome }
import ./lottery { Lottery, Ticket, divides_evenly, product_of_totals, weight_for }
import ./script { PrizeId }

pub data Move { is_hit: Bool, next: Int }

// State 0 is a new player's, and every state can be reached from it.
pub data Track { states: List<Lottery<Move>> }

// Whether it has the chain's states, and each move has the chance of all the outcomes that make it.
pub spec fn Track.is_view_of(self, chain: Chain, prize: PrizeId) -> Bool {
  @states.size == chain.states.size
    and every at, state in chain.states { are_moves_of(@states[at], state, prize) }
}

spec fn are_moves_of(moves: Lottery<Move>, state: Lottery<Outcome>, prize: PrizeId) -> Bool {
  moves.total == state.total and every move: Move {
    weight_for(moves.tickets, move) == move_weight(state.tickets, prize, move)
  }
}

pub spec fn move_weight(tickets: [Ticket<Outcome>], prize: PrizeId, move: Move) -> Int {
  tickets.sum(ticket => {
    makes_it = ticket.value.path.has(prize) == move.is_hit and ticket.value.next == move.next
    if makes_it { ticket.weight.value() } else { 0 }
  })
}

pub fn of(chain: Chain, prize: PrizeId) -> Track {
  claim result.is_view_of(chain, prize)

  Track { states: chain.states.map(state => moves_of(state, prize)) }
}

fn moves_of(state: Lottery<Outcome>, prize: PrizeId) -> Lottery<Move> {
  claim are_moves_of(result, state, prize)

  state.grouped(outcome => Move { is_hit: outcome.path.has(prize), next: outcome.next })
}

// Here a hit is an attempt whose path begins with `route`.
pub fn of_route(chain: Chain, route: [PrizeId]) -> Track {
  states = chain.states.map(state => {
    state.grouped(outcome => Move { is_hit: outcome.path.starts_with(route), next: outcome.next })
  })

  Track { states }
}

// Which states lead to which, by the moves that pass a test.
pub fn Track.graph(self, test: fn(Move) -> Bool) -> graph.Graph {
  claim result.node_count == @states.size

  graph.Graph.of(@states, (edges, state) => {
    for ticket in state.tickets {
      if test(ticket.value) { edges.add(ticket.value.next) }
    }
  })
}

// For each state, whether a hit can ever follow it.
pub fn Track.can_hit(self) -> List<Bool> {
  has_hit = @states.map(state => state.tickets.any(ticket => ticket.value.is_hit))
  @graph(move => not move.is_hit).ancestors(has_hit)
}

// Say that each attempt draws one of `scale` equally likely numbers, which the moves share by
// their weights. This is how many of the ways to draw `count` in a row have no hit.
pub spec fn Track.ways_to_miss(self, scale: Int, state: Int, count: Int) -> Int {
  claim if scale >= 0 { result >= 0 }
  decreases count

  moves = @states.get(state) else return 0
  if count <= 0 { return 1 }
  (scale / moves.total.value()) * moves.tickets.sum(ticket => {
    ticket.weight.value()
      * if ticket.value.is_hit { 0 } else { @ways_to_miss(scale, ticket.value.next, count - 1) }
  })
}

// Whether more than one new player in `one_in` has no hit in the first `count` attempts.
pub spec fn Track.leaves_waiting(self, one_in: Int, count: Int) -> Bool {
  scale = product_of_totals(@states)
  @ways_to_miss(scale, 0, count) * one_in > power(scale, count)
}
