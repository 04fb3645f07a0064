// The states as one prize sees them: all that matters of an attempt is whether it's a hit.
import graph
import ./chain { Chain }
import ./lottery { Lottery }
import ./script { PrizeId }

pub data Move { is_hit: Bool, next: Int }

// State 0 is a new player's, and every state can be reached from it.
pub data Track { states: List<Lottery<Move>> }

pub fn of(chain: Chain, prize: PrizeId) -> Track {
  Track {
    states: chain.states.map(state => {
      state.grouped(outcome => Move { is_hit: outcome.path.has(prize), next: outcome.next })
    }),
  }
}

// Which states lead to which, by the moves that pass a test.
pub fn Track.graph(self, test: fn(Move) -> Bool) -> graph.Graph {
  graph.Graph.of(@states, (edges, state) => {
    for ticket in state.tickets {
      if test(ticket.value) { edges.add(ticket.value.next) }
    }
  })
}
