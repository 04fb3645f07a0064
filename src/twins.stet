// Finds the prizes that only differ in name, such as the cards of one rarity. All their figures are
// the same, so only one of them has to be solved.
part proofs/twins

import ./chain { Chain, Outcome, prize_weight }
import ./drought
import ./lottery { Lottery, Ticket, weight_for, weight_of }
import ./play { can_go_without }
import ./script { PrizeId }
import ./track { Move, Track, move_weight }

// The weight of each outcome that has the prize, and the state that it leads to.
spec fn hits_of(tickets: [Ticket<Outcome>], prize: PrizeId) -> [Ticket<Int>] {
  tickets
    .filter(ticket => ticket.value.path.has(prize))
    .map(ticket => Ticket { weight: ticket.weight, value: ticket.value.next })
}

pub spec fn are_twins(states: [Lottery<Outcome>], a: PrizeId, b: PrizeId) -> Bool {
  every state in states { hits_of(state.tickets, a) == hits_of(state.tickets, b) }
}

pub spec fn has_only_twins(families: [Int], states: [Lottery<Outcome>]) -> Bool {
  every a in 0..families.size {
    every b in 0..families.size {
      if families[a] == families[b] { are_twins(states, a, b) }
    }
  }
}

// Gives each of `count` prizes a family, which it shares with those that are its twins in both
// chains.
pub fn families(chain: Chain, unbiased: Chain?, count: Size) -> List<Int> {
  claim result.size == count and has_only_twins(result, chain.states)

  var found = List.filled(count, 0)
  if unbiased is some(unbiased_chain) {
    for state in unbiased_chain.states { found = split(found, state) }
  }

  for at, state in chain.states {
    // A split never joins two families, so the earlier states still treat each one's prizes alike.
    invariant found.size == count and has_only_twins(found, chain.states[..at])

    found = split(found, state)
  }

  found
}

// Parts the prizes that this state treats differently.
fn split(earlier: [Int], state: Lottery<Outcome>) -> List<Int> {
  claim result.size == earlier.size
  claim every a in 0..result.size {
    every b in 0..result.size {
      if result[a] == result[b] {
        earlier[a] == earlier[b] and hits_of(state.tickets, a) == hits_of(state.tickets, b)
      }
    }
  }

  hits = hits_by_prize(state, earlier.size)
  var found = List<Int>(), eldest = Map<(Int, List<Ticket<Int>>), PrizeId>()
  for prize, family in earlier {
    invariant found.size == prize
    invariant every key, first in eldest {
      0 <= first < prize and key == (earlier[first], hits[first])
    }

    invariant every at, first in found {
      0 <= first < prize and earlier[at] == earlier[first] and hits[at] == hits[first]
    }

    found.push(eldest.get_or_insert((family, hits[prize]), prize))
  }

  found
}

fn hits_by_prize(state: Lottery<Outcome>, count: Size) -> List<List<Ticket<Int>>> {
  claim result.size == count
    and every prize, hits in result { hits == hits_of(state.tickets, prize) }

  var found = List.filled(count, List<Ticket<Int>>())
  for at, ticket in state.tickets {
    invariant found.size == count
      and every prize, hits in found { hits == hits_of(state.tickets[..at], prize) }

    add_hit(edit found, Set.of(ticket.value.path), Ticket {
      weight: ticket.weight,
      value: ticket.value.next,
    })
  }

  found
}

fn add_hit(edit found: [List<Ticket<Int>>], prizes: Set<PrizeId>, hit: Ticket<Int>) {
  claim every prize, had in old found {
    found[prize] == if prizes.has(prize) { had + [hit] } else { had }
  }

  for prize in prizes {
    invariant every each, had in old found {
      found[each] == if prizes.has(each) and not _rest.has(each) { had + [hit] } else { had }
    }

    found[prize].push(hit)
  }
}
