// Finds the prizes that nobody can get, and why.
import ./chain { Chain }
import ./play { Play, Turn, can_get }
import ./script { PrizeId, Script }

pub table Obstacle | reason: Str {
  random_range     | "it needs a random number that the range doesn't have"
  not_listed       | "no table gives or rolls it"
  no_table         | "it's only in tables that are unreachable"
  no_weight        | "its weight is 0"
  guarantees       | "with these guarantees, its turn never comes"
}

pub fn is_reachable(chain: Chain, prize: PrizeId) -> Bool {
  claim result == any state in chain.states {
    any ticket in state.tickets { ticket.weight.value() > 0 and ticket.value.path.has(prize) }
  }

  claim result == can_get(chain.script, prize)

  proof outcomes_are_what_players_get(chain, prize)
  chain.states.any(state => state.tickets.any(ticket => ticket.value.path.has(prize)))
}

// Returns none if the prize can be reached. `fair` has the states with perfect random numbers.
pub fn obstacle(script: Script, chain: Chain, fair: Chain?, prize: PrizeId) -> Obstacle? {
  claim (result is none) == is_reachable(chain, prize)

  if is_reachable(chain, prize) { return none }
  if fair is some(states) and is_reachable(states, prize) { return :random_range }

  var found = Obstacle.not_listed
  for id, owner in script.prizes {
    table = owner.table else continue
    if not table.picks().has(prize) { continue }
    if not is_reachable(chain, id) {
      if found is :not_listed { found = :no_table }
    } else if table.choices().has(prize) or table.guarantees.any(rule => rule.prize == prize) {
      return :guarantees
    } else {
      found = :no_weight
    }
  }

  found
}

proof fn outcomes_are_what_players_get(chain: Chain, prize: PrizeId) {
  spec is_listed = any state in chain.states {
    any ticket in state.tickets { ticket.value.path.has(prize) }
  }

  claim if is_listed { can_get(chain.script, prize) } by {
    if chain.states.find_where(state => state.tickets.any(ticket => ticket.value.path.has(prize)))
          is some(at)
        and chain.states[at].tickets.first_where(ticket => ticket.value.path.has(prize))
          is some(hit) {
      chain.outcome_is_possible(at, hit)
      turn = Turn { path: hit.value.path, after: chain.memories[hit.value.next] }
      chain.plays[at].goes_on(chain.script, turn)
    }
  }

  claim every play: Play {
    if play.is_possible(chain.script) and play.ends_with_hit(prize) { is_listed }
  } by {
    chain.has_state_for(play.without_last())
    if chain.memories.find(play.without_last().memory()) is some(at)
        and play.turns.last() is some(last) {
      chain.has_outcome_for(at, last)
    }
  }
}
