// Finds the prizes that nobody can get, and why.
import ./attempt
import ./chain { Chain }
import ./lottery { Ticket }
import ./play { Play, Turn, can_get }
import ./script { PrizeId, Script, Table }

pub table Obstacle | reason: Str {
  retired          | "it's retired"
  random_range     | "it needs a random number that the range doesn't have"
  ceiling          | "the ceiling leaves it no slot"
  not_listed       | "no table gives or rolls it"
  no_table         | "it's only in tables that are unreachable"
  no_weight        | "its weight is 0"
  guarantees       | "with these guarantees, its turn never comes"
}

pub fn is_reachable(chain: Chain, prize: PrizeId) -> Bool {
  claim result == any state in chain.states {
    any ticket in state.tickets { ticket.weight.value() > 0 and ticket.value.path.has(prize) }
  }

  claim result == can_get(chain.script, prize)

  proof outcomes_are_what_players_get(chain, prize)
  chain.states.any(state => state.tickets.any(ticket => ticket.value.path.has(prize)))
}

// Returns none if the prize can be reached.
pub fn obstacle(script: Script, chain: Chain, unbiased: Chain?, prize: PrizeId) -> Obstacle? {
  claim (result is none) == is_reachable(chain, prize)
  claim if result is some(why) { (why is :retired) == script.retired.has(prize) }

  if is_reachable(chain, prize) { return none }
  if script.retired.has(prize) { return :retired }
  if unbiased is some(unbiased_chain) and is_reachable(unbiased_chain, prize) {
    return :random_range
  }

  for id, owner in script.prizes {
    if owner.table is some(table) and is_cut_off(chain, id, table, prize) { return :ceiling }
  }

  var found = Obstacle.not_listed
  for id, owner in script.prizes {
    table = owner.table else continue
    if not table.picks().has(prize) { continue }
    if not is_reachable(chain, id) {
      if found is :not_listed { found = :no_table }
    } else if table.choices().has(prize) or table.guarantees.any(rule => rule.prize == prize) {
      return :guarantees
    } else {
      found = :no_weight
    }
  }

  found
}

// Whether a player can make a roll of this table where the prize has weight, but no slot.
fn is_cut_off(chain: Chain, id: PrizeId, table: Table, prize: PrizeId) -> Bool {
  if table.ceiling is none or not table.entries.any(entry => entry.prize == prize) { return false }
  chain.open_rolls(id, table).any(state => {
    memory = chain.memories[state]
    has_weight(attempt.offer(table, memory), prize)
      and not has_weight(attempt.slots(table, memory), prize)
  })
}

fn has_weight(entries: [Ticket<PrizeId>], prize: PrizeId) -> Bool {
  entries.any(entry => entry.value == prize and not entry.weight.is_zero())
}

proof fn outcomes_are_what_players_get(chain: Chain, prize: PrizeId) {
  spec is_listed = any state in chain.states {
    any ticket in state.tickets { ticket.value.path.has(prize) }
  }

  claim if is_listed { can_get(chain.script, prize) } by {
    if chain.states.find_where(state => state.tickets.any(ticket => ticket.value.path.has(prize)))
          is some(at)
        and chain.states[at].tickets.first_where(ticket => ticket.value.path.has(prize))
          is some(hit) {
      chain.outcome_is_possible(at, hit)
      turn = Turn { path: hit.value.path, after: chain.memories[hit.value.next] }
      chain.plays[at].goes_on(chain.script, turn)
    }
  }

  claim every play: Play {
    if play.is_possible(chain.script) and play.ends_with_hit(prize) { is_listed }
  } by {
    chain.has_state_for(play.without_last())
    if chain.memories.find(play.without_last().memory()) is some(at)
        and play.turns.last() is some(last) {
      chain.has_outcome_for(at, last)
    }
  }
}
