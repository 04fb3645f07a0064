// Finds the prizes that nobody can get, and why.
import ./chain { Chain }
import ./script { PrizeId, Script }

pub table Obstacle | reason: Str {
  random_range     | "it needs a random number that the range doesn't have"
  not_listed       | "no table gives or rolls it"
  no_table         | "it's only in tables that are unreachable"
  no_weight        | "its weight is 0"
  guarantees       | "with these guarantees, its turn never comes"
}

// Every state is one that some player can be in, and every outcome has a chance above 0.
pub fn is_reachable(chain: Chain, prize: PrizeId) -> Bool {
  claim result == any state in chain.states {
    any ticket in state.tickets { ticket.weight.value() > 0 and ticket.value.path.has(prize) }
  }

  chain.states.any(state => state.tickets.any(ticket => ticket.value.path.has(prize)))
}

// Returns none if the prize can be reached. `fair` has the states with perfect random numbers.
pub fn obstacle(script: Script, chain: Chain, fair: Chain?, prize: PrizeId) -> Obstacle? {
  claim (result is none) == is_reachable(chain, prize)

  if is_reachable(chain, prize) { return none }
  if fair is some(states) and is_reachable(states, prize) { return :random_range }

  var found = Obstacle.not_listed
  for id, owner in script.prizes {
    table = owner.table else continue
    if not table.picks().has(prize) { continue }
    if not is_reachable(chain, id) {
      if found is :not_listed { found = :no_table }
    } else if table.choices().has(prize) or table.guarantees.any(rule => rule.prize == prize) {
      return :guarantees
    } else {
      found = :no_weight
    }
  }

  found
}
