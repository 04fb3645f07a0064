// Turns tables and counters into states: every memory that a player can come to have, and the
// outcomes of an attempt from each.
import graph
import ./attempt { Memory, Path }
import ./lottery { Lottery, Ticket, weight_of }
import ./script { PrizeId, Script }

pub type Allowance = Int where 1 <= it <= 10_000_000

// A state may have any number of outcomes, but all together they have to fit in memory too. An
// outcome counts once for each table that it rolls.
pub const rolls_per_allowed_state = 100

pub data Outcome { path: Path, next: Int }

pub fn Outcome.reward(self) -> PrizeId { @path[@path.size - 1] }

// State 0 is a new player's, and the rest are in order of how soon a player can be in them.
pub type Chain { pub readonly states: List<Lottery<Outcome>> }
  claim @states.size > 0
  // No outcome leads to a state that was left out.
  claim every state in @states { stays_below(state.tickets, @states.size) }

spec fn stays_below(tickets: [Ticket<Outcome>], count: Int) -> Bool {
  every ticket in tickets { 0 <= ticket.value.next < count }
}

pub type Refusal = too_many_states | too_many_outcomes | nested_too_deeply

pub fn explore(script: Script, allowance: Allowance) -> Chain {
  claim if succeeds { result.states.size <= allowance }

  var found = Found { memories: [attempt.new_player(script)], numbers: Map() }
  found.numbers[found.memories[0]] = 0
  var states = List<Lottery<Outcome>>(), room = allowance * rolls_per_allowed_state
  while states.size < found.memories.size {
    invariant every state in states { stays_below(state.tickets, found.memories.size) }

    memory = found.memories[states.size]
    paths = attempt.paths(script, memory, edit room) catch e {
      fail match e {
        attempt.TooManyPaths(_) => Refusal.too_many_outcomes
        TooDeep(_) => Refusal.nested_too_deeply
      }
    }

    states.push(found.outcomes(script, memory, paths))
    if found.memories.size > allowance { fail Refusal.too_many_states }
  }

  Chain { states }
}

// The rewards of a shortest sequence of attempts that takes a new player to this state.
pub fn Chain.rewards_before(self, goal: Int) -> List<PrizeId> {
  if goal == 0 { return [] }  // The search would look for a way back to its start.
  moves = graph.Graph.of(@states, (edges, state) => {
    for ticket in state.tickets { edges.add(ticket.value.next) }
  })

  route = moves.shortest_path(0, state => state == goal) else panic("every state can be reached")
  List.filled_by(route.size - 1, at => {
    step = @states[route[at]].tickets.first_where(ticket => ticket.value.next == route[at + 1])
      else panic("the route follows outcomes")
    step.value.reward()
  })
}

// The memories that have been seen so far, each of which is a state.
data Found { memories: List<Memory>, numbers: Map<Memory, Int> }

// Finds the state that each path leads to, and adds those that are new.
fn Found.outcomes(
  edit self,
  script: Script,
  memory: Memory,
  paths: Lottery<Path>,
) -> Lottery<Outcome> {
  proved require every _, number in @numbers { 0 <= number < @memories.size }
  claim every _, number in @numbers { 0 <= number < @memories.size }
  claim @memories.size >= old @memories.size and stays_below(result.tickets, @memories.size)

  var tickets = List<Ticket<Outcome>>()
  for at, ticket in paths.tickets {
    invariant weight_of(tickets) == weight_of(paths.tickets[..at])

    after = attempt.remember(script, memory, ticket.value)
    next = @numbers.get_or_insert(after, @memories.size)
    if next == @memories.size { @memories.push(after) }
    tickets.push(Ticket { weight: ticket.weight, value: Outcome { path: ticket.value, next } })
  }

  lottery.of(tickets, paths.total)
}
