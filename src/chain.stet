// Turns tables and counters into states: every memory that a player can come to have, and the
// outcomes of an attempt from each.
part proofs/chain

import graph
import ./attempt { Memory, Path }
import ./lottery { Lottery, Ticket, weight_for, weight_of }
import ./play { Play, Turn, can_have, has_states, is_open_roll }
import ./script { PrizeId, Script, Table }

pub type Allowance = Int where 1 <= it <= 10_000_000

// A state may have any number of outcomes, but all together they have to fit in memory too. An
// outcome counts once for each table that it rolls.
pub const rolls_per_allowed_state = 100

pub data Outcome { path: Path, next: Int }

pub fn Outcome.reward(self) -> PrizeId { @path[@path.size - 1] }

// The states are in order of how soon a player can be in them. For proofs, it also has the script
// that they came from, and a play that leads to each.
pub type Chain {
  pub readonly states: List<Lottery<Outcome>>,
  pub readonly memories: List<Memory>,  // for each state
  pub readonly script: ProofOnly<Script>,
  pub readonly plays: ProofOnly<List<Play>>,
}
  claim @states.size > 0 and @memories.size == @states.size
  // State 0 is a new player's.
  claim @memories[0] == attempt.new_player(@script)
  // Every state is one that a player can reach, and none is there twice.
  claim lead_to(@script, @plays, @memories) and @memories.all_distinct(each => each)
  // No outcome leads to a state that was left out.
  claim every state in @states { stays_below(state.tickets, @states.size) }
  // Each way that an attempt can go has the chance that the tables give it.
  claim every at, state in @states { has_true_odds(state, @script, @memories[at]) }
  // Each outcome leads to the state for what the game then remembers.
  claim every at, state in @states { moves_on(state.tickets, @script, @memories[at], @memories) }

spec fn lead_to(script: Script, plays: [Play], memories: [Memory]) -> Bool {
  plays.size == memories.size
    and every at, play in plays { play.is_possible(script) and play.memory() == memories[at] }
}

spec fn stays_below(tickets: [Ticket<Outcome>], count: Int) -> Bool {
  every ticket in tickets { 0 <= ticket.value.next < count }
}

spec fn has_true_odds(state: Lottery<Outcome>, script: Script, memory: Memory) -> Bool {
  every path: Path {
    path_weight(state.tickets, path) * attempt.chance_of(script, memory, path).bottom
      == attempt.chance_of(script, memory, path).top * state.total.value()
  }
}

spec fn path_weight(tickets: [Ticket<Outcome>], path: Path) -> Int {
  tickets.sum(ticket => if ticket.value.path == path { ticket.weight.value() } else { 0 })
}

pub spec fn prize_weight(tickets: [Ticket<Outcome>], prize: PrizeId) -> Int {
  tickets.sum(ticket => if ticket.value.path.has(prize) { ticket.weight.value() } else { 0 })
}

spec fn moves_on(
  tickets: [Ticket<Outcome>],
  script: Script,
  memory: Memory,
  memories: [Memory],
) -> Bool {
  every ticket in tickets {
    0 <= ticket.value.next < memories.size
      and memories[ticket.value.next] == attempt.remember(script, memory, ticket.value.path)
  }
}

pub type Refusal = too_many_states | too_many_outcomes | nested_too_deeply

pub fn explore(script: Script, allowance: Allowance) -> Chain {
  claim if succeeds { result.script == script and result.states.size <= allowance }
  claim if has_states(script, allowance + 1) { fails }
  claim if fails :too_many_states { has_states(script, allowance + 1) }

  first = attempt.new_player(script)
  spec start = first
  var found = Found {
    allowance,
    memories: [first],
    numbers: Map(),
    plays: proof_only([Play { start }]),
  }

  found.numbers[found.memories[0]] = 0
  var states = List<Lottery<Outcome>>(), room = allowance * rolls_per_allowed_state
  while states.size < found.memories.size {
    invariant found.is_sound(script) and found.allowance == allowance
    invariant states.size <= found.memories.size
    invariant found.memories.size > 0 and found.memories[0] == start
    invariant every state in states { stays_below(state.tickets, found.memories.size) }
    invariant every at, state in states { has_true_odds(state, script, found.memories[at]) }
    invariant every at, state in states {
      moves_on(state.tickets, script, found.memories[at], found.memories)
    }

    memory = found.memories[states.size]
    paths = attempt.paths(script, memory, edit room) catch e {
      fail match e {
        attempt.TooManyPaths(_) => Refusal.too_many_outcomes
        TooDeep(_) => Refusal.nested_too_deeply
      }
    }

    states.push(found.outcomes(script, states.size, paths))
  }

  chain = Chain { states, memories: found.memories, script: proof_only(script), plays: found.plays }

  proof chain.has_just_the_states()
  chain
}

// The unbiased game can be too large even if the real one isn't.
pub data UnbiasedRefusal { refusal: Refusal }

// The same game with perfect random numbers, which its bias is measured against. Returns none if
// its numbers are already perfect.
pub fn explore_unbiased(script: Script, allowance: Allowance) -> Chain? {
  if script.generator is none { return none }
  explore(Script { ..script, generator: none }, allowance) catch refusal {
    fail UnbiasedRefusal { refusal }
  }
}

// The states in which an attempt can roll this table with no guarantee due, so that its weights
// decide what it picks.
pub fn Chain.open_rolls(self, id: PrizeId, table: Table) -> List<Int> {
  claim every at in result {
    0 <= at < @states.size and is_open_roll(@script, id, table, @memories[at])
  }

  claim every memory: Memory {
    if is_open_roll(@script, id, table, memory) {
      any at in result { @memories[at] == memory }
    }
  }

  var found = List<Int>()
  for at, state in @states {
    invariant every each in 0..at {
      if is_open_roll(@script, id, table, @memories[each]) { found.has(each) }
    }

    proof @rolls_as_players_do(at, id, table)
    is_rolled = state.tickets.any(ticket => ticket.value.path.has(id))
    if is_rolled and attempt.due_guarantee(table, @memories[at]) is none { found.push(at) }
  }

  prove every play: Play {
    if play.is_possible(@script) { @memories.has(play.memory()) }
  } by {
    @has_state_for(play)
  }

  found
}

// The rewards of a shortest sequence of attempts that takes a new player to this state.
pub fn Chain.rewards_before(self, goal: Int) -> List<PrizeId> {
  if goal == 0 { return [] }  // The search would look for a way back to its start.
  moves = graph.Graph.of(@states, (edges, state) => {
    for ticket in state.tickets { edges.add(ticket.value.next) }
  })

  route = moves.shortest_path(0, state => state == goal) else panic("every state can be reached")
  List.filled_by(route.size - 1, at => {
    step = @states[route[at]].tickets.first_where(ticket => ticket.value.next == route[at + 1])
      else panic("the route follows outcomes")
    step.value.reward()
  })
}

// The memories that have been seen so far, each of which is a state.
type Found {
  allowance: Allowance,
  memories: List<Memory>,
  numbers: Map<Memory, Int>,
  plays: ProofOnly<List<Play>>,
}
  // A memory can be large, so even tables that are about to be refused get no more.
  claim @memories.size <= @allowance

spec fn Found.is_sound(self, script: Script) -> Bool {
  lead_to(script, @plays, @memories)
    and (every at, memory in @memories { @numbers.get(memory) == at })
    and every memory, number in @numbers {
      0 <= number < @memories.size and @memories[number] == memory
    }
}

spec fn Found.has_grown_from(self, earlier: Found) -> Bool {
  @allowance == earlier.allowance and earlier.memories.is_prefix_of(@memories)
}

// Finds the state that each path from a state leads to, and adds those that are new.
fn Found.outcomes(edit self, script: Script, from: Size, paths: Lottery<Path>) -> Lottery<Outcome> {
  proved require @is_sound(script) and from < @memories.size
  proved require every path: Path {
    paths.gives(path, attempt.chance_of(script, @memories[from], path))
  }

  claim @is_sound(script) and @has_grown_from(old self)
  claim if succeeds { has_true_odds(result, script, (old @memories)[from]) }
  claim if succeeds {
    moves_on(result.tickets, script, (old @memories)[from], @memories)
  }

  claim if fails { has_states(script, @allowance + 1) }

  memory = @memories[from]
  spec play = @plays[from]
  var tickets = List<Ticket<Outcome>>()
  for at, ticket in paths.tickets {
    invariant weight_of(tickets) == weight_of(paths.tickets[..at])
    invariant every each in tickets { each.weight.value() > 0 }
    invariant @is_sound(script) and @has_grown_from(old self)
    invariant every path: Path {
      path_weight(tickets, path) == weight_for(paths.tickets[..at], path)
    }

    invariant moves_on(tickets, script, memory, @memories)

    prove weight_for(paths.tickets, ticket.value) > 0
    prove attempt.chance_of(script, memory, ticket.value).top > 0
    after = attempt.remember(script, memory, ticket.value)
    spec turn = Turn { path: ticket.value, after }
    proof play.goes_on(script, turn)
    next = @number(after, script, proof_only(play.then(turn)))
    tickets.push(Ticket { weight: ticket.weight, value: Outcome { path: ticket.value, next } })
  }

  state = lottery.of(tickets, paths.total)
  prove state.tickets == tickets
  state
}

// The state that has this memory, which is added if it's new.
fn Found.number(edit self, take memory: Memory, _script: Script, play: ProofOnly<Play>) -> Int {
  proved require @is_sound(_script) and play.is_possible(_script) and play.memory() == memory
  claim @is_sound(_script) and @has_grown_from(old self)
  claim if succeeds { 0 <= result < @memories.size and @memories[result] == memory }
  claim if fails { has_states(_script, @allowance + 1) }

  if @numbers.get(memory) is some(number) { return number }
  number = @memories.size
  if number == @allowance {
    proof are_counted(_script, @plays + [play], @memories + [memory], number + 1)
    fail Refusal.too_many_states
  }

  @numbers[memory] = number
  @memories.push(memory)
  @plays = proof_only(@plays + [play])
  number
}
