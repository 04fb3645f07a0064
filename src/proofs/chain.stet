// Why a chain's states and outcomes are just those that its script's players can have.
part of chain

pub proof fn Chain.has_just_the_states(self) {
  claim every count: Int { has_states(@script, count) == (count <= @states.size) }

  prove every memories: List<Memory> {
    if memories.all_distinct(each => each)
        and (every memory in memories { can_have(@script, memory) }) {
      memories.size <= @states.size
    }
  } by {
    @has_room_for(memories)
  }
}

proof fn Chain.has_room_for(self, memories: [Memory]) {
  require memories.all_distinct(each => each),
    every memory in memories { can_have(@script, memory) }
  claim memories.size <= @states.size

  prove every memory in memories { @memories.has(memory) } by {
    prove every play: Play {
      if play.is_possible(@script) and play.memory() == memory { @memories.has(memory) }
    } by {
      @has_state_for(play)
    }
  }

  pigeonhole(memories, each => each, @memories)
}

proof fn are_counted(script: Script, plays: [Play], memories: List<Memory>, count: Int) {
  require lead_to(script, plays, memories),
    memories.all_distinct(each => each),
    count <= memories.size <= Size.max_items()
  claim has_states(script, count)
}

// No player is ever in a state that was left out.
pub proof fn Chain.has_state_for(self, play: Play) {
  require play.is_possible(@script)
  claim @memories.has(play.memory())
  decreases play.turns.size

  if play.turns.last() is some(last) {
    @has_state_for(play.without_last())
    if @memories.find(play.without_last().memory()) is some(state) { @has_outcome_for(state, last) }
  }
}

// Nothing that can happen is dropped.
pub proof fn Chain.has_outcome_for(self, state: Int, turn: Turn) {
  require 0 <= state < @states.size, turn.can_follow(@script, @memories[state])
  claim any ticket in @states[state].tickets {
    ticket.value.path == turn.path and @memories[ticket.value.next] == turn.after
  }

  prove path_weight(@states[state].tickets, turn.path) > 0
}

// Nothing that can't happen is added.
pub proof fn Chain.outcome_is_possible(self, state: Int, ticket: Ticket<Outcome>) {
  require 0 <= state < @states.size, @states[state].tickets.has(ticket)
  claim 0 <= ticket.value.next < @states.size
    and Turn { path: ticket.value.path, after: @memories[ticket.value.next] }.can_follow(
      @script,
      @memories[state],
    )
}

// A state's outcomes have a table just when a player with its memory can roll that table.
proof fn Chain.rolls_as_players_do(self, state: Int, id: PrizeId, table: Table) {
  require 0 <= state < @states.size
  claim is_open_roll(@script, id, table, @memories[state])
    == (@states[state].tickets.any(ticket => ticket.value.path.has(id))
      and not attempt.has_due_guarantee(table, @memories[state]))

  if @states[state].tickets.first_where(ticket => ticket.value.path.has(id)) is some(ticket) {
    @outcome_is_possible(state, ticket)
  }
}
