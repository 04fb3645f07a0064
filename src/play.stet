// What can happen to a player, by the tables' rules alone. The report's claims are written in these
// terms, which know nothing of states.
import ./attempt { Memory, Path }
import ./script { PrizeId, Script, Table }

// One attempt, and what the game remembered after it.
pub data Turn { path: Path, after: Memory }

// All of one player's attempts so far, however many there are.
pub spec data Play { start: Memory, turns: List<Turn> = [] }

pub spec fn Play.then(self, turn: Turn) -> Play { Play { ..self, turns: @turns + [turn] } }

pub spec fn Play.without_last(self) -> Play {
  Play { ..self, turns: @turns[..max(@turns.size - 1, 0)] }
}

pub spec fn Play.memory(self) -> Memory {
  if @turns.last() is some(last) { last.after } else { @start }
}

// Whether each attempt had a chance above 0 after those before it, and was rightly remembered.
pub spec fn Play.is_possible(self, script: Script) -> Bool {
  decreases @turns.size

  last = @turns.last() else return @start == attempt.new_player(script)
  @without_last().is_possible(script) and last.can_follow(script, @without_last().memory())
}

pub spec fn Turn.can_follow(self, script: Script, memory: Memory) -> Bool {
  attempt.chance_of(script, memory, @path).top > 0
    and @after == attempt.remember(script, memory, @path)
}

// Whether any player can ever get the prize.
pub spec fn can_get(script: Script, prize: PrizeId) -> Bool {
  any play: Play { play.is_possible(script) and play.ends_with_hit(prize) }
}

pub spec fn Play.ends_with_hit(self, prize: PrizeId) -> Bool {
  @turns.last() is some(last) and last.path.has(prize)
}

// Whether any player, at any time, can miss the prize `count` times in a row.
pub spec fn can_go_without(script: Script, prize: PrizeId, count: Int) -> Bool {
  any play: Play {
    play.is_possible(script) and play.last_misses(prize) >= count
  }
}

// The number of attempts since the last that had the prize.
pub spec fn Play.last_misses(self, prize: PrizeId) -> Int {
  claim result >= 0
  decreases @turns.size

  if @turns.is_empty() or @ends_with_hit(prize) {
    0
  } else {
    @without_last().last_misses(prize) + 1
  }
}

// Whether players can come to have at least this many different memories.
pub spec fn has_states(script: Script, count: Int) -> Bool {
  any memories: List<Memory> {
    memories.size >= count
      and memories.all_distinct(each => each)
      and every memory in memories { can_have(script, memory) }
  }
}

pub spec fn can_have(script: Script, memory: Memory) -> Bool {
  any play: Play { play.is_possible(script) and play.memory() == memory }
}

// Whether a player can have this memory, and then roll the table with no guarantee due.
pub spec fn is_open_roll(script: Script, id: PrizeId, table: Table, memory: Memory) -> Bool {
  can_have(script, memory) and not attempt.has_due_guarantee(table, memory) and any path: Path {
    path.has(id) and attempt.chance_of(script, memory, path).top > 0
  }
}

pub proof fn Play.goes_on(self, script: Script, turn: Turn) {
  claim @then(turn).without_last() == self and @then(turn).memory() == turn.after
  claim @then(turn).is_possible(script)
    == (@is_possible(script) and turn.can_follow(script, @memory()))
}

pub proof fn retiring_changes_no_attempt(a: Script, b: Script, memory: Memory, path: Path) {
  require a.differs_only_in_retired(b)
  claim attempt.chance_of(a, memory, path) == attempt.chance_of(b, memory, path)
  claim attempt.remember(a, memory, path) == attempt.remember(b, memory, path)
}

// The verdicts on promises, the worst waits and the unreachable prizes are claimed in these terms.
pub proof fn retiring_changes_no_wait(a: Script, b: Script, prize: PrizeId, count: Int) {
  require a.differs_only_in_retired(b)
  claim can_get(a, prize) == can_get(b, prize)
  claim can_go_without(a, prize, count) == can_go_without(b, prize, count)

  prove every play: Play { play.is_possible(a) == play.is_possible(b) } by {
    play.ignores_retired(a, b)
  }
}

proof fn Play.ignores_retired(self, a: Script, b: Script) {
  require a.differs_only_in_retired(b)
  claim @is_possible(a) == @is_possible(b)
  decreases @turns.size

  if not @turns.is_empty() { @without_last().ignores_retired(a, b) }
}
