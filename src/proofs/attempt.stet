// Why retiring prizes changes no attempt.
part of attempt

pub proof fn retiring_changes_no_attempt(a: Script, b: Script, memory: Memory, path: Path) {
  require a.differs_only_in_retired(b)
  claim chance_of(a, memory, path) == chance_of(b, memory, path)
  claim remember(a, memory, path) == remember(b, memory, path)

  chances_agree(a, b, memory, path, 0)
  memories_agree(a, b, path, path.size)
}

proof fn chances_agree(a: Script, b: Script, memory: Memory, path: Path, at: Int) {
  require a.differs_only_in_retired(b)
  claim path_chance(a, memory, path, at) == path_chance(b, memory, path, at)
  decreases path.size - at

  if at < path.size { chances_agree(a, b, memory, path, at + 1) }
}

proof fn memories_agree(a: Script, b: Script, path: Path, rolls: Int) {
  require a.differs_only_in_retired(b)
  claim every counter: Int, was: Int {
    misses_after(a, path, rolls, counter, was) == misses_after(b, path, rolls, counter, was)
  }

  claim every history: Int, was: List<PrizeId> {
    avoided_after(a, path, rolls, history, was) == avoided_after(b, path, rolls, history, was)
  }

  if rolls > 0 { memories_agree(a, b, path, rolls - 1) }
}
