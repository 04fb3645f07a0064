// Whether each climb does any good, and the best chance that it ever gives a player.
import ./attempt { Memory }
import ./chain { Chain }
import ./fraction { Fraction }
import ./lottery { Chance, Lottery, weight_for }
import ./play { is_open_roll }
import ./script { Climb, PrizeId, Script, Table }

// `misses` is the least count that has this chance.
pub data Peak { chance: Fraction, misses: Int }

pub type Effect =
  | peaks(Peak)
  | never_drawn  // no player can draw the entry while it's raised
  | no_gain      // some can, but never with a better chance than at its written weight

pub fn Effect.peak(self) -> Peak? {
  if self is :peaks(peak) { peak } else { none }
}

pub data ClimbCheck { table: PrizeId, climb: Climb, effect: Effect }

// Whether a player with this memory can roll the table while the entry is raised, and no guarantee
// is due.
spec fn is_raised_roll(
  script: Script,
  id: PrizeId,
  table: Table,
  climb: Climb,
  memory: Memory,
) -> Bool {
  is_open_roll(script, id, table, memory) and count_in(memory, climb) >= climb.counter.threshold
}

spec fn count_in(memory: Memory, climb: Climb) -> Int { memory.counts.get(climb.counter.id) else 0 }

spec fn chance_in(script: Script, table: Table, climb: Climb, memory: Memory) -> Chance {
  attempt.pick_chance(table, memory, script.generator, climb.entry.prize)
}

// The chance in the same roll, if only this entry went back to its written weight.
spec fn written_chance_in(script: Script, table: Table, climb: Climb, memory: Memory) -> Chance {
  others = table.climbs.filter(other => other.entry != climb.entry)
  chance_in(script, Table { ..table, climbs: others }, climb, memory)
}

// Whether the climb improves its entry's chance in some roll that a player can make.
spec fn helps_someone(script: Script, id: PrizeId, table: Table, climb: Climb) -> Bool {
  any memory: Memory {
    is_raised_roll(script, id, table, climb, memory)
      and written_chance_in(script, table, climb, memory)
        .is_below(chance_in(script, table, climb, memory))
  }
}

// Whether this is the peak's chance and count.
spec fn is_at(peak: Peak, chance: Chance, misses: Int) -> Bool {
  chance.top > 0 and peak.chance.is_ratio(chance.top, chance.bottom) and peak.misses == misses
}

// Whether this chance is no higher than the peak, and comes no sooner if it's the same.
spec fn is_under(peak: Peak?, chance: Chance, misses: Int) -> Bool {
  best = peak else return chance.top == 0
  gap = best.chance.top.value() * chance.bottom - chance.top * best.chance.bottom.value()
  gap > 0 or (gap == 0 and best.misses <= misses)
}

// Whether some player can draw the entry while it's raised.
spec fn is_drawn(script: Script, id: PrizeId, table: Table, climb: Climb) -> Bool {
  any memory: Memory {
    is_raised_roll(script, id, table, climb, memory)
      and chance_in(script, table, climb, memory).top > 0
  }
}

// Some player can make a raised roll that has the peak, and nobody can make a better one.
spec fn is_peak(peak: Peak, script: Script, id: PrizeId, table: Table, climb: Climb) -> Bool {
  (any memory: Memory {
    is_raised_roll(script, id, table, climb, memory)
      and is_at(peak, chance_in(script, table, climb, memory), count_in(memory, climb))
  })
    and every memory: Memory {
      if is_raised_roll(script, id, table, climb, memory) {
        is_under(peak, chance_in(script, table, climb, memory), count_in(memory, climb))
      }
    }
}

// A climb passes exactly when it helps someone, and then has its true peak.
pub spec fn ClimbCheck.is_true_of(self, script: Script) -> Bool {
  table = script.prizes.get(@table)?.table else return false
  table.climbs.has(@climb) and @effect.is_true_of(script, @table, table, @climb)
}

spec fn Effect.is_true_of(self, script: Script, id: PrizeId, table: Table, climb: Climb) -> Bool {
  (self is :peaks(_)) == helps_someone(script, id, table, climb) and match self {
    :peaks(peak) => is_peak(peak, script, id, table, climb)
    :never_drawn => not is_drawn(script, id, table, climb)
    :no_gain => is_drawn(script, id, table, climb)
  }
}

// Whether every climb of the first `count` prizes has a check.
pub spec fn has_every_climb(checks: [ClimbCheck], script: Script, count: Int) -> Bool {
  every id, prize in script.prizes {
    if id < count and prize.table is some(table) {
      every climb in table.climbs {
        any check in checks { check.table == id and check.climb == climb }
      }
    }
  }
}

// One for each climb, in the file's order.
pub fn find(script: Script, chain: Chain) -> List<ClimbCheck> {
  proved require chain.script == script
  claim every check in result { check.is_true_of(script) }
  claim has_every_climb(result, script, script.prizes.size)

  var checks = List<ClimbCheck>()
  for id, prize in script.prizes {
    invariant every check in checks { check.is_true_of(script) }
    invariant has_every_climb(checks, script, id)

    if prize.table is some(table) and not table.climbs.is_empty() {
      checks.append(check_table(script, chain, id, table))
    }
  }

  checks.sort_by(check => check.climb.counter.id)
  checks
}

// A roll that a player can make with no guarantee due.
data Roll { memory: Memory, picks: Lottery<PrizeId> }

spec fn are_open_rolls(rolls: [Roll], script: Script, id: PrizeId, table: Table) -> Bool {
  (every roll in rolls {
    is_open_roll(script, id, table, roll.memory) and every pick: PrizeId {
      roll.picks.gives(pick, attempt.pick_chance(table, roll.memory, script.generator, pick))
    }
  })
    and every memory: Memory {
      if is_open_roll(script, id, table, memory) {
        any roll in rolls { roll.memory == memory }
      }
    }
}

fn check_table(script: Script, chain: Chain, id: PrizeId, table: Table) -> List<ClimbCheck> {
  proved require chain.script == script and script.prizes.get(id)?.table == table
  claim result.size == table.climbs.size
  claim every at, check in result {
    check.table == id and check.climb == table.climbs[at] and check.is_true_of(script)
  }

  rolls = chain.open_rolls(id, table).map(state => {
    memory = chain.memories[state]
    Roll { memory, picks: attempt.picks(table, memory, script.generator) }
  })

  table.climbs.map(climb => check_climb(script, id, table, climb, rolls))
}

fn check_climb(
  script: Script,
  id: PrizeId,
  table: Table,
  climb: Climb,
  rolls: [Roll],
) -> ClimbCheck {
  proved require are_open_rolls(rolls, script, id, table)
  claim result.table == id and result.climb == climb
  claim result.effect.is_true_of(script, id, table, climb)

  best = highest(rolls, climb)
  proof highest_is_the_peak(script, id, table, climb, rolls, best)
  proof gains_are_what_helps(script, id, table, climb, rolls)
  effect: Effect = match best {
    none => :never_drawn
    some(peak) if rolls.any(roll => roll.has_gain(script, table, climb)) => :peaks(peak)
    some(_) => :no_gain
  }

  ClimbCheck { table: id, climb, effect }
}

spec fn Roll.is_improved(self, script: Script, table: Table, climb: Climb) -> Bool {
  count_in(@memory, climb) >= climb.counter.threshold
    and written_chance_in(script, table, climb, @memory).is_below(@chance_for(climb))
}

fn Roll.has_gain(self, script: Script, table: Table, climb: Climb) -> Bool {
  claim result == @is_improved(script, table, climb)

  if not @memory.has_reached(climb.counter) { return false }
  unraised = Table { ..table, climbs: table.climbs.filter(other => other.entry != climb.entry) }
  written = entry_chance(attempt.picks(unraised, @memory, script.generator), climb)
  raised = entry_chance(@picks, climb)
  proof order_is_kept(
    written,
    written_chance_in(script, table, climb, @memory),
    raised,
    @chance_for(climb),
  )
  written.is_below(raised)
}

fn entry_chance(picks: Lottery<PrizeId>, climb: Climb) -> Fraction {
  claim result.is_ratio(weight_for(picks.tickets, climb.entry.prize), picks.total.value())

  picks.chance(pick => pick == climb.entry.prize)
}

spec fn Roll.chance_for(self, climb: Climb) -> Chance {
  Chance { top: weight_for(@picks.tickets, climb.entry.prize), bottom: @picks.total.value() }
}

spec fn is_highest(best: Peak?, rolls: [Roll], climb: Climb) -> Bool {
  (if best is some(peak) {
    peak.misses >= climb.counter.threshold and any roll in rolls {
      is_at(peak, roll.chance_for(climb), count_in(roll.memory, climb))
    }
  } else {
    true
  })
    and every roll in rolls {
      if count_in(roll.memory, climb) >= climb.counter.threshold {
        is_under(best, roll.chance_for(climb), count_in(roll.memory, climb))
      }
    }
}

fn highest(rolls: [Roll], climb: Climb) -> Peak? {
  claim is_highest(result, rolls, climb)

  var best: Peak? = none
  for at, roll in rolls {
    invariant is_highest(best, rolls[..at], climb)

    if not roll.memory.has_reached(climb.counter) { continue }
    misses = roll.memory.count(climb.counter)
    peak = Peak { chance: entry_chance(roll.picks, climb), misses }
    if peak.chance.is_zero() { continue }
    if best is not some(earlier) or peak.beats(earlier) { best = peak }
  }

  best
}

fn Peak.beats(self, other: Peak) -> Bool {
  other.chance.is_below(@chance) or (not @chance.is_below(other.chance) and @misses < other.misses)
}

proof fn highest_is_the_peak(
  script: Script,
  id: PrizeId,
  table: Table,
  climb: Climb,
  rolls: [Roll],
  best: Peak?,
) {
  require are_open_rolls(rolls, script, id, table), is_highest(best, rolls, climb)
  claim (best is not none) == is_drawn(script, id, table, climb)
  claim if best is some(peak) { is_peak(peak, script, id, table, climb) }
}

proof fn gains_are_what_helps(
  script: Script,
  id: PrizeId,
  table: Table,
  climb: Climb,
  rolls: [Roll],
) {
  require are_open_rolls(rolls, script, id, table)
  claim helps_someone(script, id, table, climb)
    == any roll in rolls { roll.is_improved(script, table, climb) }
  claim if helps_someone(script, id, table, climb) { is_drawn(script, id, table, climb) }

  prove every roll in rolls {
    written_chance_in(script, table, climb, roll.memory).is_below(roll.chance_for(climb))
      == written_chance_in(script, table, climb, roll.memory)
        .is_below(chance_in(script, table, climb, roll.memory))
  }
}

proof fn order_is_kept(a: Fraction, same_as_a: Chance, b: Fraction, same_as_b: Chance) {
  require a.is_ratio(same_as_a.top, same_as_a.bottom), b.is_ratio(same_as_b.top, same_as_b.bottom)
  claim same_as_a.is_below(same_as_b)
    == (a.top.value() * b.bottom.value() < b.top.value() * a.bottom.value())
}
