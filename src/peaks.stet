// The best chance that each climb ever gives a player.
import ./attempt { Memory }
import ./chain { Chain }
import ./fraction { Fraction }
import ./lottery { Lottery }
import ./script { Climb, PrizeId, Script, Table }

// `misses` is the least count that has this chance.
pub data Peak { chance: Fraction, misses: Int }

// A climb has no peak if no player can draw its entry while it's raised.
pub data ClimbCheck { table: PrizeId, climb: Climb, peak: Peak? }

// One for each climb, in the file's order.
pub fn find(script: Script, chain: Chain) -> List<ClimbCheck> {
  var checks = List<ClimbCheck>()
  for id, prize in script.prizes {
    if prize.table is some(table) and not table.climbs.is_empty() {
      checks.append(check_table(script, chain, id, table))
    }
  }

  checks.sort_by(check => check.climb.counter)
  checks
}

// A roll that a player can make with no guarantee due.
data Roll { memory: Memory, picks: Lottery<PrizeId> }

fn check_table(script: Script, chain: Chain, id: PrizeId, table: Table) -> List<ClimbCheck> {
  rolls = chain.open_rolls(id, table).map(state => {
    memory = chain.memories[state]
    Roll { memory, picks: attempt.picks(table, memory, script.generator) }
  })

  table.climbs.map(climb => ClimbCheck { table: id, climb, peak: highest(rolls, climb) })
}

fn highest(rolls: [Roll], climb: Climb) -> Peak? {
  var best: Peak? = none
  for roll in rolls {
    misses = roll.memory.misses[climb.counter]
    if misses < climb.misses { continue }
    peak = Peak { chance: roll.picks.chance(pick => pick == climb.entry.prize), misses }
    if peak.chance.is_zero() { continue }
    if best is not some(earlier) or peak.beats(earlier) { best = peak }
  }

  best
}

fn Peak.beats(self, other: Peak) -> Bool {
  other.chance.is_below(@chance) or (not @chance.is_below(other.chance) and @misses < other.misses)
}
