// Whether each climb does any good, and the best chance that it ever gives a player.
// peaks/spec.stet says what a right answer is, and proofs/peaks.stet why this code finds it.
part peaks/spec, proofs/peaks

import ./attempt { Memory }
import ./chain { Chain }
import ./fraction { Fraction }
import ./lottery { Chance, Lottery, weight_for }
import ./play { is_open_roll }
import ./script { Climb, PrizeId, Script, Table }

// `misses` is the least count that has this chance.
pub data Peak { chance: Fraction, misses: Int }

pub type Effect =
  | peaks(Peak)
  | never_drawn  // no player can draw the entry while it's raised
  | no_gain      // some can, but never with a better chance than at its written weight

pub fn Effect.peak(self) -> Peak? {
  if self is :peaks(peak) { peak } else { none }
}

pub data ClimbCheck { table: PrizeId, climb: Climb, effect: Effect }

// A climb, and where it stands in its script. `id` is its table's.
data Site { script: read Script, id: PrizeId, table: read Table, climb: read Climb }

// A roll that a player can make with no guarantee due.
data Roll { memory: Memory, picks: Lottery<PrizeId> }

// One for each climb, in the file's order.
pub fn find(script: Script, chain: Chain) -> List<ClimbCheck> {
  proved require chain.script == script
  claim every check in result { check.is_true_of(script) }
  claim has_every_climb(result, script, script.prizes.size)

  var checks = List<ClimbCheck>()
  for id, prize in script.prizes {
    invariant every check in checks { check.is_true_of(script) }

    // No climb of an earlier table has been skipped.
    invariant has_every_climb(checks, script, id)

    if prize.table is some(table) and not table.climbs.is_empty() {
      checks.append(check_table(script, chain, id, table))
    }
  }

  checks.sort_by(check => check.climb.counter.id)
  checks
}

fn check_table(script: Script, chain: Chain, id: PrizeId, table: Table) -> List<ClimbCheck> {
  proved require chain.script == script and script.prizes.get(id)?.table == table
  claim result.size == table.climbs.size
  claim every at, check in result {
    check.table == id and check.climb == table.climbs[at] and check.is_true_of(script)
  }

  rolls = chain.open_rolls(id, table).map(state => {
    memory = chain.memories[state]
    Roll { memory, picks: attempt.picks(table, memory, script.generator) }
  })

  table.climbs.map(climb => {
    site = Site { script, id, table, climb }
    ClimbCheck { table: id, climb, effect: site.effect(rolls) }
  })
}

fn Site.effect(self, rolls: [Roll]) -> Effect {
  proved require are_open_rolls(rolls, @script, @id, @table)
  claim result.is_true_of(self)

  best = highest(rolls, @climb)
  proof @highest_is_the_peak(rolls, best)
  proof @rolls_show_any_gain(rolls)
  peak = best else return :never_drawn
  if rolls.any(roll => roll.has_gain(self)) { :peaks(peak) } else { :no_gain }
}

// Returns none if no roll can draw the entry while it's raised.
fn highest(rolls: [Roll], climb: Climb) -> Peak? {
  claim is_highest(result, rolls, climb)

  var best: Peak? = none
  for at, roll in rolls {
    invariant is_highest(best, rolls[..at], climb)

    chance = roll.raised_chance(climb) else continue
    if chance.is_zero() { continue }
    peak = Peak { chance, misses: roll.memory.count(climb.counter) }
    if best is not some(earlier) or peak.beats(earlier) { best = peak }
  }

  best
}

fn Peak.beats(self, other: Peak) -> Bool {
  other.chance.is_below(@chance) or (not @chance.is_below(other.chance) and @misses < other.misses)
}

// Whether the entry has a better chance in this roll than its written weight would give it.
fn Roll.has_gain(self, site: Site) -> Bool {
  claim result == @shows_gain(site)

  Site { script, table, climb, .. } = site
  raised = @raised_chance(climb) else return false
  unraised = Table { ..table, climbs: table.climbs.filter(other => other.entry != climb.entry) }
  written = entry_chance(attempt.picks(unraised, @memory, script.generator), climb)
  proof order_is_kept(written, site.written_chance_in(@memory), raised, @chance_for(climb))
  written.is_below(raised)
}

// The entry's chance in this roll, or none if it isn't raised.
fn Roll.raised_chance(self, climb: Climb) -> Fraction? {
  if @memory.has_reached(climb.counter) { entry_chance(@picks, climb) } else { none }
}

fn entry_chance(picks: Lottery<PrizeId>, climb: Climb) -> Fraction {
  claim result.is_ratio(weight_for(picks.tickets, climb.entry.prize), picks.total.value())

  picks.chance(pick => pick == climb.entry.prize)
}
