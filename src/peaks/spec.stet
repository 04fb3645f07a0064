// What it means for a climb's check to be right, in terms of the rolls that players can make.
part of peaks

// Whether every climb of the first `count` prizes has a check.
pub spec fn has_every_climb(checks: [ClimbCheck], script: Script, count: Int) -> Bool {
  every id, prize in script.prizes {
    if id < count and prize.table is some(table) {
      every climb in table.climbs {
        any check in checks { check.table == id and check.climb == climb }
      }
    }
  }
}

pub spec fn ClimbCheck.is_true_of(self, script: Script) -> Bool {
  table = script.prizes.get(@table)?.table else return false
  table.climbs.has(@climb) and @effect.is_true_of(Site { script, id: @table, table, climb: @climb })
}

// A climb passes exactly when it has a gain, and then has its true peak.
spec fn Effect.is_true_of(self, site: Site) -> Bool {
  (self is :peaks(_)) == site.has_gain() and match self {
    :peaks(peak) => site.has_peak(peak)
    :never_drawn => not site.is_drawn()
    :no_gain => site.is_drawn()
  }
}

// Whether the climb improves its entry's chance in some roll that a player can make.
spec fn Site.has_gain(self) -> Bool {
  any memory: Memory {
    @is_raised_roll(memory) and @written_chance_in(memory).is_below(@chance_in(memory))
  }
}

// Whether some player can draw the entry while it's raised.
spec fn Site.is_drawn(self) -> Bool {
  any memory: Memory { @is_raised_roll(memory) and @chance_in(memory).top > 0 }
}

// Some player can make a raised roll that has the peak, and nobody can make a better one.
spec fn Site.has_peak(self, peak: Peak) -> Bool {
  (any memory: Memory {
    @is_raised_roll(memory) and is_at(peak, @chance_in(memory), count_in(memory, @climb))
  })
    and every memory: Memory {
      if @is_raised_roll(memory) { is_under(peak, @chance_in(memory), count_in(memory, @climb)) }
    }
}

// Whether this is the peak's chance and count.
spec fn is_at(peak: Peak, chance: Chance, misses: Int) -> Bool {
  chance.top > 0 and peak.chance.is_ratio(chance.top, chance.bottom) and peak.misses == misses
}

// Whether this chance is no higher than the peak, and comes no sooner if it's the same.
spec fn is_under(peak: Peak?, chance: Chance, misses: Int) -> Bool {
  best = peak else return chance.top == 0
  gap = best.chance.top.value() * chance.bottom - chance.top * best.chance.bottom.value()
  gap > 0 or (gap == 0 and best.misses <= misses)
}

// Whether a player with this memory can roll the table while the entry is raised, and no guarantee
// is due.
spec fn Site.is_raised_roll(self, memory: Memory) -> Bool {
  is_open_roll(@script, @id, @table, memory)
    and count_in(memory, @climb) >= @climb.counter.threshold
}

spec fn count_in(memory: Memory, climb: Climb) -> Int { memory.counts.get(climb.counter.id) else 0 }

spec fn Site.chance_in(self, memory: Memory) -> Chance {
  attempt.pick_chance(@table, memory, @script.generator, @climb.entry.prize)
}

// The chance in the same roll, if only this entry went back to its written weight.
spec fn Site.written_chance_in(self, memory: Memory) -> Chance {
  unraised = Table { ..@table, climbs: @table.climbs.filter(other => other.entry != @climb.entry) }
  attempt.pick_chance(unraised, memory, @script.generator, @climb.entry.prize)
}
