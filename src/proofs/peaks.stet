// Why a search of the rolls that were listed finds what's true of all that players can make.
part of peaks

spec fn are_open_rolls(rolls: [Roll], script: Script, id: PrizeId, table: Table) -> Bool {
  (every roll in rolls {
    is_open_roll(script, id, table, roll.memory) and every pick: PrizeId {
      roll.picks.gives(pick, attempt.pick_chance(table, roll.memory, script.generator, pick))
    }
  })
    and every memory: Memory {
      if is_open_roll(script, id, table, memory) {
        any roll in rolls { roll.memory == memory }
      }
    }
}

spec fn Roll.chance_for(self, climb: Climb) -> Chance {
  Chance { top: weight_for(@picks.tickets, climb.entry.prize), bottom: @picks.total.value() }
}

spec fn is_highest(best: Peak?, rolls: [Roll], climb: Climb) -> Bool {
  (if best is some(peak) {
    peak.misses >= climb.counter.threshold and any roll in rolls {
      is_at(peak, roll.chance_for(climb), count_in(roll.memory, climb))
    }
  } else {
    true
  })
    and every roll in rolls {
      if count_in(roll.memory, climb) >= climb.counter.threshold {
        is_under(best, roll.chance_for(climb), count_in(roll.memory, climb))
      }
    }
}

proof fn Site.highest_is_the_peak(self, rolls: [Roll], best: Peak?) {
  require are_open_rolls(rolls, @script, @id, @table), is_highest(best, rolls, @climb)
  claim (best is not none) == @is_drawn()
  claim if best is some(peak) { @has_peak(peak) }
}

spec fn Roll.shows_gain(self, site: Site) -> Bool {
  count_in(@memory, site.climb) >= site.climb.counter.threshold
    and site.written_chance_in(@memory).is_below(@chance_for(site.climb))
}

proof fn Site.rolls_show_any_gain(self, rolls: [Roll]) {
  require are_open_rolls(rolls, @script, @id, @table)
  claim @has_gain() == any roll in rolls { roll.shows_gain(self) }
  claim if @has_gain() { @is_drawn() }

  prove every roll in rolls {
    @written_chance_in(roll.memory).is_below(roll.chance_for(@climb))
      == @written_chance_in(roll.memory).is_below(@chance_in(roll.memory))
  }
}

proof fn order_is_kept(a: Fraction, same_as_a: Chance, b: Fraction, same_as_b: Chance) {
  require a.is_ratio(same_as_a.top, same_as_a.bottom), b.is_ratio(same_as_b.top, same_as_b.bottom)
  claim same_as_a.is_below(same_as_b)
    == (a.top.value() * b.bottom.value() < b.top.value() * a.bottom.value())
}
