// Writes an audit as JSON, for other tools. Nothing in it is rounded: each chance and mean is a
// fraction in a string, such as "3/500".
import json { Json }
import ./audit { Audit, ListingCheck, PrizeOdds, PromiseCheck }
import ./peaks { ClimbCheck }
import ./percentiles { Percentile, Rank }
import ./reach { Obstacle }
import ./script { Basis, PrizeId, Script }
import ./shown { Agreement }

data Document {
  states: Int,
  problems: Int,
  prizes: List<Prize>,
  climbs: List<Climb>?,  // left out if the file has none
  unreachable: List<Unreachable>,
  still_awarded: List<Text>?,  // left out if no retired prize is
  promises: List<Promise>,
  shown: List<Listed>,
}

Document is Json

data Prize {
  name: Text,
  is_table: Bool,
  first_attempt: Text,
  long_run: Text,
  long_run_without_bias: Text?,
  ever: Text,
  mean_attempts: Text?,
  percentiles: List<Waited>,
  worst_attempts: Int?,
}

// It has neither count if that share of players never gets the prize.
data Waited { percent: Int, attempts: Int? = none, more_than: Int? = none }

// It has no peak or count if it's unused.
data Climb { name: Text, table: Text, peak: Text?, misses: Int? }

data Unreachable { name: Text, obstacle: Obstacle }
data Promise { name: Text, within: Int, is_guaranteed: Bool, counterexample: Rewards? }
data Rewards { before: List<Text>, misses: List<Text>, repeating: List<Text> }
data Listed { name: Text, basis: Basis, shown: Text, real: Text, agreement: Agreement }

pub fn text(script: Script, audit: Audit) -> Text {
  document = Document {
    states: audit.states,
    problems: audit.problems(),
    prizes: List.filled_by(audit.prizes.size, id => prize(script, id, audit.prizes[id])),
    climbs: if audit.climbs.is_empty() {
      none
    } else {
      audit.climbs.map(check => climb(script, check))
    },
    unreachable: audit.unreachable.map(lost => {
      Unreachable { name: script.prizes[lost.prize].name, obstacle: lost.obstacle }
    }),
    still_awarded: if audit.still_awarded.is_empty() {
      none
    } else {
      names(script, audit.still_awarded)
    },
    promises: audit.promises.map(check => promise(script, check)),
    shown: audit.listings.map(check => listing(script, check)),
  }

  "{json.encode(document)}\n"
}

fn prize(script: Script, id: PrizeId, odds: PrizeOdds) -> Prize {
  Prize {
    name: script.prizes[id].name,
    is_table: script.prizes[id].table is not none,
    first_attempt: "{odds.first}",
    long_run: "{odds.long_run}",
    long_run_without_bias: odds.unbiased_long_run.map(unbiased => "{unbiased}"),
    ever: "{odds.wait.ever}",
    mean_attempts: odds.wait.mean.map(mean => "{mean}"),
    percentiles: Rank.all.map(rank => waited(rank.percent, odds.percentiles[Int(rank)])),
    worst_attempts: odds.worst_wait,
  }
}

fn waited(percent: Int, wait: Percentile) -> Waited {
  match wait {
    :attempts(attempts) => Waited { percent, attempts }
    :more_than(more_than) => Waited { percent, more_than }
    :not_ever => Waited { percent }
  }
}

fn climb(script: Script, check: ClimbCheck) -> Climb {
  peak = check.effect.peak()
  Climb {
    name: script.prizes[check.climb.entry.prize].name,
    table: script.prizes[check.table].name,
    peak: peak.map(best => "{best.chance}"),
    misses: peak?.misses,
  }
}

fn promise(script: Script, check: PromiseCheck) -> Promise {
  claim result.is_guaranteed == (check.counterexample is none)
    and result.within == check.promise.within

  Promise {
    name: script.prizes[check.promise.prize].name,
    within: check.promise.within,
    is_guaranteed: check.counterexample is none,
    counterexample: check.counterexample.map(run => Rewards {
      before: names(script, run.before),
      misses: names(script, run.misses),
      repeating: names(script, run.repeating),
    }),
  }
}

fn names(script: Script, prizes: [PrizeId]) -> List<Text> {
  prizes.map(id => script.prizes[id].name)
}

fn listing(script: Script, check: ListingCheck) -> Listed {
  Listed {
    name: script.prizes[check.listing.prize].name,
    basis: check.listing.basis,
    shown: "{check.listing.figure.chance}",
    real: "{check.real}",
    agreement: check.agreement,
  }
}
