// Works out everything that a report says about a script.
import ./chain { Allowance, Chain }
import ./drought { DryRun, can_anyone_miss }
import ./fraction { Fraction }
import ./merging
import ./odds { Wait }
import ./percentiles { Horizon, Percentile }
import ./script { PrizeId, Promise, Script }
import ./track

pub data Audit {
  states: Size,
  prizes: List<PrizeOdds>,  // in the order of `Script.prizes`
  promises: List<PromiseCheck>,
}

pub data PrizeOdds {
  first: Fraction,  // on a new player's first attempt
  long_run: Fraction,
  wait: Wait,
  percentiles: List<Percentile>,  // for each of `Rank.all`
  worst_wait: Int?,
}

// A promise is kept if it has no counterexample.
pub data PromiseCheck { promise: Promise, counterexample: DryRun? }

pub fn run(script: Script, allowance: Allowance, horizon: Horizon) -> Audit {
  states = chain.explore(script, allowance)
  var prizes = List<PrizeOdds>()
  for prize in 0..script.prizes.size { prizes.push(odds_of(states, prize, horizon)) }

  Audit {
    states: states.states.size,
    prizes,
    promises: script.promises.map(promise => check_promise(states, promise)),
  }
}

fn odds_of(states: Chain, prize: PrizeId, horizon: Horizon) -> PrizeOdds {
  hits = merging.merged(track.of(states, prize))
  wait = odds.first_hit(hits)
  PrizeOdds {
    first: states.states[0].chance(outcome => outcome.path.has(prize)),
    long_run: odds.long_run(hits),
    wait,
    percentiles: percentiles.find(hits, wait.ever, horizon),
    worst_wait: drought.worst_wait(states, prize),
  }
}

fn check_promise(states: Chain, promise: Promise) -> PromiseCheck {
  claim result.promise == promise
  claim (result.counterexample is none)
    == not can_anyone_miss(states, promise.prize, promise.within)

  PromiseCheck { promise, counterexample: drought.dry_run(states, promise.prize, promise.within) }
}

// How many things the designers should look at.
pub fn Audit.problems(self) -> Int { @promises.count(check => check.counterexample is not none) }
