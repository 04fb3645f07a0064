// Works out everything that a report says about a script.
import ./chain { Allowance, Chain, Refusal }
import ./drought { DryRun }
import ./fraction { Fraction }
import ./merging
import ./odds { Wait }
import ./percentiles { Horizon, Percentile }
import ./play { can_go_without }
import ./reach { Obstacle }
import ./script { Listing, PrizeId, Promise, Script }
import ./shown { Agreement }
import ./track { Track }

pub data Audit {
  states: Size,
  prizes: List<PrizeOdds>,  // in the order of `Script.prizes`
  unreachable: List<Unreachable>,
  promises: List<PromiseCheck>,
  listings: List<ListingCheck>,
}

pub data PrizeOdds {
  first: Fraction,  // on a new player's first attempt
  long_run: Fraction,
  fair_long_run: Fraction?,  // with perfect random numbers, if the script has a limited range
  wait: Wait,
  percentiles: List<Percentile>,  // for each of `Rank.all`
  worst_wait: Int?,
}

pub data Unreachable { prize: PrizeId, obstacle: Obstacle }

// A promise is kept if it has no counterexample.
pub data PromiseCheck { promise: Promise, counterexample: DryRun? }

pub data ListingCheck { listing: Listing, real: Fraction, agreement: Agreement }

pub fn run(script: Script, allowance: Allowance, horizon: Horizon) -> Audit {
  states = chain.explore(script, allowance)
  fair_states = with_perfect_numbers(script, allowance)
  var prizes = List<PrizeOdds>(), unreachable = List<Unreachable>()
  for prize in 0..script.prizes.size {
    prizes.push(odds_of(states, fair_states, prize, horizon))
    if reach.obstacle(script, states, fair_states, prize) is some(obstacle) {
      unreachable.push(Unreachable { prize, obstacle })
    }
  }

  Audit {
    states: states.states.size,
    prizes,
    unreachable,
    promises: script.promises.map(promise => check_promise(states, promise)),
    listings: script.listings.map(listing => check_listing(listing, prizes[listing.prize])),
  }
}

// The script fits the allowance, but the one that its bias is measured against doesn't.
pub data NoBaseline { refusal: Refusal }

fn with_perfect_numbers(script: Script, allowance: Allowance) -> Chain? {
  if script.generator is none { return none }
  chain.explore(Script { ..script, generator: none }, allowance) catch refusal {
    fail NoBaseline { refusal }
  }
}

fn track_of(states: Chain, prize: PrizeId) -> Track { merging.merged(track.of(states, prize)) }

fn odds_of(states: Chain, fair_states: Chain?, prize: PrizeId, horizon: Horizon) -> PrizeOdds {
  hits = track_of(states, prize)
  wait = odds.first_hit(hits)
  PrizeOdds {
    first: states.states[0].chance(outcome => outcome.path.has(prize)),
    long_run: odds.long_run(hits),
    fair_long_run: if fair_states is some(fair) {
      odds.long_run(track_of(fair, prize))
    } else {
      none
    },
    wait,
    percentiles: percentiles.find(hits, wait.ever, horizon),
    worst_wait: drought.worst_wait(states, prize),
  }
}

fn check_promise(states: Chain, promise: Promise) -> PromiseCheck {
  claim result.promise == promise
  claim (result.counterexample is none)
    == not can_go_without(states.script, promise.prize, promise.within)

  PromiseCheck { promise, counterexample: drought.dry_run(states, promise.prize, promise.within) }
}

fn check_listing(listing: Listing, prize: PrizeOdds) -> ListingCheck {
  real = match listing.basis {
    :first_attempt => prize.first
    :long_run => prize.long_run
  }

  ListingCheck { listing, real, agreement: listing.figure.compare(real) }
}

// How many things the designers should look at.
pub fn Audit.problems(self) -> Int {
  @unreachable.size
    + @promises.count(check => check.counterexample is not none)
    + @listings.count(check => not check.agreement.is_true)
}
