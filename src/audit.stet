// Works out everything that a report says about a script.
import ./chain { Allowance, Chain, Refusal, explore, explore_unbiased, prize_weight }
import ./drought { DryRun }
import ./fraction { Fraction }
import ./merging
import ./odds { Wait }
import ./peaks { ClimbCheck }
import ./percentiles { Horizon, Percentile, are_percentiles }
import ./play { can_get, can_go_without, has_states }
import ./reach { Obstacle }
import ./routes
import ./script { Listing, PrizeId, Promise, Script }
import ./shown { Agreement }
import ./track { Track }
import ./twins

pub data Audit {
  states: Size,
  prizes: List<PrizeOdds>,  // in the order of `Script.prizes`
  climbs: List<ClimbCheck>,
  unreachable: List<Unreachable>,
  still_awarded: List<PrizeId>,  // the retired prizes that players can get
  promises: List<PromiseCheck>,
  listings: List<ListingCheck>,
  chain: ProofOnly<Chain>,  // the states that all of this is about
}

pub data PrizeOdds {
  first: Fraction,  // on a new player's first attempt
  long_run: Fraction,
  unbiased_long_run: Fraction?,  // with perfect random numbers, if the script has a limited range
  wait: Wait,
  percentiles: List<Percentile>,  // for each of `Rank.all`
  worst_wait: Int?,
}

pub data Unreachable { prize: PrizeId, obstacle: Obstacle }

// A promise is kept if it has no counterexample.
pub data PromiseCheck { promise: Promise, counterexample: DryRun? }

pub data ListingCheck { listing: Listing, real: Fraction, agreement: Agreement }

pub fn run(script: Script, allowance: Allowance, horizon: Horizon) -> Audit {
  // Tables that exceed the allowance are refused, and no others are said to.
  claim if has_states(script, allowance + 1) { fails }
  claim if fails Refusal.too_many_states { has_states(script, allowance + 1) }
  claim if succeeds {
    has_states(script, result.states) and not has_states(script, result.states + 1)
  }

  // Each promise is called kept exactly when no player can ever break it.
  claim if succeeds {
    result.promises.size == script.promises.size and every at, check in result.promises {
      check.promise == script.promises[at]
        and (check.counterexample is none)
          == not can_go_without(script, check.promise.prize, check.promise.within)
    }
  }

  // A prize is called unreachable exactly when no player can ever get it.
  claim if succeeds { are_unreachable(result.unreachable, script) }

  // Of those, just the ones that the script retires are called retired.
  claim if succeeds {
    every lost in result.unreachable {
      (lost.obstacle is :retired) == script.retired.has(lost.prize)
    }
  }

  // The other retired prizes are called still awarded, and no prize is listed twice.
  claim if succeeds {
    are_still_awarded(result.still_awarded, script)
      and result.still_awarded.all_distinct(prize => prize)
      and result.unreachable.all_distinct(lost => lost.prize)
  }

  // Each prize has its true first chance, percentiles and worst wait.
  claim if succeeds {
    result.chain.script == script
      and result.prizes.size == script.prizes.size
      and every id, prize in result.prizes { prize.is_true_of(result.chain, id, horizon) }
  }

  // Each climb has its true peak, and is called unused exactly when it improves no player's chance.
  claim if succeeds {
    peaks.has_every_climb(result.climbs, script, script.prizes.size)
      and every check in result.climbs { check.is_true_of(script) }
  }

  // Each shown figure is compared with its own prize's odds, of the kind that it names.
  claim if succeeds {
    result.listings.size == script.listings.size and every at, check in result.listings {
      check.listing == script.listings[at]
        and result.prizes.get(check.listing.prize) is some(prize)
        and check.real
          == (if check.listing.basis is :long_run { prize.long_run } else { prize.first })
        and check.agreement.describes(check.listing.figure, check.real)
    }
  }

  chain = explore(script, allowance)
  unbiased = explore_unbiased(script, allowance)
  prizes = odds_of_each(chain, unbiased, script.prizes.size, horizon)
  obstacles =
    List.filled_by(script.prizes.size, prize => reach.obstacle(script, chain, unbiased, prize))
  Audit {
    states: chain.states.size,
    prizes,
    climbs: peaks.find(script, chain),
    unreachable: list_unreachable(obstacles),
    still_awarded: list_still_awarded(obstacles, script.retired),
    promises: script.promises.map(promise => check_promise(chain, promise)),
    listings: script.listings.map(listing => check_listing(listing, prizes[listing.prize])),
    chain: proof_only(chain),
  }
}

// Whether these are just the prizes that nobody can get.
spec fn are_unreachable(listed: [Unreachable], script: Script) -> Bool {
  every prize: PrizeId {
    listed.any(lost => lost.prize == prize)
      == (0 <= prize < script.prizes.size and not can_get(script, prize))
  }
}

// Whether these are just the retired prizes that somebody can get.
spec fn are_still_awarded(listed: [PrizeId], script: Script) -> Bool {
  every prize: PrizeId {
    listed.has(prize)
      == (0 <= prize < script.prizes.size and script.retired.has(prize) and can_get(script, prize))
  }
}

// The long-run odds, the mean and a percentile of "never" aren't covered, since their equations are
// only tested.
spec fn PrizeOdds.is_true_of(self, chain: Chain, prize: PrizeId, horizon: Int) -> Bool {
  new_player = chain.states[0]
  @first.is_ratio(prize_weight(new_player.tickets, prize), new_player.total.value())
    and (any hits: Track {
      hits.is_view_of(chain, prize) and are_percentiles(@percentiles, hits)
    })
    and (every wait in @percentiles { wait.keeps_to(horizon) })
    and every limit: Int {
      (@worst_wait is some(worst) and worst <= limit)
        == not can_go_without(chain.script, prize, limit)
    }
}

proof fn PrizeOdds.is_true_of_twin(self, chain: Chain, a: PrizeId, b: PrizeId, horizon: Int) {
  require @is_true_of(chain, a, horizon), twins.are_twins(chain.states, a, b)
  claim @is_true_of(chain, b, horizon)

  twins.have_same_first_chance(chain, a, b)
  twins.have_same_tracks(chain, a, b)
  twins.have_same_misses(chain, a, b)
}

fn track_of(chain: Chain, prize: PrizeId) -> Track { merging.merged(track.of(chain, prize)) }

// Only the first of a family of twins is solved, and the rest share its figures.
fn odds_of_each(chain: Chain, unbiased: Chain?, count: Size, horizon: Horizon) -> List<PrizeOdds> {
  claim if succeeds {
    result.size == count and every id, each in result { each.is_true_of(chain, id, horizon) }
  }

  families = twins.families(chain, unbiased, count)
  var prizes = List<PrizeOdds>()
  for prize in 0..count {
    invariant prizes.size == prize
      and every id, each in prizes { each.is_true_of(chain, id, horizon) }

    if families[..prize].find(families[prize]) is some(twin) {
      proof prizes[twin].is_true_of_twin(chain, twin, prize, horizon)
      prizes.push(prizes[twin])
    } else {
      prizes.push(odds_of(chain, unbiased, prize, horizon))
    }
  }

  prizes
}

fn odds_of(chain: Chain, unbiased: Chain?, prize: PrizeId, horizon: Horizon) -> PrizeOdds {
  claim if succeeds { result.is_true_of(chain, prize, horizon) }

  hits = track_of(chain, prize)
  wait = odds.first_hit(hits)
  PrizeOdds {
    first: chain.states[0].chance(outcome => outcome.path.has(prize)),
    long_run: routes.long_run(chain, prize, hits),
    unbiased_long_run: unbiased.map(each => routes.long_run(each, prize, track_of(each, prize))),
    wait,
    percentiles: percentiles.find(hits, wait.ever, horizon),
    worst_wait: drought.worst_wait(chain, prize),
  }
}

// `obstacles` has each prize's, which is none if players can get it.
fn list_unreachable(obstacles: [Obstacle?]) -> List<Unreachable> {
  claim every prize: PrizeId {
    result.any(lost => lost.prize == prize)
      == (0 <= prize < obstacles.size and obstacles[prize] is not none)
  }

  claim every lost in result {
    0 <= lost.prize < obstacles.size and obstacles[lost.prize] == lost.obstacle
  }

  claim result.all_distinct(lost => lost.prize)

  var listed = List<Unreachable>()
  for prize, found in obstacles {
    if found is some(obstacle) { listed.push(Unreachable { prize, obstacle }) }
  }

  listed
}

fn list_still_awarded(obstacles: [Obstacle?], retired: [PrizeId]) -> List<PrizeId> {
  claim every prize: PrizeId {
    result.has(prize)
      == (0 <= prize < obstacles.size and obstacles[prize] is none and retired.has(prize))
  }

  claim result.all_distinct(prize => prize)

  var listed = List<PrizeId>()
  for prize, obstacle in obstacles {
    if obstacle is none and retired.has(prize) { listed.push(prize) }
  }

  listed
}

fn check_promise(chain: Chain, promise: Promise) -> PromiseCheck {
  claim result.promise == promise
  claim (result.counterexample is none)
    == not can_go_without(chain.script, promise.prize, promise.within)

  PromiseCheck { promise, counterexample: drought.dry_run(chain, promise.prize, promise.within) }
}

fn check_listing(listing: Listing, prize: PrizeOdds) -> ListingCheck {
  real = match listing.basis {
    :first_attempt => prize.first
    :long_run => prize.long_run
  }

  ListingCheck { listing, real, agreement: listing.figure.compare(real) }
}

pub spec fn Audit.is_clean(self) -> Bool {
  (every lost in @unreachable { lost.obstacle is :retired })
    and @still_awarded.is_empty()
    and (every check in @climbs { check.effect is :peaks(_) })
    and (every check in @promises { check.counterexample is none })
    and every check in @listings { check.agreement is :exact | :rounded }
}

// How many things the designers should look at.
pub fn Audit.problems(self) -> Int {
  @unreachable.count(lost => lost.obstacle is not :retired)
    + @still_awarded.size
    + @climbs.count(check => check.effect is not :peaks(_))
    + @promises.count(check => check.counterexample is not none)
    + @listings.count(check => not check.agreement.is_true)
}
