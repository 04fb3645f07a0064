// Writes an audit for people.
import unicode
import ./audit { Audit, ListingCheck, PromiseCheck }
import ./drought { DryRun }
import ./figures { change, decimal, percent }
import ./fraction { Fraction }
import ./odds { Wait }
import ./peaks { ClimbCheck }
import ./percentiles { Percentile, Rank }
import ./script { PrizeId, Script }

// An example is cut short after this many streaks of one reward.
const max_streaks = 12

pub fn text(script: Script, audit: Audit) -> Text {
  sections: List<Text> = [
    "Solved {audit.states.with_noun("state", "states")}. A figure with ~ is rounded, and the rest are exact.\n",
    chances(script, audit),
    waits(script, audit),
    section("CLIMBS", audit.climbs.map(check => climb(script, check))),
    unreachable(script, audit),
    section("RETIRED", audit.still_awarded.map(id => "{script.prizes[id].name}: STILL AWARDED")),
    promises(script, audit),
    section("SHOWN TO PLAYERS", audit.listings.map(check => comparison(script, check))),
    "{audit.problems().with_noun("problem", "problems")} found.\n",
  ]

  sections.filter(part => not part.is_empty()).join("\n")
}

// A table of figures with a row for each prize.
fn by_prize(script: Script, headings: [Text], cells: fn(PrizeId) -> List<Text>) -> Text {
  var rows: List<List<Text>> = [copy headings]
  for id, prize in script.prizes {
    if id == script.start { continue }
    name = if prize.table is none { prize.name } else { "{prize.name} (table)" }
    rows.push([name] + cells(id))
  }

  unicode.format_table(rows, List.filled_by(headings.size, at => if at == 0 {
    unicode.Align.left
  } else {
    :right
  }))
}

fn chances(script: Script, audit: Audit) -> Text {
  var headings: List<Text> = ["ODDS", "first attempt", "long run"]
  if script.generator is not none { headings.extend(["without bias", "bias"]) }
  by_prize(script, headings, id => {
    prize = audit.prizes[id]
    var cells: List<Text> = [percent(prize.first), percent(prize.long_run)]
    if prize.unbiased_long_run is some(unbiased) {
      cells.extend([percent(unbiased), change(unbiased, prize.long_run)])
    }

    cells
  })
}

fn waits(script: Script, audit: Audit) -> Text {
  var headings: List<Text> = ["ATTEMPTS NEEDED", "mean"]
  for rank in Rank.all { headings.push("{rank.percent}% by") }
  headings.push("worst")
  by_prize(script, headings, id => {
    prize = audit.prizes[id]
    [mean(prize.wait)] + prize.percentiles.map(percentile) + [worst(prize.worst_wait)]
  })
}

fn mean(wait: Wait) -> Text {
  if wait.mean is some(attempts) { return decimal(attempts) }
  if wait.ever.is_zero() {
    "never"
  } else {
    "{percent(wait.ever.distance(Fraction.of(1)))} never get it"
  }
}

fn percentile(wait: Percentile) -> Text {
  match wait {
    :attempts(count) => "{count}"
    :more_than(horizon) => ">{horizon}"
    :not_ever => "never"
  }
}

fn worst(wait: Int?) -> Text {
  if wait is some(attempts) { "{attempts}" } else { "no limit" }
}

fn section(heading: Str, items: [Text]) -> Text {
  if items.is_empty() { "" } else { "{heading}\n{items.join("\n")}\n" }
}

fn climb(script: Script, check: ClimbCheck) -> Text {
  entry = "{script.prizes[check.climb.entry.prize].name} in {script.prizes[check.table].name}"
  match check.effect {
    :peaks(peak) => {
      noun = if peak.misses == 1 { "miss" } else { "misses" }
      "{entry}: peaks at {percent(peak.chance)} after {peak.misses} {noun}"
    }
    :never_drawn => "{entry}: UNUSED, since no player can draw it while it's raised"
    :no_gain => "{entry}: UNUSED, since raising it never improves its chance"
  }
}

fn unreachable(script: Script, audit: Audit) -> Text {
  lines = audit.unreachable.map(lost => "{script.prizes[lost.prize].name}: {lost.obstacle.reason}")
  section("UNREACHABLE", lines)
}

fn promises(script: Script, audit: Audit) -> Text {
  section("PROMISES", audit.promises.map(check => verdict(script, audit, check)))
}

fn verdict(script: Script, audit: Audit, check: PromiseCheck) -> Text {
  claim result.ends_with(": guaranteed") == (check.counterexample is none)

  promise = "{script.prizes[check.promise.prize].name} within {check.promise.within}"
  run = check.counterexample else return "{promise}: guaranteed"
  truth = if audit.prizes[check.promise.prize].worst_wait is some(attempts) {
    "it can take {attempts} attempts"
  } else {
    "it can be missed forever"
  }

  "{promise}: BROKEN, since {truth}\n  {example(script, run)}"
}

fn example(script: Script, run: DryRun) -> Text {
  who = if run.before.is_empty() {
    "A new player"
  } else {
    "After {streaks(script, run.before)}, a player"
  }

  var parts = List<Text>()
  if not run.misses.is_empty() { parts.push(streaks(script, run.misses)) }
  if not run.repeating.is_empty() {
    parts.push("({streaks(script, run.repeating)}) over and over")
  }

  "{who} can get {parts.join(", then ")}."
}

// Lists rewards as in "coins x9, sword".
fn streaks(script: Script, rewards: [PrizeId]) -> Text {
  var parts = List<Text>(), listed = 0
  for streak in rewards.chunks_by(reward => reward) {
    if parts.size == max_streaks { return "{parts.join(", ")} and {rewards.size - listed} more" }
    name = script.prizes[streak[0]].name
    parts.push(if streak.size == 1 { name } else { "{name} x{streak.size}" })
    listed += streak.size
  }

  parts.join(", ")
}

fn comparison(script: Script, check: ListingCheck) -> Text {
  listing = check.listing
  when = if listing.basis is :first_attempt { " at first" } else { "" }
  real = "it's really {percent(check.real)} ({change(listing.figure.chance, check.real)})"
  finding = match check.agreement {
    :exact => "exact"
    :rounded => "right when rounded, and {real}"
    :overstated => "OVERSTATED, since {real}"
    :understated => "UNDERSTATED, since {real}"
  }

  "{script.prizes[listing.prize].name} {listing.figure.text}{when}: {finding}"
}
