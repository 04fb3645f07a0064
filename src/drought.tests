import ./helpers { game }
import ./model { Attempt, Name, Sample }

fn worst(text: Str, name: Str) -> Int? {
  played = game(text)
  worst_wait(played.chain, played.id(name))
}

test "a guarantee limits the wait, and nothing else does" {
  pity = "table t; 999 give coins; 1 give sword; after 89 misses give sword"
  expect worst(pity, "sword") == 90
  expect worst(pity, "coins") is none
  expect worst(pity, "t") == 1
}

test "a guarantee that another can delay is worth less than it says" {
  both = "table t; 1 give coins; 1 give bow; after 20 misses give axe; after 9 misses give bow"
  expect worst(both, "bow") == 11
}

test "a guarantee in a table that may never be rolled is worth nothing" {
  nested = "table t; 1 give coins; 1 roll u; table u; 1 give axe; after 1 miss give bow"
  expect worst(nested, "bow") is none
}

test "the wait can be worse for a player who isn't new" {
  expect worst("table t; avoid all; 1 give a; 1 give b; 1 give c", "a") == 5
}

test "a miss that the random range rules out isn't possible" {
  expect worst("random 0..9 modulo; table t; 10 give sword; 90 give coins", "sword") == 1
}

test "the worst wait is when the last unlucky player runs out of misses" (sample: Sample) {
  played = game(sample.text())
  states = played.chain.states
  for prize in 0..played.script.prizes.size {
    var can_still_miss = List.filled(states.size, true), attempts = 0
    while can_still_miss.has(true) {
      fewer = states.map(state => state.tickets.any(ticket => {
        not ticket.value.path.has(prize) and can_still_miss[ticket.value.next]
      }))

      if fewer == can_still_miss { break }
      can_still_miss = fewer
      attempts += 1
    }

    expect worst_wait(played.chain, prize) == if can_still_miss.has(true) { none } else { attempts }
  }
}

type Count = Int where 1 <= it <= 6

test "a dry run is one that the model allows" (sample: Sample, name: Name, count: Count) {
  played = game(sample.text())
  run = dry_run(played.chain, played.id(name.name), count) else return
  var rewards = run.before + run.misses
  for _ in 0..count { rewards += run.repeating }
  expect rewards.size >= run.before.size + count

  // A reward may come from either table, so this follows every player who got these rewards.
  var players: List<List<Attempt>> = [[]]
  for at, reward in rewards[..run.before.size + count] {
    players = players.flat_map(past => {
      sample.odds(past)
        .keys()
        .filter(attempt => attempt[attempt.size - 1].name == played.script.prizes[reward].name)
        .filter(attempt => at < run.before.size or not attempt.has(name))
        .map(attempt => past + [attempt])
    })
  }

  expect not players.is_empty()
}
