// The rules of one attempt: how it can go, and what the game remembers afterward.
import ./dice { Generator }
import ./lottery { Lottery, Ticket }
import ./script { Guarantee, PrizeId, Script, Span, Table }

// All that the game keeps about a player between attempts.
pub data Memory {
  misses: List<Int>,             // for each guarantee's counter
  avoided: List<List<PrizeId>>,  // for each table that avoids repeats
}

// The tables that an attempt rolled, in order, and then the reward that it gave.
pub type Path = List<PrizeId>

pub data TooManyPaths {}

pub const max_nesting = 1000

pub fn new_player(script: Script) -> Memory {
  Memory { misses: List.filled(script.counters, 0), avoided: List.filled(script.histories, []) }
}

// Every way that an attempt can go. Tables that share a table multiply the ways, so each one's
// rolls are taken out of `room` as it's found.
pub fn paths(script: Script, memory: Memory, edit room: Int) -> Lottery<Path> {
  follow(script, memory, [script.start], edit room)
}

// A path never has a table twice, so the memory needn't change until the attempt is over.
fn follow(script: Script, memory: Memory, path: [PrizeId], edit room: Int) -> Lottery<Path> {
  max_depth max_nesting + 1

  if script.prizes[path[path.size - 1]].table is some(table) {
    picked = picks(table, memory, script.generator)
    var parts = List<Lottery<Path>>()
    for pick in picked.tickets {
      parts.push(follow(script, memory, path + [pick.value], edit room))
    }

    return picked.and_then(parts)
  }

  rolls = path.size - 1
  if room < rolls { fail TooManyPaths {} }
  room -= rolls
  lottery.certain(copy path)
}

fn picks(table: Table, memory: Memory, generator: Generator?) -> Lottery<PrizeId> {
  due = table.guarantees.first_where(rule => memory.misses[rule.counter] >= rule.misses)
  if due is some(rule) { return lottery.certain(rule.prize) }

  avoided: [PrizeId] = if table.avoidance is some(rule) { memory.avoided[rule.history] } else { [] }
  offered = table.entries.filter(entry => not avoided.has(entry.prize))
  dice.roll(offered.map(entry => Ticket { weight: entry.weight, value: entry.prize }), generator)
}

// Only the tables that were rolled remember anything new.
pub fn remember(script: Script, memory: Memory, path: [PrizeId]) -> Memory {
  var next = memory
  for at, id in path {
    table = script.prizes[id].table else break
    led_to = path[at + 1..]
    for rule in table.guarantees { count_roll(edit next.misses[rule.counter], rule, led_to) }
    if table.avoidance is some(rule) {
      note_pick(edit next.avoided[rule.history], rule.span, table, led_to[0])
    }
  }

  next
}

// Counting past the point where a guarantee is due would only add states that act alike.
fn count_roll(edit misses: Int, rule: Guarantee, led_to: [PrizeId]) {
  if led_to.any(prize => rule.hits.has(prize)) {
    misses = 0
  } else if misses < rule.misses {
    misses += 1
  }
}

fn note_pick(edit avoided: List<PrizeId>, span: Span, table: Table, pick: PrizeId) {
  match span {
    :last(count) => {
      avoided.push(pick)
      if avoided.size > count { _ = avoided.remove(0) }
    }
    :all => {
      // The order of the picks makes no difference, so sorting them makes fewer states.
      avoided.push_unique(pick)
      avoided.sort()
      if table.entries.all(entry => entry.weight.is_zero() or avoided.has(entry.prize)) {
        avoided.clear()
      }
    }
  }
}
