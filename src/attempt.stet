// The rules of one attempt: how it can go, and what the game remembers afterward.
import ./dice { Generator }
import ./lottery { Lottery, Ticket }
import ./script { PrizeId, Script, Table }

// All that the game keeps about a player between attempts.
pub data Memory {
  misses: List<Int>,  // for each guarantee's counter
}

// The tables that an attempt rolled, in order, and then the reward that it gave.
pub type Path = List<PrizeId>

pub data TooManyPaths {}

pub const max_nesting = 1000

pub fn new_player(script: Script) -> Memory { Memory { misses: List.filled(script.counters, 0) } }

// Every way that an attempt can go. Tables that share a table multiply the ways, so each one is
// taken out of `room` as it's found.
pub fn paths(script: Script, memory: Memory, edit room: Int) -> Lottery<Path> {
  follow(script, memory, [script.start], edit room)
}

// A path never has a table twice, so the memory needn't change until the attempt is over.
fn follow(script: Script, memory: Memory, path: [PrizeId], edit room: Int) -> Lottery<Path> {
  max_depth max_nesting + 1

  if script.prizes[path[path.size - 1]].table is some(table) {
    return picks(table, memory, script.generator)
      .and_then(pick => follow(script, memory, path + [pick], edit room))
  }

  if room <= 0 { fail TooManyPaths {} }
  room -= 1
  lottery.certain(copy path)
}

fn picks(table: Table, memory: Memory, generator: Generator?) -> Lottery<PrizeId> {
  due = table.guarantees.first_where(rule => memory.misses[rule.counter] >= rule.misses)
  if due is some(rule) { return lottery.certain(rule.prize) }

  dice.roll(
    table.entries.map(entry => Ticket { weight: entry.weight, value: entry.prize }),
    generator,
  )
}

// Only the tables that were rolled remember anything new.
pub fn remember(script: Script, memory: Memory, path: [PrizeId]) -> Memory {
  var next = memory
  for at, id in path {
    table = script.prizes[id].table else break
    led_to = path[at + 1..]
    for rule in table.guarantees {
      // Counting past the point where a guarantee is due would only add states that act alike.
      edit misses = next.misses[rule.counter]
      if led_to.any(prize => rule.hits.has(prize)) {
        misses = 0
      } else if misses < rule.misses {
        misses += 1
      }
    }
  }

  next
}
