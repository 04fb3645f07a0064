// The rules of one attempt: how it can go, and what the game remembers afterward.
import big { Nat }
import ./climbing
import ./dice { Generator }
import ./lottery { Chance, Lottery, Ticket, weight_for, weight_of }
import ./script { Climb, Counter, Entry, Guarantee, PrizeId, Script, Span, Table }

// All that the game keeps about a player between attempts.
pub data Memory {
  counts: List<Int>,             // of misses in a row, for each counter
  avoided: List<List<PrizeId>>,  // for each table that avoids repeats
}

pub fn Memory.count(self, counter: Counter) -> Int { @counts[counter.id] }

// Whether the counter's guarantee is due, or its climb's entry is raised.
pub fn Memory.has_reached(self, counter: Counter) -> Bool { @count(counter) >= counter.threshold }

// The tables that an attempt rolled, in order, and then the reward that it gave.
pub type Path = List<PrizeId>

pub data TooManyPaths {}

pub const max_nesting = 1000

pub fn new_player(script: Script) -> Memory {
  claim result.counts.size == script.counters and result.avoided.size == script.histories
  claim result.counts.all(count => count == 0) and result.avoided.all(history => history.is_empty())

  Memory { counts: List.filled(script.counters, 0), avoided: List.filled(script.histories, []) }
}

// The chance that an attempt which has come to `path[at]` goes on just as the path does.
spec fn path_chance(script: Script, memory: Memory, path: [PrizeId], at: Int) -> Chance {
  decreases path.size - at

  id = path.get(at) else return Chance { top: 0 }
  prize = script.prizes.get(id) else return Chance { top: 0 }
  table = prize.table else return Chance { top: if at == path.size - 1 { 1 } else { 0 } }
  pick = path.get(at + 1) else return Chance { top: 0 }
  pick_chance(table, memory, script.generator, pick)
    .times(path_chance(script, memory, path, at + 1))
}

// The first guarantee that's due decides. If none is, the table's slots are rolled.
//
// A spec can't make a Nat, so the weights come from `slots` and `climbing.weight`. Their own claims
// fix each weight exactly, and have to keep doing so.
pub spec fn pick_chance(
  table: Table,
  memory: Memory,
  generator: Generator?,
  pick: PrizeId,
) -> Chance {
  due = table.guarantees.find_where(rule => {
    memory.counts.get(rule.counter.id) is some(count) and count >= rule.counter.threshold
  })

  if due is some(at) {
    return Chance { top: if table.guarantees[at].prize == pick { 1 } else { 0 } }
  }

  dice.chance_of(slots(table, memory), generator, pick)
}

spec fn on_offer(table: Table, memory: Memory) -> [Ticket<PrizeId>] {
  avoided: [PrizeId] = if table.avoidance is some(rule) {
    memory.avoided.get(rule.history) else []
  } else {
    []
  }

  table.entries
    .filter(entry => not avoided.has(entry.prize))
    .map(entry => Ticket { weight: weight_now(table, memory, entry), value: entry.prize })
}

spec fn weight_now(table: Table, memory: Memory, entry: Entry) -> Nat {
  climb = table.climbs.first_where(each => each.entry == entry) else return entry.weight
  climbing.weight(climb, memory.counts.get(climb.counter.id) else 0)
}

// The chance that an attempt goes this way.
pub spec fn chance_of(script: Script, memory: Memory, path: [PrizeId]) -> Chance {
  if path.first() == script.start {
    path_chance(script, memory, path, 0)
  } else {
    Chance { top: 0 }
  }
}

// Every way that an attempt can go. Tables that share a table multiply the ways, so each one's
// rolls are taken out of `room` as it's found.
pub fn paths(script: Script, memory: Memory, edit room: Int) -> Lottery<Path> {
  claim if succeeds {
    every path: Path { result.gives(path, chance_of(script, memory, path)) }
  }

  follow(script, memory, [script.start], edit room)
}

// Whether these are the ways that an attempt can end, and their chances, once it has got this far.
spec fn are_endings(ways: Lottery<Path>, script: Script, memory: Memory, path: [PrizeId]) -> Bool {
  every whole: Path { has_ending(ways, script, memory, path, whole) }
}

spec fn has_ending(
  ways: Lottery<Path>,
  script: Script,
  memory: Memory,
  path: [PrizeId],
  whole: Path,
) -> Bool {
  if path.is_prefix_of(whole) {
    ways.gives(whole, path_chance(script, memory, whole, path.size - 1))
  } else {
    weight_for(ways.tickets, whole) == 0
  }
}

// A path never has a table twice, so the memory needn't change until the attempt is over.
fn follow(script: Script, memory: Memory, path: [PrizeId], edit room: Int) -> Lottery<Path> {
  max_depth max_nesting + 1
  claim if succeeds { are_endings(result, script, memory, path) }

  if script.prizes[path[path.size - 1]].table is some(table) {
    picked = picks(table, memory, script.generator)
    var parts = List<Lottery<Path>>()
    for at, pick in picked.tickets {
      invariant parts.size == at
      invariant every i, part in parts {
        are_endings(part, script, memory, path + [picked.tickets[i].value])
      }

      parts.push(follow(script, memory, path + [pick.value], edit room))
    }

    ways = picked.and_then(parts)
    prove every whole: Path { has_ending(ways, script, memory, path, whole) } by {
      prove every i, part in parts {
        has_ending(part, script, memory, path + [picked.tickets[i].value], whole)
      }

      next = whole.get(path.size) else 0
      later = if path.is_prefix_of(whole) {
        path_chance(script, memory, whole, path.size)
      } else {
        Chance { top: 0 }
      }

      picked.chances_multiply(
        parts,
        ways,
        next,
        pick_chance(table, memory, script.generator, next),
        whole,
        later,
      )
    }

    return ways
  }

  rolls = path.size - 1
  if room < rolls { fail TooManyPaths {} }
  room -= rolls
  lottery.certain(copy path)
}

// What a roll of this table may pick.
pub fn picks(table: Table, memory: Memory, generator: Generator?) -> Lottery<PrizeId> {
  claim every pick: PrizeId {
    result.gives(pick, pick_chance(table, memory, generator, pick))
  }

  if due_guarantee(table, memory) is some(rule) { return lottery.certain(rule.prize) }
  dice.roll(slots(table, memory), generator)
}

pub spec fn has_due_guarantee(table: Table, memory: Memory) -> Bool {
  any rule in table.guarantees {
    memory.counts.get(rule.counter.id) is some(count) and count >= rule.counter.threshold
  }
}

pub fn due_guarantee(table: Table, memory: Memory) -> read Guarantee? {
  table.guarantees.first_where(rule => memory.has_reached(rule.counter))
}

// How many of a roll's slots each entry has, if no guarantee is due.
pub fn slots(table: Table, memory: Memory) -> List<Ticket<PrizeId>> {
  claim if table.ceiling is some(ceiling) {
    dice.are_first_slots(result, on_offer(table, memory), ceiling.value())
  } else {
    result == on_offer(table, memory)
  }

  // No roll has more slots than its table's ceiling.
  claim if table.ceiling is some(ceiling) { weight_of(result) <= ceiling.value() }

  offered = offer(table, memory)
  if table.ceiling is some(ceiling) { dice.cut_off(offered, ceiling) } else { offered }
}

// The entries that aren't avoided, with the weights that they've climbed to.
pub fn offer(table: Table, memory: Memory) -> List<Ticket<PrizeId>> {
  claim result == on_offer(table, memory)

  avoided: [PrizeId] = if table.avoidance is some(rule) { memory.avoided[rule.history] } else { [] }
  table.entries
    .filter(entry => not avoided.has(entry.prize))
    .map(entry => Ticket { weight: current_weight(table, memory, entry), value: entry.prize })
}

fn current_weight(table: Table, memory: Memory, entry: Entry) -> Nat {
  claim result == weight_now(table, memory, entry)

  climb = table.climbs.first_where(each => each.entry == entry) else return entry.weight
  climbing.weight(climb, memory.count(climb.counter))
}

// The table that a path rolled at this position.
spec fn table_at(script: Script, path: [PrizeId], at: Int) -> Table? {
  script.prizes.get(try path.get(at))?.table
}

// What the counter with this id holds after the path's first `rolls` rolls.
spec fn count_after(script: Script, path: [PrizeId], rolls: Int, id: Int, was: Int) -> Int {
  if not 0 < rolls <= path.size { return was }
  count = count_after(script, path, rolls - 1, id, was)
  table = table_at(script, path, rolls - 1) else return count
  led_to = path[rolls..]
  after_climbs(table.climbs, led_to, id, after_guarantees(table.guarantees, led_to, id, count))
}

// A hit, however far down, starts a guarantee's count again. A miss adds one, until it's due.
spec fn after_guarantees(rules: [Guarantee], led_to: [PrizeId], id: Int, was: Int) -> Int {
  rule = rules.last() else return was
  count = after_guarantees(rules[..rules.size - 1], led_to, id, was)
  if rule.counter.id != id { return count }
  if is_hit(rule.counter, led_to) { 0 } else { max(count, min(count + 1, rule.counter.threshold)) }
}

// A climb counts in the same way, whatever decided the roll.
spec fn after_climbs(climbs: [Climb], led_to: [PrizeId], id: Int, was: Int) -> Int {
  climb = climbs.last() else return was
  count = after_climbs(climbs[..climbs.size - 1], led_to, id, was)
  if climb.counter.id != id { return count }
  if is_hit(climb.counter, led_to) { 0 } else { climbing.next_count(climb, count) }
}

spec fn is_hit(counter: Counter, led_to: [PrizeId]) -> Bool {
  counter.hits.any(hit => led_to.has(hit))
}

// What a history holds after the path's first `rolls` rolls.
spec fn avoided_after(
  script: Script,
  path: [PrizeId],
  rolls: Int,
  history: Int,
  was: [PrizeId],
) -> [PrizeId] {
  if not 0 < rolls <= path.size { return was }
  avoided = avoided_after(script, path, rolls - 1, history, was)
  table = table_at(script, path, rolls - 1) else return avoided
  rule = table.avoidance else return avoided
  pick = path.get(rolls) else return avoided
  if rule.history == history { with_pick(avoided, rule.span, table, pick) } else { avoided }
}

spec fn with_pick(avoided: [PrizeId], span: Span, table: Table, pick: PrizeId) -> [PrizeId] {
  match span {
    :last(count) => (avoided + [pick])[if avoided.size < count { 0 } else { 1 }..]
    :all => {
      at = avoided.count(id => id < pick)
      seen = if avoided.has(pick) { avoided } else { avoided[..at] + [pick] + avoided[at..] }
      has_more = table.entries.any(entry => entry.weight.value() > 0 and not seen.has(entry.prize))
      if has_more { seen } else { [] }
    }
  }
}

// Only the tables that were rolled remember anything new.
pub fn remember(script: Script, memory: Memory, path: [PrizeId]) -> Memory {
  claim result.comes_from(memory, script, path, path.size)

  var next = memory
  for at, id in path {
    table = script.prizes[id].table else continue
    led_to = path[at + 1..]
    count_roll(edit next.counts, table, led_to)
    if table.avoidance is some(rule) {
      note_pick(edit next.avoided[rule.history], rule.span, table, led_to[0])
    }
  }

  next
}

spec fn Memory.comes_from(
  self,
  earlier: Memory,
  script: Script,
  path: [PrizeId],
  rolls: Int,
) -> Bool {
  @counts.size == earlier.counts.size
    and @avoided.size == earlier.avoided.size
    and (every at, was in earlier.counts {
      @counts[at] == count_after(script, path, rolls, at, was)
    })
    and every at, was in earlier.avoided {
      @avoided[at] == avoided_after(script, path, rolls, at, was)
    }
}

// Guarantees and climbs only differ in where the count stops: once the guarantee is due, or the
// entry is at its limit. Counting on from there would only add states that act alike.
fn count_roll(edit counts: List<Int>, table: Table, led_to: [PrizeId]) {
  claim counts.size == old counts.size and every id, was in old counts {
    counts[id]
      == after_climbs(table.climbs, led_to, id, after_guarantees(table.guarantees, led_to, id, was))
  }

  for rule in table.guarantees {
    advance(edit counts, rule.counter, led_to, count => count >= rule.counter.threshold)
  }

  for climb in table.climbs {
    advance(edit counts, climb.counter, led_to, count => climbing.is_at_limit(climb, count))
  }
}

// A hit starts the count again, and a miss adds one unless the count has stopped.
fn advance(edit counts: [Int], counter: Counter, led_to: [PrizeId], stops_at: fn(Int) -> Bool) {
  edit count = counts[counter.id]
  if led_to.any(prize => counter.hits.has(prize)) {
    count = 0
  } else if not stops_at(count) {
    count += 1
  }
}

fn note_pick(edit avoided: List<PrizeId>, span: Span, table: Table, pick: PrizeId) {
  claim avoided == with_pick(old avoided, span, table, pick)

  match span {
    :last(count) => {
      avoided.push(pick)
      if avoided.size > count { _ = avoided.remove(0) }
    }
    :all => {
      // The order of the picks makes no difference, so keeping them sorted makes fewer states.
      if not avoided.has(pick) { avoided.insert(avoided.count(id => id < pick), pick) }
      if table.entries.all(entry => entry.weight.is_zero() or avoided.has(entry.prize)) {
        avoided.clear()
      }
    }
  }
}
