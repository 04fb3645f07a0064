// Reads a file of reward tables, which has one statement on each line. README.md gives the format.
import big { Nat }
import graph
import ./dice { Generator, Reduction }
import ./digits
import ./script {
  Avoidance, Basis, Climb, Counter, Entry, Guarantee, Listing, Prize, PrizeId, Promise, Script,
  Span, Table,
}
import ./shown
import ./statements { Mistake }

// A name that a line uses. A table may be defined further down, so these are checked at the end.
data Mention { line: Int, prize: PrizeId, needs: Need }
type Need = a_table | a_reward | in_a_table

// A climb's entry and its table's ceiling may be further down, so it's also finished at the end.
data ClimbLine { line: Int, table: PrizeId, counter: Counter, prize: PrizeId, step: Nat, max: Nat? }

type Reader {
  line: Int = 0,
  prizes: List<Prize> = [],
  ids: Map<Text, PrizeId> = Map(),
  table_lines: Map<PrizeId, Int> = Map(),
  current_table: PrizeId? = none,
  mentions: List<Mention> = [],
  climbs: List<ClimbLine> = [],
  generator: Generator? = none,
  counters: Size = 0,
  histories: Size = 0,
  promises: List<Promise> = [],
  listings: List<Listing> = [],
  retired_lines: Map<Text, Int> = Map(),
}

pub fn parse(text: Str) -> Script {
  // The text is checked just as it was given, so nothing misleading can be trimmed off first.
  claim if succeeds { statements.split(text) returned _ }

  var reader = Reader {}
  for index, statement in statements.split(text) {
    reader.line = index + 1
    reader.read_statement(statement.words().list()) catch digits.TooMany(_) {
      fail reader.mistake("a number has at most {digits.max_count.with_commas()} digits")
    }
  }

  reader.finish()
}

fn Reader.mistake(self, message: Str) -> Mistake { Mistake { line: @line, message } }

fn Reader.read_statement(edit self, words: [Str]) {
  first = words.first() else return
  match first {
    "random" => @read_generator(words)
    "table" => @read_table(words)
    "after" => if find_raise(words) is some(at) {
      @read_climb(words[..at], words[at..])
    } else {
      @read_guarantee(words)
    }
    "avoid" => @read_avoidance(words)
    "ceiling" => @read_ceiling(words)
    "promise" => @read_promise(words)
    "shown" => @read_listing(words)
    "retired" => @read_retired(words)
    else => @read_entry(words)
  }
}

fn Reader.read_generator(edit self, words: [Str]) {
  malformed = @mistake("expected `random 0..LARGEST modulo` or `random 0..LARGEST scaled`")
  [_, numbers, method] = words else fail malformed
  last = numbers.strip_prefix("0..") else fail malformed
  largest = digits.parse(last) else fail malformed
  reduction = Reduction.from_name(method) else fail malformed
  if @generator is not none { fail @mistake("there's already a `random` line") }
  @generator = Generator { range: largest.add(Nat.from_u64(1)), reduction }
}

fn Reader.read_table(edit self, words: [Str]) {
  [_, name] = words else fail @mistake("expected `table NAME`")
  id = @prize_named(name)
  if @table_lines.get(id) is some(line) {
    fail @mistake("the table {name} is already on line {line}")
  }

  @table_lines[id] = @line
  @prizes[id].table = Table {}
  @current_table = id
}

fn Reader.read_entry(edit self, words: [Str]) {
  [number, verb, name] =
    words else fail @mistake("expected `WEIGHT give REWARD` or `WEIGHT roll TABLE`")
  weight = digits.parse(number) else fail @mistake("a weight is a whole number, such as 25")
  prize = @read_pick(verb, name)
  @open_table().entries.push(Entry { weight, prize })
}

// In an `after` line, names and keywords take turns, so a prize may be named `raise` too.
fn find_raise(words: [Str]) -> Int? {
  for at in 3..words.size by 2 {
    if words[at] == "raise" { return at }
  }

  none
}

// Reads `after N misses`, and the names that may follow it as `of A or B`, as the next counter.
fn Reader.read_counter(edit self, words: [Str], malformed: Mistake) -> Counter {
  if words[2] is not "miss" | "misses" { fail malformed }
  threshold = @read_count(words[1])
  var hits = List<PrizeId>()
  for at in 3..words.size by 2 {
    if words.size % 2 == 0 or words[at] != if at == 3 { "of" } else { "or" } { fail malformed }
    hits.push(@mention(words[at + 1], :in_a_table))
  }

  counter = Counter { id: @counters, threshold, hits }
  @counters += 1
  counter
}

// A line that names no hits counts its own prize.
fn with_default_hit(take counter: Counter, prize: PrizeId) -> Counter {
  if counter.hits.is_empty() { Counter { ..counter, hits: [prize] } } else { counter }
}

fn Reader.read_guarantee(edit self, words: [Str]) {
  malformed = @mistake("expected `after N misses [of NAME or NAME] give REWARD`, or `roll TABLE`")
  if words.size < 5 { fail malformed }
  counter = @read_counter(words[..words.size - 2], malformed)
  prize = @read_pick(words[words.size - 2], words[words.size - 1])
  @open_table().guarantees.push(Guarantee { counter: with_default_hit(counter, prize), prize })
}

fn Reader.read_climb(edit self, condition: [Str], action: [Str]) {
  malformed = @mistake("expected `after N misses [of NAME or NAME] raise NAME by STEP [up to MAX]`")
  counter = @read_counter(condition, malformed)
  max: Nat? = match action {
    [_, _, "by", _] => none
    [_, _, "by", _, "up", "to", number] =>
      digits.parse(number) else fail @mistake("a maximum is a whole number, such as 25")
    else => fail malformed
  }

  prize = @prize_named(action[1])
  climb = ClimbLine {
    line: @line,
    table: @open_table_id(),
    counter: with_default_hit(counter, prize),
    prize,
    step: @read_above_zero(action[3], "a step"),
    max,
  }

  @climbs.push(climb)
}

fn Reader.read_avoidance(edit self, words: [Str]) {
  span: Span = match words {
    [_, "last", count] => :last(@read_count(count))
    [_, "all"] => :all
    else => fail @mistake("expected `avoid last N` or `avoid all`")
  }

  if @open_table().avoidance is not none { fail @mistake("this table already has an `avoid` line") }
  avoidance = Avoidance { span, history: @histories }
  @open_table().avoidance = avoidance
  @histories += 1
}

fn Reader.read_ceiling(edit self, words: [Str]) {
  [_, number] = words else fail @mistake("expected `ceiling TOTAL`")
  total = @read_above_zero(number, "a ceiling")
  if @open_table().ceiling is not none { fail @mistake("this table already has a `ceiling` line") }
  @open_table().ceiling = total
}

// A promise of a prize that no table gives is for the report to expose, so it isn't a mistake here.
fn Reader.read_promise(edit self, words: [Str]) {
  [_, name, "within", count] = words else fail @mistake("expected `promise NAME within N`")
  promise = Promise { prize: @prize_named(name), within: @read_count(count) }
  @promises.push(promise)
}

fn Reader.read_listing(edit self, words: [Str]) {
  basis: Basis = match words {
    [_, _, _] => :long_run
    [_, _, _, "at", "first"] => :first_attempt
    else => fail @mistake("expected `shown NAME CHANCE`, or `shown NAME CHANCE at first`")
  }

  figure = shown.parse(words[2])
    else fail @mistake("a chance is from 0% to 100%, or a fraction such as 1/200")
  listing = Listing { prize: @prize_named(words[1]), figure, basis }
  @listings.push(listing)
}

// The name is only looked up at the end, since giving it an id here would reorder the prizes.
fn Reader.read_retired(edit self, words: [Str]) {
  [_, name] = words else fail @mistake("expected `retired NAME`")
  if @retired_lines.get(name) is some(line) {
    fail @mistake("{name} is already retired on line {line}")
  }

  @retired_lines[name] = @line
}

fn Reader.read_count(self, word: Str) -> Int {
  if word.to_int() is some(count) and count >= 1 { return count }
  fail @mistake("expected a whole number from 1 to {Int.max_value()}, and found {word}")
}

fn Reader.read_above_zero(self, word: Str, what: Str) -> Nat {
  if digits.parse(word) is some(number) and not number.is_zero() { return number }
  fail @mistake("{what} is a whole number above 0, such as 25")
}

fn Reader.read_pick(edit self, verb: Str, name: Str) -> PrizeId {
  match verb {
    "give" => @mention(name, :a_reward)
    "roll" => @mention(name, :a_table)
    else => fail @mistake("expected `give` or `roll` before {name}")
  }
}

// The table that the current line belongs to.
fn Reader.open_table_id(self) -> PrizeId {
  @current_table else fail @mistake("this line has to be below a `table NAME`")
}

fn Reader.open_table(self) -> edit Table fails Mistake {
  @prizes[@open_table_id()].table else panic("the current table is defined")
}

fn Reader.mention(edit self, name: Str, needs: Need) -> PrizeId {
  prize = @prize_named(name)
  @mentions.push(Mention { line: @line, prize, needs })
  prize
}

fn Reader.prize_named(edit self, name: Str) -> PrizeId {
  if @ids.get(name) is some(id) { return id }
  if name.chars.any(c => c.is_unsafe_to_print()) {
    fail @mistake("a name can't have a control character")
  }

  id = @prizes.size
  @ids[name] = id
  @prizes.push(Prize { name })
  id
}

fn Reader.finish(edit self) -> Script {
  start = @table_lines.keys().first() else fail Mistake { line: 1, message: "there's no table" }
  picked = Set.of(@mentions.filter(each => each.needs is not :in_a_table).map(each => each.prize))
  for mention in @mentions { @check_mention(mention, picked) }
  for id, line in @table_lines { check_table(@prizes[id], line) }
  @check_for_circles()
  for climb in @climbs { add_climb(edit @prizes, climb) }
  Script {
    prizes: @prizes,
    start,
    generator: @generator,
    counters: @counters,
    histories: @histories,
    promises: @promises,
    listings: @listings,
    retired: @retired_lines.map((name, line) => @find_retired(name, line, picked)),
  }
}

fn Reader.find_retired(self, name: Str, line: Int, picked: Set<PrizeId>) -> PrizeId {
  if @ids.get(name) is some(id) and (@table_lines.has(id) or picked.has(id)) { return id }
  fail Mistake { line, message: "{name} isn't a table, and no entry or guarantee gives it" }
}

fn Reader.check_mention(self, mention: Mention, picked: Set<PrizeId>) {
  prize = @prizes[mention.prize]
  message = match mention.needs {
    :a_table if prize.table is none => "there's no table named {prize.name}"
    :a_reward if prize.table is not none => "{prize.name} is a table, so write `roll {prize.name}`"
    :in_a_table if not picked.has(mention.prize) => "no table gives or rolls {prize.name}"
    :a_table | :a_reward | :in_a_table => return
  }

  fail Mistake { line: mention.line, message }
}

// A roll must always have something to pick, or its outcomes wouldn't add up to one.
fn check_table(prize: Prize, line: Int) {
  table = prize.table else panic("it has a line in table_lines")
  choices = table.choices().size
  if choices == 0 {
    fail Mistake { line, message: "the table {prize.name} needs an entry with a weight above 0" }
  }

  if table.avoidance?.span is some(:last(count)) and count >= choices {
    fail Mistake {
      line,
      message: "the table {prize.name} would have nothing left to pick after avoiding its last {count}",
    }
  }
}

fn add_climb(edit prizes: [Prize], written: ClimbLine) {
  ClimbLine { line, counter, prize, step, max, .. } = written
  name = prizes[prize].name
  edit table = prizes[written.table].table else panic("a climb is below a table")
  [entry] = table.entries.filter(each => each.prize == prize)
    else fail Mistake { line, message: "exactly one entry of this table has to name {name}" }
  if table.climbs.any(other => other.entry.prize == prize) {
    fail Mistake { line, message: "this table already has a climb of {name}" }
  }

  limit = lower_limit(max, table.ceiling)
  if limit is some(most) and most.compare(entry.weight) <= 0 {
    what = if limit == max { "the maximum" } else { "the ceiling" }
    fail Mistake { line, message: "{what} has to be above {name}'s weight of {entry.weight}" }
  }

  table.climbs.push(Climb { counter, entry, step, limit })
}

// None is no limit.
fn lower_limit(a: Nat?, b: Nat?) -> Nat? {
  first = a else return b
  second = b else return a
  if first.compare(second) <= 0 { a } else { b }
}

fn Reader.check_for_circles(self) {
  calls = graph.Graph.of(@prizes, (edges, prize) => {
    if prize.table is some(table) { edges.add_all(table.picks()) }
  })

  _ = calls.reverse_toposort() catch cycle {
    names = cycle.nodes.map(id => @prizes[id].name)
    fail Mistake {
      line: @table_lines.get(cycle.nodes[0]) else panic("only a table calls anything"),
      message: "tables call each other in a circle: {names.join(" -> ")} -> {names[0]}",
    }
  }
}
