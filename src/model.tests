// A slow and plain model of the tables, written from README.md, and generated games to try it on.
// It has no counters or states. It looks back over a player's attempts, and tries every number.
import ./fraction { Fraction }

pub table Name | is_table: Bool {
  top          | true
  inner        | true
  a            | false
  b            | false
  c            | false
}

pub type Reward = a | b | c
pub type Weight = Int where 0 <= it <= 4
pub type Misses = Int where 1 <= it <= 3
pub type Largest = Int where 0 <= it <= 8
pub type Ceiling = Int where 1 <= it <= 10
pub type Place = Int where 0 <= it <= 2
pub type Step = Int where 1 <= it <= 4
pub type Avoids = nothing | last_one | last_two | all

// A prize of none is the inner table, or c if this is the inner table.
pub data Pity { misses: Misses, prize: Reward?, other_hit: Reward? }

// A climb of one of the three entries. Its `up to` is `room` above that entry's weight.
pub data Rise { entry: Place, misses: Misses, step: Step, room: Step?, other_hit: Reward? }

pub data Design {
  weights: [Weight; 3],
  avoids: Avoids,
  pities: [Pity?; 2],
  rise: Rise?,
  ceiling: Ceiling?,
}

pub data Dice { largest: Largest, is_scaled: Bool }
pub data Sample { top: Design, inner: Design, dice: Dice? }

// The names that came up in one attempt.
pub type Attempt = List<Name>

fn name_of(reward: Reward) -> Name { Name.from_name(reward.name) else panic("a reward is a name") }

fn Sample.design(self, table: Name) -> Design {
  if table is :top { @top } else { @inner }
}

// A weight is raised where the table would otherwise have too little to pick from.
fn Sample.entries(self, table: Name) -> List<(Name, Int)> {
  design = @design(table)
  names: [Name; 3] = if table is :top { [:a, :inner, :b] } else { [:b, :c, :a] }
  needed = match design.avoids {
    :last_two => 3
    :last_one => 2
    :nothing | :all => 1
  }

  List.filled_by(3, at => (names[at], max(design.weights[at], if at < needed { 1 } else { 0 })))
}

fn Pity.pick(self, table: Name) -> Name {
  if @prize is some(reward) { name_of(reward) } else if table is :top { :inner } else { :c }
}

fn Pity.hits(self, table: Name) -> List<Name> {
  if @other_hit is some(reward) { [name_of(reward)] } else { [@pick(table)] }
}

// A climb as it's written.
data Raise { name: Name, weight: Int, misses: Int, hit: Name, step: Int, max: Int? }

// It's left out if the ceiling would get it refused, and has an `up to` if there's no ceiling.
fn Sample.climb(self, table: Name) -> Raise? {
  design = @design(table)
  rise = try design.rise
  (name, weight) = @entries(table)[rise.entry]
  if design.ceiling is some(total) and total <= weight { return none }
  room = if design.ceiling is none { rise.room else 1 } else { rise.room }
  Raise {
    name,
    weight,
    misses: rise.misses,
    hit: rise.other_hit.map(name_of) else name,
    step: rise.step,
    max: room.map(more => weight + more),
  }
}

// The entries' weights after these rolls of the table.
fn Sample.weights(self, table: Name, rolls: [Attempt]) -> List<(Name, Int)> {
  climb = @climb(table) else return @entries(table)
  var raised = climb.weight, missed = 0
  for roll in reverse rolls {
    if roll.has(climb.hit) { break }
    missed += 1
    if missed >= climb.misses { raised += climb.step }
  }

  for limit in [climb.max, @design(table).ceiling] {
    if limit is some(most) { raised = min(raised, most) }
  }

  @entries(table).map(((name, weight)) => (name, if name == climb.name { raised } else { weight }))
}

fn Name.picked(self) -> Text { "{if @is_table { "roll" } else { "give" }} {@name}" }

pub fn Sample.text(self) -> Text {
  var text = ""
  if @dice is some(dice) {
    text.add("random 0..{dice.largest} {if dice.is_scaled { "scaled" } else { "modulo" }}\n")
  }

  for table in Name.all.filter(name => name.is_table) {
    text.add("table {table.name}\n")
    if @climb(table) is some(climb) {
      of = if climb.hit == climb.name { "" } else { "of {climb.hit.name}" }
      up_to = if climb.max is some(most) { "up to {most}" } else { "" }
      text.add("after {climb.misses} misses {of} raise {climb.name.name} by {climb.step} {up_to}\n")
    }

    for (name, weight) in @entries(table) { text.add("{weight} {name.picked()}\n") }
    for pity in @design(table).pities.filter_map(pity => pity) {
      of = if pity.other_hit is some(reward) { "of {reward.name}" } else { "" }
      text.add("after {pity.misses} misses {of} {pity.pick(table).picked()}\n")
    }

    if @design(table).ceiling is some(total) { text.add("ceiling {total}\n") }
    text.add(match @design(table).avoids {
      :nothing => ""
      :last_one => "avoid last 1\n"
      :last_two => "avoid last 2\n"
      :all => "avoid all\n"
    })
  }

  text
}

// One item for each equally likely random number.
fn Sample.picks(self, table: Name, past: [Attempt]) -> List<Name> {
  rolls = past.filter_map(attempt => attempt.find(table).map(at => copy attempt[at + 1..]))
  for pity in @design(table).pities.filter_map(pity => pity) {
    missed =
      rolls.last_items(pity.misses).count(roll => not pity.hits(table).any(hit => roll.has(hit)))
    if missed == pity.misses { return [pity.pick(table)] }
  }

  avoided = @avoided(table, rolls.map(roll => roll[0]))
  var slots = List<Name>()
  for (name, weight) in @weights(table, rolls) {
    if not avoided.has(name) { slots.grow_by(weight, name) }
  }

  if @design(table).ceiling is some(total) { slots.truncate(total) }
  dice = @dice else return slots
  range = dice.largest + 1
  List.filled_by(
    range,
    n => slots[if dice.is_scaled { n * slots.size / range } else { n % slots.size }],
  )
}

fn Sample.avoided(self, table: Name, picked: [Name]) -> List<Name> {
  match @design(table).avoids {
    :nothing => []
    :last_one => copy picked.last_items(1)
    :last_two => copy picked.last_items(2)
    :all => {
      var round = List<Name>()
      for name in picked {
        round.push(name)
        if @entries(table).all(((each, weight)) => weight == 0 or round.has(each)) { round.clear() }
      }

      round
    }
  }
}

// The chance of each way that the next attempt can go.
pub fn Sample.odds(self, past: [Attempt]) -> Map<Attempt, Fraction> {
  var odds = Map<Attempt, Fraction>()
  outer = @picks(:top, past)
  inner = @picks(:inner, past)
  for first in outer {
    for second in inner {
      attempt: Attempt = if first is :inner { [:top, :inner, second] } else { [:top, first] }
      edit chance = odds.get_or_insert(attempt, Fraction.of(0))
      chance = chance.add(Fraction.of(1, u64(outer.size * inner.size)))
    }
  }

  odds
}
