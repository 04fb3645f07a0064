// What a file of reward tables says.
import big { Nat }
import ./dice { Generator }
import ./shown { Figure }

// A position in `Script.prizes`.
pub type PrizeId = Int

// Anything that can come up in an attempt: a table, or a reward if it has none.
pub data Prize { name: Text, table: Table? = none }

pub data Table {
  entries: List<Entry> = [],
  guarantees: List<Guarantee> = [],
  climbs: List<Climb> = [],
  avoidance: Avoidance? = none,
  ceiling: Nat? = none,  // the most slots that a roll keeps
}

pub data Entry { weight: Nat, prize: PrizeId }

// The `after N misses of A or B` of a guarantee or a climb. It counts the rolls of its table in a
// row that have led to none of `hits`.
pub data Counter {
  id: Size,        // where its count is in `Memory.counts`
  threshold: Int,  // the N, from which the rule applies
  hits: List<PrizeId>,
}

// Once its counter has reached the threshold, the table picks `prize`.
pub data Guarantee { counter: Counter, prize: PrizeId }

// Once its counter has reached the threshold, the entry gains a step of weight, and another with
// each further miss. Its limit is its `up to` or its table's ceiling, whichever is lower.
pub data Climb { counter: Counter, entry: Entry, step: Nat, limit: Nat? }
  where counter.threshold >= 1 and (limit is not some(most) or most.compare(entry.weight) > 0)

// The table leaves out its last few picks, or all of them until every entry has come up.
pub data Avoidance { span: Span, history: Size }
pub type Span = last(Int) | all

// Players are told that any `within` attempts in a row have the prize.
pub data Promise { prize: PrizeId, within: Int }

// Players are shown this chance of the prize.
pub data Listing { prize: PrizeId, figure: Figure, basis: Basis }
pub type Basis = first_attempt | long_run

pub data Script {
  prizes: List<Prize>,
  start: PrizeId,         // the table that every attempt rolls
  generator: Generator?,  // none if the random numbers are perfect
  counters: Size,         // one for each guarantee and climb, in the file's order
  histories: Size,        // one for each table that avoids repeats
  promises: List<Promise>,
  listings: List<Listing>,
  retired: List<PrizeId>,  // the prizes that are meant to be unreachable
}

pub spec fn Script.differs_only_in_retired(self, other: Script) -> Bool {
  other == Script { ..self, retired: other.retired }
}

// Everything that a roll of this table might pick, whatever the odds.
pub fn Table.picks(self) -> List<PrizeId> {
  @entries.map(entry => entry.prize) + @guarantees.map(rule => rule.prize)
}

// The different prizes that have a weight above 0.
pub fn Table.choices(self) -> Set<PrizeId> {
  Set.of(@entries.filter(entry => not entry.weight.is_zero()).map(entry => entry.prize))
}
