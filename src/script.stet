// What a file of reward tables says.
import big { Nat }
import ./dice { Generator }

// A position in `Script.prizes`.
pub type PrizeId = Int

// Anything that can come up in an attempt: a table, or a reward if it has none.
pub data Prize { name: Text, table: Table? = none }

pub data Table { entries: List<Entry> = [], guarantees: List<Guarantee> = [] }

pub data Entry { weight: Nat, prize: PrizeId }

// Once this many rolls of its table in a row have led to none of `hits`, the table picks `prize`.
pub data Guarantee { misses: Int, hits: List<PrizeId>, prize: PrizeId, counter: Size }

pub data Script {
  prizes: List<Prize>,
  start: PrizeId,         // the table that every attempt rolls
  generator: Generator?,  // none if the random numbers are perfect
  counters: Size,         // one for each guarantee
}

// Everything that a roll of this table might pick, whatever the odds.
pub fn Table.picks(self) -> List<PrizeId> {
  @entries.map(entry => entry.prize) + @guarantees.map(rule => rule.prize)
}
