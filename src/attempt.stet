// The rules of one attempt.
import ./dice { Generator }
import ./lottery { Lottery, Ticket }
import ./script { PrizeId, Script, Table }

// The tables that an attempt rolled, in order, and then the reward that it gave.
pub type Path = List<PrizeId>

// Every way that an attempt can go.
pub fn paths(script: Script) -> Lottery<Path> { follow(script, [], script.start) }

fn follow(script: Script, before: [PrizeId], prize: PrizeId) -> Lottery<Path> {
  path = before + [prize]
  table = script.prizes[prize].table else return lottery.certain(path)
  picks(table, script.generator).and_then(pick => follow(script, path, pick))
}

fn picks(table: Table, generator: Generator?) -> Lottery<PrizeId> {
  dice.roll(
    table.entries.map(entry => Ticket { weight: entry.weight, value: entry.prize }),
    generator,
  )
}
