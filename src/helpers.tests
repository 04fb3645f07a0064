import ./chain { Chain }
import ./script { PrizeId, Script }
import ./syntax

const allowance = 100_000

// A script and its states.
pub data Game { script: Script, chain: Chain }

// A test may put `;` between the lines.
pub fn parse(text: Str) -> Script { syntax.parse(text.replace(";", "\n")) }

pub fn game(text: Str) -> Game {
  script = parse(text)
  Game { chain: chain.explore(script, allowance), script }
}

pub fn Game.unbiased(self) -> Chain? { chain.explore_unbiased(@script, allowance) }

pub fn Game.id(self, name: Str) -> PrizeId {
  @script.prizes.find_where(prize => prize.name == name) else panic("the test names a prize")
}
