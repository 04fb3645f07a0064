import ./exact_report
import ./model { Sample }
import ./report
import ./solver
import ./syntax

const chest: [u8] = embed "../examples/chest.loot"

fn chest_text() -> Str { chest.utf8() else panic("the example is text") }

test "the example has the three problems that README.md shows" {
  script = syntax.parse(chest_text())
  found = run(script, 20_000, 1_000_000)
  expect found.unreachable.map(lost => script.prizes[lost.prize].name) == ["dragon_egg"]
  expect found.promises.map(check => check.counterexample is none) == [true, false]
  expect found.listings.map(check => check.agreement.is_true) == [false, true]
  expect found.problems() == 3
}

test "a damaged file is refused or reported on, and never panics" (swaps: List<(u8, u8)>, cut: u8) {
  var words = chest_text()
    .replace("after 49", "after 4")
    .replace("after 9", "after 2")
    .replace("\n", " \n ")
    .split(' ')
    .filter(word => not word.is_empty())
  for (to, from) in swaps.first_items(3) {
    words[Int(to) % words.size] = words[Int(from) % words.size]
  }

  words.truncate(words.size - Int(cut) % words.size)

  script = syntax.parse(words.join(" ")) catch _ { return }
  found = run(script, 200, 100) catch e {
    if e is solver.Unsolved(_) { panic("tables that fit the allowance can be solved") }
    return
  }

  expect not report.text(script, found).is_empty()
    and not exact_report.text(script, found).is_empty()
}

test "each prize gets the figures that it would if it were solved alone" (sample: Sample) {
  // These cards join the last table, and are twins unless its rules or the bias part them.
  script = syntax.parse("{sample.text()}1 give x\n1 give y\n")
  found = run(script, 100, 50) catch e {
    if e is solver.Unsolved(_) { panic("tables that fit the allowance can be solved") }
    return
  }

  chain = explore(script, 100)
  unbiased = explore_unbiased(script, 100)
  for id, prize in found.prizes { expect prize == odds_of(chain, unbiased, id, 50) }
}
