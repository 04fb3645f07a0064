// A prize's long-run odds, as the sum of those of the routes that lead to it.
//
// If several tables give a prize, it depends on all of their counters, so few of its states merge.
// One route often depends on just the tables along it.
import ./attempt { Path }
import ./chain { Chain }
import ./fraction { Fraction }
import ./merging
import ./odds
import ./script { PrizeId }
import ./track { Track }

// `whole` is the prize's own track, which is solved instead if the routes would be no less work.
pub fn long_run(chain: Chain, prize: PrizeId, whole: Track) -> Fraction {
  parts = split(chain, prize, whole.states.size) else return odds.long_run(whole)
  var sum = Fraction.of(0)
  for part in parts { sum = sum.add(odds.long_run(part)) }
  sum
}

// A merged track for each route, if together they have fewer states than `limit`.
fn split(chain: Chain, prize: PrizeId, limit: Int) -> List<Track>? {
  routes = find(chain, prize)
  if not 1 < routes.size < limit { return none }
  var parts = List<Track>(), states = 0
  for route in routes {
    part = merging.merged(track.of_route(chain, route))
    states += part.states.size
    if states >= limit { return none }
    parts.push(part)
  }

  parts
}

// A route is an attempt's path as far as the prize, so each attempt that has it begins with just
// one.
fn find(chain: Chain, prize: PrizeId) -> Set<Path> {
  var routes = Set<Path>()
  for state in chain.states {
    for ticket in state.tickets {
      path = ticket.value.path
      if path.find(prize) is some(at) { _ = routes.add(path[..at + 1]) }
    }
  }

  routes
}
