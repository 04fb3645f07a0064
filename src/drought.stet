// The worst that luck can do: how many attempts in a row can miss a prize. Only what's possible
// matters here, and not how likely it is.
part proofs/drought

import graph
import ./chain { Chain, Outcome }
import ./lottery { Ticket }
import ./play { Play, Turn, can_go_without }
import ./script { PrizeId }

// Whether some sequence of `count` attempts from this state has the prize in none of them.
spec fn can_miss(chain: Chain, prize: PrizeId, state: Int, count: Int) -> Bool {
  decreases count

  if count <= 0 { return true }
  0 <= state < chain.states.size and any ticket in chain.states[state].tickets {
    not ticket.value.path.has(prize) and can_miss(chain, prize, ticket.value.next, count - 1)
  }
}

spec fn can_anyone_miss(chain: Chain, prize: PrizeId, count: Int) -> Bool {
  any state in 0..chain.states.size { can_miss(chain, prize, state, count) }
}

// The most misses in a row that can follow a state.
type Drought = misses(Size) | endless

spec fn lasts(drought: Drought, count: Int) -> Bool {
  match drought {
    :misses(most) => most >= count
    :endless => true
  }
}

fn Drought.lasts(self, count: Int) -> Bool {
  claim result == lasts(self, count)

  self is not :misses(most) or most >= count
}

// The most attempts that any player can need to get the prize, or none if there's no limit.
pub fn worst_wait(chain: Chain, prize: PrizeId) -> Int? {
  claim every limit: Int {
    (result is some(worst) and worst <= limit) == not can_go_without(chain.script, prize, limit)
  }

  proof states_miss_as_players_do(chain, prize)
  droughts = find_droughts(chain, prize)
  var worst = 1
  for at, drought in droughts {
    // Some state so far can miss until just before `worst`, and none for longer.
    invariant worst == 1 or droughts[..at].any(each => lasts(each, worst - 1))
    invariant worst >= 1 and droughts[..at].all(each => not lasts(each, worst))

    :misses(most) = drought else return none
    worst = max(worst, most + 1)
  }

  worst
}

// The rewards that an unlucky player gets. After `before`, the `misses` are followed by `repeating`
// for as long as you like.
pub data DryRun { before: List<PrizeId>, misses: List<PrizeId>, repeating: List<PrizeId> = [] }

// Finds a way to miss the prize `count` times in a row, which starts as early as it can.
pub fn dry_run(chain: Chain, prize: PrizeId, count: Int) -> DryRun? {
  claim (result is not none) == can_go_without(chain.script, prize, count)

  proof states_miss_as_players_do(chain, prize)
  droughts = find_droughts(chain, prize)
  var state = try droughts.find_where(drought => drought.lasts(count))
  before = chain.rewards_before(state)
  var misses = List<PrizeId>(), seen_at = Map<Int, Int>()
  while misses.size < count {
    if seen_at.get(state) is some(at) {
      return DryRun { before, misses: copy misses[..at], repeating: copy misses[at..] }
    }

    seen_at[state] = misses.size
    miss = chain.states[state].tickets.first_where(ticket => {
      not ticket.value.path.has(prize)
        and droughts[ticket.value.next].lasts(count - misses.size - 1)
    }) else panic("the drought is long enough")

    misses.push(miss.value.reward())
    state = miss.value.next
  }

  DryRun { before, misses }
}

fn find_droughts(chain: Chain, prize: PrizeId) -> List<Drought> {
  claim result.size == chain.states.size
  claim every state in 0..result.size {
    every count: Int {
      lasts(result[state], count) == can_miss(chain, prize, state, count)
    }
  }

  misses = graph.Graph.of(chain.states, (edges, state) => {
    for ticket in state.tickets {
      if not ticket.value.path.has(prize) { edges.add(ticket.value.next) }
    }
  })

  // In this order, a state only meets one that hasn't been worked out if the two are on a loop.
  var droughts = List.filled(chain.states.size, Drought.endless)
  for state in misses.postorder(List.filled_by(chain.states.size, state => state)) {
    droughts[state] = drought_before(chain.states[state].tickets, prize, droughts)
  }

  // The claims rest on this check, and not on the search above.
  for at, state in chain.states {
    if droughts[at] != drought_before(state.tickets, prize, droughts) {
      panic("each drought follows from the next")
    }
  }

  prove every state in 0..droughts.size {
    every count: Int {
      lasts(droughts[state], count) == can_miss(chain, prize, state, count)
    }
  } by {
    droughts_are_exact(chain, prize, droughts, state, count)
  }

  droughts
}

// The drought from a state with these outcomes, given those of the states that they lead to.
fn drought_before(tickets: [Ticket<Outcome>], prize: PrizeId, droughts: [Drought]) -> Drought {
  claim follows(result, tickets, prize, droughts)

  var most = 0
  for ticket in tickets {
    if ticket.value.path.has(prize) { continue }
    :misses(later) = droughts[ticket.value.next] else return :endless
    most = max(most, later + 1)
  }

  :misses(most)
}

// Whether one of the outcomes is a miss that `count` more can follow.
spec fn can_go_on(
  tickets: [Ticket<Outcome>],
  prize: PrizeId,
  droughts: [Drought],
  count: Int,
) -> Bool {
  any ticket in tickets {
    not ticket.value.path.has(prize)
      and 0 <= ticket.value.next < droughts.size
      and lasts(droughts[ticket.value.next], count)
  }
}

spec fn follows(
  drought: Drought,
  tickets: [Ticket<Outcome>],
  prize: PrizeId,
  droughts: [Drought],
) -> Bool {
  match drought {
    :misses(most) => not can_go_on(tickets, prize, droughts, most)
      and (most == 0 or can_go_on(tickets, prize, droughts, most - 1))
    :endless => any ticket in tickets {
      not ticket.value.path.has(prize)
        and 0 <= ticket.value.next < droughts.size
        and droughts[ticket.value.next] is :endless
    }
  }
}

proof fn droughts_are_exact(
  chain: Chain,
  prize: PrizeId,
  droughts: [Drought],
  state: Int,
  count: Int,
) {
  require droughts.size == chain.states.size, 0 <= state < droughts.size
  require every i in 0..droughts.size {
    follows(droughts[i], chain.states[i].tickets, prize, droughts)
  }

  claim lasts(droughts[state], count) == can_miss(chain, prize, state, count)
  decreases count

  if count <= 0 { return }
  prove every next in 0..droughts.size {
    lasts(droughts[next], count - 1) == can_miss(chain, prize, next, count - 1)
  } by {
    droughts_are_exact(chain, prize, droughts, next, count - 1)
  }
}
