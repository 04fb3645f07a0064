// The odds of a prize over many attempts. Each figure comes from asking how often a walk through
// the states is expected to make some kind of move before it stops.
import big { Nat }
import ./fraction { Fraction }
import ./solver { Equation, Solution, Term }
import ./track { Move, Track }

// A new player's wait for a first hit. It has no mean unless the hit is sure to come.
pub data Wait { ever: Fraction, mean: Fraction? }

pub fn first_hit(track: Track) -> Wait {
  can_hit = track.can_hit()
  wait = walk(track, 0, move => not move.is_hit and can_hit[move.next])
  ever = wait.expected(track, move => move.is_hit)
  Wait { ever, mean: if ever.is_one() { wait.expected(track, _ => true) } else { none } }
}

// The share of attempts that are hits, for a player who never stops.
//
// Every player ends up in a group of states that can't be left. If there are several, this is the
// average over all players.
pub fn long_run(track: Track) -> Fraction {
  groups = track.graph(_ => true).strongly_connected_components()
  var is_final = List.filled(groups.count, true)
  for at, state in track.states {
    if state.tickets.any(ticket => groups.labels[ticket.value.next] != groups.labels[at]) {
      is_final[groups.labels[at]] = false
    }
  }

  settling = walk(track, 0, move => not is_final[groups.labels[move.next]])
  var average = Fraction.of(0)
  for group in 0..groups.count {
    if not is_final[group] { continue }
    players = settling.expected(track, move => groups.labels[move.next] == group)
    home = groups.members(group).min() else panic("a group has a state")
    average = average.add(players.mul(rate_around(track, home)))
  }

  average
}

// A player who's sure to come back to `home` makes one lap after another, and they're all alike.
fn rate_around(track: Track, home: Int) -> Fraction {
  lap = walk(track, home, move => move.next != home)
  Fraction(lap.tally(track, move => move.is_hit), lap.tally(track, _ => true))
}

// For each of `states`, the solution has the expected number of visits to it, divided by the total
// of its lottery. Multiplying that by a move's weight gives how often the move is made.
type Walk { states: List<Int>, solution: Solution }

// The walk ends with its first move that doesn't pass `goes_on`, which has to be sure to come.
fn walk(track: Track, start: Int, goes_on: fn(Move) -> Bool) -> Walk {
  var states: List<Int> = [start], unknowns = Map.of_pairs([(start, 0)]), from = 0
  var equations: List<Equation> = [visits_to(track, start, at_first: 1)]
  while from < states.size {
    for ticket in track.states[states[from]].tickets {
      if not goes_on(ticket.value) { continue }
      to = unknowns.get_or_insert(ticket.value.next, states.size)
      if to == states.size {
        states.push(ticket.value.next)
        equations.push(visits_to(track, ticket.value.next, at_first: 0))
      }

      equations[to].terms.push(Term { unknown: from, factor: ticket.weight })
    }

    from += 1
  }

  Walk { states, solution: solver.solve(equations) }
}

// A state is visited at the start of the walk, or by one of the moves that become the terms.
fn visits_to(track: Track, state: Int, at_first: u64) -> Equation {
  Equation { scale: track.states[state].total, constant: Nat.from_u64(at_first), terms: [] }
}

// The expected number of the walk's moves that pass a test, counting its last.
fn Walk.expected(self, track: Track, test: fn(Move) -> Bool) -> Fraction {
  Fraction(@tally(track, test), @solution.bottom)
}

// The same, times the solution's bottom.
fn Walk.tally(self, track: Track, test: fn(Move) -> Bool) -> Nat {
  var sum = Nat.zero()
  for at, state in @states {
    sum = sum.add(track.states[state].weight_where(test).mul(@solution.tops[at]))
  }

  sum
}
