// Merges the states of a track that act alike. Most counters have nothing to do with a given prize,
// so this often turns thousands of equations into dozens, and it changes no odds.
//
// States are alike if they have the same chance of a hit that leads into each class of states, and
// the same of a miss. They all start in one class, which is split until that holds.
part proofs/merging

import ./fraction { exact_quotient }
import ./lottery { Lottery, Ticket, divides_evenly, product_of_totals, weight_for, weight_of }
import ./track { Move, Track }

pub fn merged(track: Track) -> Track {
  // After any number of attempts, as many new players are still waiting.
  claim every one_in: Int {
    every count: Int {
      result.leaves_waiting(one_in, count) == track.leaves_waiting(one_in, count)
    }
  }

  // The claim rests on the check below, and not on how the classes were found.
  classes = find_classes(track)
  var states = List<Lottery<Move>>(), signatures = List<Signature>()
  for at, state in track.states {
    invariant signatures.size == states.size and states.size <= at <= classes.size
    invariant at == 0 or classes[0] == 0
    invariant every class, each in states { have_same_odds(each.tickets, signatures[class]) }
    invariant every i in 0..at { acts_as_class(track, classes, states, i) }

    moves = between_classes(state, classes)
    spec own = moves.tickets
    if classes[at] == states.size {
      signatures.push(signature(moves))
      states.push(moves)
    } else if signature(moves) != signatures[classes[at]] {
      panic("the states of a class act alike")
    }

    proof same_odds_carry_over(own, signatures[classes[at]], states[classes[at]].tickets)
  }

  proof waits_are_kept(track, classes, Track { states })
  Track { states }
}

// Returns each state's class. They're numbered in the order that they first appear.
fn find_classes(track: Track) -> List<Int> {
  claim result.size == track.states.size

  sources = track.graph(_ => true).reversed()
  var partition = Partition {
    classes: List.filled(track.states.size, 0),
    sizes: [track.states.size],
  }

  var suspects = Set.of(List.filled_by(track.states.size, state => state))
  while not suspects.is_empty() {
    moved = partition.split(track, suspects)
    suspects = Set()
    for state in moved {
      for source in sources.successors(state) { _ = suspects.add(source) }
    }
  }

  var numbers = Map<Int, Int>()
  partition.classes.map(class => numbers.get_or_insert(class, numbers.size))
}

data Partition { classes: List<Int>, sizes: List<Int> }

// A suspect leads to a state that has just moved to a new class, so it can't be like the members of
// its class that aren't suspects. Returns the states that this moves.
fn Partition.split(edit self, track: Track, suspects: Set<Int>) -> List<Int> {
  var by_class = Map<Int, Map<Signature, List<Int>>>()
  for state in suspects {
    moves = between_classes(track.states[state], @classes)
    by_class.get_or_insert(@classes[state], Map()).get_or_insert(signature(moves), []).push(state)
  }

  var moved = List<Int>()
  for class, by_signature in by_class {
    // Somebody has to stay, and leaving the largest part in place makes the fewest new suspects.
    var parts = by_signature.values().sorted_by(part => part.size)
    if parts.sum(part => part.size) == @sizes[class] { _ = parts.pop() }
    for part in parts {
      for state in part { @classes[state] = @sizes.size }
      @sizes.push(part.size)
      @sizes[class] -= part.size
      moved.extend(part)
    }
  }

  moved
}

fn between_classes(state: Lottery<Move>, classes: [Int]) -> Lottery<Move> {
  claim result.total == state.total
  claim every move: Move {
    weight_for(result.tickets, move) == weight_for(relabeled(state.tickets, classes), move)
  }

  state.grouped(move => Move { ..move, next: classes[move.next] })
}

// A state's moves in order and in lowest terms, so that equal odds look the same.
type Signature = List<Ticket<Move>>

fn signature(moves: Lottery<Move>) -> Signature {
  claim have_same_odds(moves.tickets, result)

  var common = moves.total
  for ticket in moves.tickets { common = common.gcd(ticket.weight) }
  var tickets =
    moves.tickets.map(ticket => Ticket { ..ticket, weight: exact_quotient(ticket.weight, common) })
  proof lottery.scaling_multiplies_weights(tickets, moves.tickets, common.value())
  tickets.sort_by(ticket => (ticket.value.next, ticket.value.is_hit))
  tickets
}
