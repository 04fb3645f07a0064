// A probability distribution. Each ticket's chance is its weight over the lottery's total.
import big { Nat }
import ./fraction { Fraction, exact_quotient, least_common_multiple }

pub data Ticket<T> { weight: Nat, value: T }

pub type Lottery<T> { pub readonly tickets: List<Ticket<T>>, pub readonly total: Nat }
  // The chances add to exactly one.
  claim weight_of(@tickets) == @total.value() and @total.value() > 0
  // Whatever has a ticket can really happen.
  claim every ticket in @tickets { ticket.weight.value() > 0 }

pub spec fn weight_of<T>(tickets: [Ticket<T>]) -> Int {
  tickets.sum(ticket => ticket.weight.value())
}

pub fn certain<T>(take value: T) -> Lottery<T> {
  Lottery { tickets: [Ticket { weight: Nat.from_u64(1), value }], total: Nat.from_u64(1) }
}

// The caller says what the weights should add up to, so that a lost chance can't be hidden by
// scaling up the others. Tickets that weigh nothing are left out.
pub fn of<T: Copy>(tickets: [Ticket<T>], total: Nat) -> Lottery<T> {
  proved require weight_of(tickets) == total.value() and total.value() > 0

  Lottery { tickets: tickets.filter(ticket => not ticket.weight.is_zero()), total }
}

// Draws a ticket, and then one from the lottery that `next` gives for it.
pub fn Lottery.and_then<T, U: Copy, E>(self, next: fn(T) -> Lottery<U> fails E) -> Lottery<U> {
  var parts = List<Lottery<U>>(), common = Nat.from_u64(1)
  for at, ticket in @tickets {
    invariant parts.size == at and common.value() > 0

    part = next(ticket.value)
    common = least_common_multiple(common, part.total)
    parts.push(part)
  }

  var tickets = List<Ticket<U>>()
  for at, part in parts {
    invariant weight_of(tickets) == weight_of(@tickets[..at]) * common.value()
    invariant every ticket in tickets { ticket.weight.value() > 0 }

    tickets.append(
      scaled(part.tickets, @tickets[at].weight.mul(exact_quotient(common, part.total)))
    )
  }

  Lottery { tickets, total: @total.mul(common) }
}

fn scaled<T: Copy>(tickets: [Ticket<T>], factor: Nat) -> List<Ticket<T>> {
  claim weight_of(result) == weight_of(tickets) * factor.value()
  claim result.size == tickets.size
  claim every at, ticket in result {
    ticket.weight.value() == tickets[at].weight.value() * factor.value()
  }

  tickets.map(ticket => Ticket { weight: ticket.weight.mul(factor), value: ticket.value })
}

// Has one ticket for each key, which weighs as much as all the tickets that have that key.
pub fn Lottery.grouped<T, K: Key + Copy + Owned>(self, key: fn(T) -> K) -> Lottery<K> {
  var tickets = List<Ticket<K>>(), positions = Map<K, Int>()
  for done, ticket in @tickets {
    invariant weight_of(tickets) == weight_of(@tickets[..done])

    value = key(ticket.value)
    at = positions.get_or_insert(value, tickets.size)
    if at == tickets.size {
      tickets.push(Ticket { weight: ticket.weight, value })
    } else {
      tickets[at].weight = tickets[at].weight.add(ticket.weight)
    }
  }

  Lottery { tickets, total: @total }
}

// The weight of the tickets that pass a test.
pub fn Lottery.weight_where(self, test: fn(T) -> Bool) -> Nat {
  var weight = Nat.zero()
  for ticket in @tickets {
    if test(ticket.value) { weight = weight.add(ticket.weight) }
  }

  weight
}

pub fn Lottery.chance(self, test: fn(T) -> Bool) -> Fraction {
  Fraction(@weight_where(test), @total)
}
