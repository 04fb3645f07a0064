// A probability distribution. Each ticket's chance is its weight over the lottery's total.
import big { Nat }
import ./fraction { Fraction, exact_quotient, least_common_multiple }

pub data Ticket<T> { weight: Nat, value: T }

pub type Lottery<T> { pub readonly tickets: List<Ticket<T>>, pub readonly total: Nat }
  // The chances add to exactly one.
  claim weight_of(@tickets) == @total.value() and @total.value() > 0
  // Whatever has a ticket can really happen.
  claim every ticket in @tickets { ticket.weight.value() > 0 }

pub spec fn weight_of<T>(tickets: [Ticket<T>]) -> Int {
  tickets.sum(ticket => ticket.weight.value())
}

// The weight of all the tickets that have this value.
pub spec fn weight_for<T>(tickets: [Ticket<T>], value: T) -> Int {
  claim result >= 0

  tickets.sum(ticket => if identical(ticket.value, value) { ticket.weight.value() } else { 0 })
}

// A chance of `top / bottom`, for claims.
pub spec data Chance { top: Int, bottom: Int = 1 } where top >= 0 and bottom > 0

pub spec fn Chance.times(self, other: Chance) -> Chance {
  Chance { top: @top * other.top, bottom: @bottom * other.bottom }
}

pub spec fn Chance.is_below(self, other: Chance) -> Bool {
  @top * other.bottom < other.top * @bottom
}

// Whether a draw has this value with exactly this chance.
pub spec fn Lottery.gives(self, value: T, chance: Chance) -> Bool {
  weight_for(@tickets, value) * chance.bottom == chance.top * @total.value()
}

pub fn certain<T>(take value: T) -> Lottery<T> {
  claim result.tickets.size == 1 and identical(result.tickets[0].value, value)

  Lottery { tickets: [Ticket { weight: Nat.from_u64(1), value }], total: Nat.from_u64(1) }
}

// The caller says what the weights should add up to, so that a lost chance can't be hidden by
// scaling up the others. Tickets that weigh nothing are left out.
pub fn of<T: Copy>(tickets: [Ticket<T>], total: Nat) -> Lottery<T> {
  proved require weight_of(tickets) == total.value() and total.value() > 0
  claim result.total == total
  claim every value: T {
    weight_for(result.tickets, value) == weight_for(tickets, value)
  }

  Lottery { tickets: tickets.filter(ticket => not ticket.weight.is_zero()), total }
}

// Draws a ticket, and then one from the part that's at the same position.
pub fn Lottery.and_then<T, U: Copy>(self, parts: [Lottery<U>]) -> Lottery<U> {
  proved require parts.size == @tickets.size
  spec scale = result.total.value() / @total.value()
  claim result.total.value() == @total.value() * scale
  claim every part in parts { scale % part.total.value() == 0 }
  claim every value: U {
    weight_for(result.tickets, value) == weight_through(@tickets, parts, parts.size, scale, value)
  }

  var common = Nat.from_u64(1)
  for part in parts {
    invariant common.value() > 0

    common = least_common_multiple(common, part.total)
  }

  var tickets = List<Ticket<U>>()
  for at, part in parts {
    invariant weight_of(tickets) == weight_of(@tickets[..at]) * common.value()
    invariant every done in parts[..at] { common.value() % done.total.value() == 0 }
    invariant every value: U {
      weight_for(tickets, value) == weight_through(@tickets, parts, at, common.value(), value)
    }

    tickets.append(
      scaled(part.tickets, @tickets[at].weight.mul(exact_quotient(common, part.total)))
    )
  }

  proof division_is_unique(@total.value() * common.value(), @total.value(), common.value(), 0)
  Lottery { tickets, total: @total.mul(common) }
}

// Adds up, for the first `count` tickets, the ticket's weight times the value's chance in its part.
// That's multiplied by `scale`, to keep it whole.
pub spec fn weight_through<T, U>(
  tickets: [Ticket<T>],
  parts: [Lottery<U>],
  count: Int,
  scale: Int,
  value: U,
) -> Int {
  decreases count

  if not 0 < count <= min(tickets.size, parts.size) { return 0 }
  part = parts[count - 1]
  weight_through(tickets, parts, count - 1, scale, value) + weight_for(part.tickets, value) * (
    tickets[count - 1].weight.value() * (scale / part.total.value())
  )
}

// If only `first` can lead to a value, its chance after `and_then` is the product of the two
// draws'.
pub proof fn Lottery.chances_multiply<T, U>(
  self,
  parts: [Lottery<U>],
  both: Lottery<U>,
  first: T,
  first_chance: Chance,
  value: U,
  later: Chance,
) {
  spec scale = both.total.value() / @total.value()

  require parts.size == @tickets.size, both.total.value() == @total.value() * scale
  require every part in parts { scale % part.total.value() == 0 }
  require weight_for(both.tickets, value)
    == weight_through(@tickets, parts, parts.size, scale, value)
  require @gives(first, first_chance)
  require every at, part in parts {
    if identical(@tickets[at].value, first) {
      part.gives(value, later)
    } else {
      weight_for(part.tickets, value) == 0
    }
  }

  claim both.gives(value, first_chance.times(later))

  only_one_leads_there(@tickets, parts, parts.size, scale, first, value, later)
}

fn scaled<T: Copy>(tickets: [Ticket<T>], factor: Nat) -> List<Ticket<T>> {
  claim weight_of(result) == weight_of(tickets) * factor.value()
  claim every value: T {
    weight_for(result, value) == weight_for(tickets, value) * factor.value()
  }

  claim result.size == tickets.size
  claim every at, ticket in result {
    ticket.weight.value() == tickets[at].weight.value() * factor.value()
  }

  larger = tickets.map(ticket => Ticket { weight: ticket.weight.mul(factor), value: ticket.value })
  proof scaling_multiplies_weights(tickets, larger, factor.value())
  larger
}

// Has one ticket for each key, which weighs as much as all the tickets that have that key.
pub fn Lottery.grouped<T, K: Key + Copy + Owned>(self, key: fn(T) -> K) -> Lottery<K> {
  claim result.total == @total
  claim every value: K {
    weight_for(result.tickets, value)
      == @tickets.sum(ticket => if identical(key(ticket.value), value) {
        ticket.weight.value()
      } else {
        0
      })
  }

  var tickets = List<Ticket<K>>(), positions = Map<K, Int>()
  for done, ticket in @tickets {
    invariant weight_of(tickets) == weight_of(@tickets[..done])
    invariant every each, at in positions {
      0 <= at < tickets.size and identical(tickets[at].value, each)
    }

    invariant every each: K {
      weight_for(tickets, each) == @tickets[..done].sum(one => if identical(key(one.value), each) {
        one.weight.value()
      } else {
        0
      })
    }

    value = key(ticket.value)
    at = positions.get_or_insert(value, tickets.size)
    if at == tickets.size {
      tickets.push(Ticket { weight: ticket.weight, value })
    } else {
      tickets[at].weight = tickets[at].weight.add(ticket.weight)
    }
  }

  Lottery { tickets, total: @total }
}

// The weight of the tickets that pass a test.
pub fn Lottery.weight_where(self, test: fn(T) -> Bool) -> Nat {
  claim result.value()
    == @tickets.sum(ticket => if test(ticket.value) { ticket.weight.value() } else { 0 })

  var weight = Nat.zero()
  for ticket in @tickets {
    if test(ticket.value) { weight = weight.add(ticket.weight) }
  }

  weight
}

pub fn Lottery.chance(self, test: fn(T) -> Bool) -> Fraction {
  Fraction(@weight_where(test), @total)
}

// Whether every chance in these lotteries is a whole number of parts in `scale`.
pub spec fn divides_evenly<T>(scale: Int, lotteries: [Lottery<T>]) -> Bool {
  scale > 0 and every each in lotteries { scale % each.total.value() == 0 }
}

pub spec fn product_of_totals<T>(lotteries: [Lottery<T>]) -> Int {
  claim result > 0

  last = lotteries.last() else return 1
  product_of_totals(lotteries[..lotteries.size - 1]) * last.total.value()
}

pub proof fn product_divides_evenly<T>(lotteries: [Lottery<T>]) {
  claim divides_evenly(product_of_totals(lotteries), lotteries)
  decreases lotteries.size

  if lotteries.last() is some(last) {
    earlier = lotteries[..lotteries.size - 1]
    product_divides_evenly(earlier)
  }
}

pub proof fn scaling_multiplies_weights<T>(tickets: [Ticket<T>], larger: [Ticket<T>], factor: Int) {
  require larger.size == tickets.size
  require every at, ticket in larger {
    ticket.weight.value() == tickets[at].weight.value() * factor
      and identical(ticket.value, tickets[at].value)
  }

  claim weight_of(larger) == weight_of(tickets) * factor
  claim every value: T {
    weight_for(larger, value) == weight_for(tickets, value) * factor
  }

  decreases tickets.size

  if tickets.size > 0 {
    scaling_multiplies_weights(tickets[1..], larger[1..], factor)
  }
}

proof fn only_one_leads_there<T, U>(
  tickets: [Ticket<T>],
  parts: [Lottery<U>],
  count: Int,
  scale: Int,
  first: T,
  value: U,
  later: Chance,
) {
  require 0 <= count <= parts.size, parts.size == tickets.size
  require every part in parts { scale % part.total.value() == 0 }
  require every at, part in parts {
    if identical(tickets[at].value, first) {
      part.gives(value, later)
    } else {
      weight_for(part.tickets, value) == 0
    }
  }

  claim weight_through(tickets, parts, count, scale, value) * later.bottom
    == weight_for(tickets[..count], first) * later.top * scale
  decreases count

  if count == 0 { return }
  only_one_leads_there(tickets, parts, count - 1, scale, first, value, later)
  total = parts[count - 1].total.value()
  prove scale / total * total == scale
}
