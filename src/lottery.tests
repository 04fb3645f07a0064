// A lottery whose values are the positions of these weights.
fn numbered(weights: [u64]) -> Lottery<Int> {
  require weights.any(weight => weight > 0)

  tickets =
    List.filled_by(weights.size, at => Ticket { weight: Nat.from_u64(weights[at]), value: at })
  of(tickets, Nat.from_u64(weights.sum()))
}

test "a ticket that weighs nothing is left out" {
  expect numbered([1, 0, 2]).tickets.map(ticket => ticket.value) == [0, 2]
}

test "the chances of two draws in a row are multiplied" {
  both = numbered([1, 2]).and_then([numbered([1, 3]), numbered([1, 0, 5])])
  expect both.chance(value => value == 0) == Fraction.of(1, 12).add(Fraction.of(2, 18))
  expect both.chance(value => value == 1) == Fraction.of(3, 12)
  expect both.chance(value => value == 2) == Fraction.of(10, 18)
}

test "tickets with the same key become one" {
  grouped = numbered([1, 2, 4]).grouped(value => value % 2)
  expect grouped.tickets.map(ticket => "{ticket.value}: {ticket.weight}") == ["0: 5", "1: 2"]
}
