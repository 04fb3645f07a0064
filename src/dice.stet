// How a table turns its weights into odds.
import big { Nat }
import ./lottery { Lottery, Ticket, weight_of }

pub fn roll<T: Copy>(entries: [Ticket<T>]) -> Lottery<T> {
  lottery.of(entries, total_weight(entries))
}

fn total_weight<T>(entries: [Ticket<T>]) -> Nat {
  claim result.value() == weight_of(entries) and result.value() > 0

  var total = Nat.zero()
  for entry in entries { total = total.add(entry.weight) }
  if total.is_zero() { panic("a table always has something to pick") }
  total
}
