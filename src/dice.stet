// How a table turns a random number into one of its entries.
//
// The entries lie side by side in the order that they're written, and each has as many slots as
// its weight. The game draws one number and reduces it to a slot. Unless the numbers divide evenly
// among the slots, some slots get more of them than others, and some may get none.
import big { Nat }
import ./lottery { Chance, Lottery, Ticket, weight_for, weight_of }

pub type Reduction = modulo | scaled

// It returns each number from 0 to `range - 1` equally often.
pub data Generator { range: Nat, reduction: Reduction } where not range.is_zero()

// What the game does with a number.
spec fn slot(generator: Generator, slots: Int, number: Int) -> Int {
  if slots <= 0 { return 0 }
  match generator.reduction {
    :modulo => number % slots
    :scaled => number * slots / generator.range.value()
  }
}

// How many of the first `numbers` numbers land on the slots from `first` to `end - 1`.
spec fn landing(generator: Generator, slots: Int, first: Int, end: Int, numbers: Int) -> Int {
  claim result >= 0

  if numbers <= 0 { return 0 }
  earlier = landing(generator, slots, first, end, numbers - 1)
  if first <= slot(generator, slots, numbers - 1) < end { earlier + 1 } else { earlier }
}

// How many numbers land on the slots of an entry that has this value.
spec fn numbers_for<T>(entries: [Ticket<T>], generator: Generator, slots: Int, value: T) -> Int {
  claim result >= 0

  last = entries.last() else return 0
  earlier = entries[..entries.size - 1]
  own = landing(generator, slots, weight_of(earlier), weight_of(entries), generator.range.value())
  numbers_for(earlier, generator, slots, value) + if identical(last.value, value) { own } else { 0 }
}

// The chance that a roll picks this value. With no generator, every slot is equally likely.
pub spec fn chance_of<T>(entries: [Ticket<T>], generator: Generator?, value: T) -> Chance {
  slots = weight_of(entries)
  if slots <= 0 { return Chance { top: 0 } }
  limited = generator else return Chance { top: weight_for(entries, value), bottom: slots }
  Chance { top: numbers_for(entries, limited, slots, value), bottom: limited.range.value() }
}

pub fn roll<T: Copy>(entries: [Ticket<T>], generator: Generator?) -> Lottery<T> {
  claim every value: T { result.gives(value, chance_of(entries, generator, value)) }

  slots = total_weight(entries)
  limited = generator else return lottery.of(entries, slots)
  lottery.of(shares(entries, limited, slots), limited.range)
}

// Keeps only the first `ceiling` slots, so the last entries may lose some of theirs, or all.
pub fn cut_off<T: Copy>(entries: [Ticket<T>], ceiling: Nat) -> List<Ticket<T>> {
  claim are_first_slots(result, entries, ceiling.value())
  claim weight_of(result) == min(weight_of(entries), ceiling.value())

  var kept = List<Ticket<T>>(), room = ceiling
  for at, entry in entries {
    invariant room.value() == max(ceiling.value() - weight_of(entries[..at]), 0)
    invariant weight_of(kept) + room.value() == ceiling.value()
    invariant are_first_slots(kept, entries[..at], ceiling.value())

    weight = if entry.weight.compare(room) < 0 { entry.weight } else { room }
    room = room.checked_sub(weight) else panic("an entry takes no more than the room that's left")
    kept.push(Ticket { weight, value: entry.value })
  }

  kept
}

// Whether each entry has kept just those of its slots that lie below the ceiling.
pub spec fn are_first_slots<T>(kept: [Ticket<T>], entries: [Ticket<T>], ceiling: Int) -> Bool {
  kept.size == entries.size and every at, entry in entries {
    identical(kept[at].value, entry.value)
      and kept[at].weight.value()
        == min(entry.weight.value(), max(ceiling - weight_of(entries[..at]), 0))
  }
}

fn total_weight<T>(entries: [Ticket<T>]) -> Nat {
  claim result.value() == weight_of(entries) and result.value() > 0

  var total = Nat.zero()
  for entry in entries { total = total.add(entry.weight) }
  if total.is_zero() { panic("a table always has something to pick") }
  total
}

// Weighs each entry by how many of the generator's numbers land on it.
fn shares<T: Copy>(entries: [Ticket<T>], generator: Generator, slots: Nat) -> List<Ticket<T>> {
  proved require slots.value() == weight_of(entries) and slots.value() > 0
  claim result.size == entries.size
  claim every at, share in result {
    share.weight.value() == landing(
      generator,
      slots.value(),
      weight_of(entries[..at]),
      weight_of(entries[..at + 1]),
      generator.range.value(),
    )
  }

  claim every value: T {
    weight_for(result, value) == numbers_for(entries, generator, slots.value(), value)
  }

  // Every number lands somewhere, and only once.
  claim weight_of(result) == generator.range.value()

  spec range = generator.range.value()
  var found = List<Ticket<T>>(), end = Nat.zero(), numbers_before = Nat.zero()
  for at, entry in entries {
    invariant found.size == at and end.value() == weight_of(entries[..at])
    invariant numbers_before.value() == landing(generator, slots.value(), 0, end.value(), range)
    invariant weight_of(found) == numbers_before.value()
    invariant every value: T {
      weight_for(found, value) == numbers_for(entries[..at], generator, slots.value(), value)
    }

    // An entry gets the numbers that land below its end, less those that land below its start.
    proof splits(generator, slots.value(), end.value(), end.value() + entry.weight.value(), range)
    end = end.add(entry.weight)
    numbers = numbers_below(generator, slots, end)
    weight = numbers.checked_sub(numbers_before) else panic("more slots get no fewer numbers")
    found.push(Ticket { weight, value: entry.value })
    numbers_before = numbers
  }

  proof all_land(generator, slots.value(), range)
  found
}

// Counts the numbers that land on a slot below `end`, without trying each of them.
fn numbers_below(generator: Generator, slots: Nat, end: Nat) -> Nat {
  proved require end.value() <= slots.value() and slots.value() > 0
  claim result.value() == landing(generator, slots.value(), 0, end.value(), generator.range.value())

  match generator.reduction {
    :modulo => {
      proof count_modulo(generator, slots.value(), end.value(), generator.range.value())
      laps = generator.range.div_rem(slots) else panic("there are slots")
      laps.quotient.mul(end).add(if laps.remainder.compare(end) < 0 { laps.remainder } else { end })
    }
    :scaled => {
      edge = end.mul(generator.range).div_rem(slots) else panic("there are slots")
      count = if edge.remainder.is_zero() {
        edge.quotient
      } else {
        edge.quotient.add(Nat.from_u64(1))
      }

      proof count_scaled(
        generator,
        slots.value(),
        end.value(),
        count.value(),
        generator.range.value(),
      )
      count
    }
  }
}

proof fn splits(generator: Generator, slots: Int, middle: Int, end: Int, numbers: Int) {
  require 0 <= middle <= end
  claim landing(generator, slots, 0, end, numbers)
    == landing(generator, slots, 0, middle, numbers)
      + landing(generator, slots, middle, end, numbers)
}

proof fn all_land(generator: Generator, slots: Int, numbers: Int) {
  require slots > 0, 0 <= numbers <= generator.range.value()
  claim landing(generator, slots, 0, slots, numbers) == numbers
}

proof fn count_modulo(generator: Generator, slots: Int, end: Int, numbers: Int) {
  require generator.reduction is :modulo, slots > 0, 0 <= end <= slots, numbers >= 0
  claim landing(generator, slots, 0, end, numbers)
    == numbers / slots * end + min(numbers % slots, end)
}

// `edge` is the first number that lands on `end` or past it.
proof fn count_scaled(generator: Generator, slots: Int, end: Int, edge: Int, numbers: Int) {
  require generator.reduction is :scaled, slots > 0, numbers >= 0, edge >= 0
  require (edge - 1) * slots < end * generator.range.value() <= edge * slots
  claim landing(generator, slots, 0, end, numbers) == min(numbers, edge)
}
