import ./fraction { Fraction }

fn odds(weights: [u64], range: u64, reduction: Reduction) -> List<Fraction> {
  entries =
    List.filled_by(weights.size, at => Ticket { weight: Nat.from_u64(weights[at]), value: at })
  rolled = roll(entries, Generator { range: Nat.from_u64(range), reduction })
  List.filled_by(weights.size, at => rolled.chance(value => value == at))
}

test "modulo favors the first slots" {
  expect odds([1, 99], 256, :modulo) == [Fraction.of(3, 256), Fraction.of(253, 256)]
  expect odds([99, 1], 256, :modulo) == [Fraction.of(254, 256), Fraction.of(2, 256)]
}

test "an entry can lie past the end of the range, or between two scaled numbers" {
  expect odds([99_999, 1], 32_768, :modulo)[1].is_zero()
  expect odds([1, 1, 99_998], 32_768, :scaled)[1].is_zero()
}

type Weight = u64 where it <= 40
type Range = u64 where 1 <= it <= 300

test "the odds are those of trying every number" (
  first: [Weight; 4],
  range: Range,
  reduction: Reduction,
) {
  weights: List<u64> = [first[0], first[1], first[2] + 1, first[3]]
  owners = List.filled_by(4, at => List.filled(Int(weights[at]), at)).flat_map(slots => slots)
  var counts = List.filled(4, u64(0))
  for number in 0..Int(range) {
    at = if reduction is :modulo { number % owners.size } else { number * owners.size / Int(range) }
    counts[owners[at]] += 1
  }

  expect odds(weights, range, reduction) == counts.map(count => Fraction.of(count, range))
}
