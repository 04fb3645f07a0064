type Bottom = u16 where it > 0

test "a fraction is written in lowest terms" {
  expect "{Fraction.of(6, 1000)}" == "3/500"
  expect "{Fraction.of(0, 7)}" == "0" and "{Fraction.of(14, 7)}" == "2"
  expect Fraction.of(7, 7).is_one() and Fraction.of(0, 7).is_zero()
}

test "arithmetic agrees with whole numbers" (a: u16, b: Bottom, c: u16, d: Bottom) {
  left = Fraction.of(a, b)
  right = Fraction.of(c, d)
  (ad, cb, bd) = (u64(a) * u64(d), u64(c) * u64(b), u64(b) * u64(d))
  expect left.add(right) == Fraction.of(ad + cb, bd)
  expect left.mul(right) == Fraction.of(u64(a) * u64(c), bd)
  expect left.distance(right) == Fraction.of(max(ad, cb) - min(ad, cb), bd)
  expect left.div(right) == if c == 0 { none } else { Fraction.of(ad, cb) }
  expect left.is_below(right) == (ad < cb)
}
