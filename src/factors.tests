test "the divisor is the library's" (a: List<u64>, b: List<u64>, shared: List<u64>) {
  factor = Nat.from_limbs(shared).add(Nat.from_u64(1))
  (x, y) = (Nat.from_limbs(a).mul(factor), Nat.from_limbs(b).mul(factor))
  expect gcd(x, y) == x.gcd(y)
}

test "the smallest quotients and the largest ones fit" {
  one = Nat.from_u64(1)
  var fibonacci = one, next = one
  for _ in 0..5000 { (fibonacci, next) = (next, fibonacci.add(next)) }
  expect gcd(next, fibonacci) == one

  long = Nat.from_limbs([u64.max_value(); 4])
  for bits in 0..=256 {
    short = one.shl(bits)
    expect gcd(long.add(short), long) == one
  }
}
