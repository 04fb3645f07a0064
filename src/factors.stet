// Greatest common divisors. `Nat.gcd` is only tested, and fractions need one that's proved.
import big { Nat }

// Euclid's rule.
pub spec fn euclid(a: Int, b: Int) -> Int {
  decreases b

  if b <= 0 { a } else { euclid(b, a % b) }
}

pub fn gcd(a: Nat, b: Nat) -> Nat {
  claim result.value() == euclid(a.value(), b.value())

  var x = a, y = b
  while x.div_rem(y) is some(division) {
    invariant euclid(x.value(), y.value()) == euclid(a.value(), b.value())

    (x, y) = shortened(y, division.remainder)
  }

  x
}

// Steps stop once half of these are used up, so a quotient or a factor has at most 60 bits.
const leading_bits = 120

// The number `of_x * x + of_y * y`, and an estimate of its leading bits.
data Mix { of_x: Int, of_y: Int, leading: i128 }

spec fn Mix.value(self, x: Nat, y: Nat) -> Int { @of_x * x.value() + @of_y * y.value() }

// Lehmer's method, for an x above y: dozens of Euclid's steps are taken on the leading bits alone,
// and then applied to the long numbers at once. A wrong quotient only makes less progress.
fn shortened(take x: Nat, take y: Nat) -> (Nat, Nat) {
  claim euclid(result.0.value(), result.1.value()) == euclid(x.value(), y.value())

  dropped = Size.of(x.bit_length() - leading_bits) else return (x, y)
  var upper = Mix { of_x: 1, of_y: 0, leading: leading(x, dropped) }
  var lower = Mix { of_x: 0, of_y: 1, leading: leading(y, dropped) }
  while lower.leading >= 1 << (leading_bits / 2) {
    // Whatever the quotients are, the pair keeps its divisor.
    invariant euclid(upper.value(x, y).abs(), lower.value(x, y).abs())
      == euclid(x.value(), y.value())

    quotient = Int(upper.leading / lower.leading)
    rest = Mix {
      of_x: upper.of_x - quotient * lower.of_x,
      of_y: upper.of_y - quotient * lower.of_y,
      leading: upper.leading % lower.leading,
    }

    proof any_quotient_will_do(upper.value(x, y), lower.value(x, y), quotient, rest.value(x, y))
    (upper, lower) = (lower, rest)
  }

  (upper.magnitude(x, y), lower.magnitude(x, y))
}

fn leading(number: Nat, dropped: Size) -> i128 {
  number.shr(dropped).to_integer().to_i128() else panic("only the leading bits are left")
}

fn Mix.magnitude(self, x: Nat, y: Nat) -> Nat {
  claim result.value() == @value(x, y).abs()

  x.to_integer().mul_int(@of_x).add(y.to_integer().mul_int(@of_y)).magnitude
}

pub proof fn euclid_scales(factor: Int, a: Int, b: Int) {
  require factor > 0, a >= 0, b >= 0
  claim euclid(factor * a, factor * b) == factor * euclid(a, b)
  decreases b

  if b == 0 { return }
  euclid_scales(factor, b, a % b)
}

proof fn euclid_commutes(a: Int, b: Int) {
  require a >= 0, b >= 0
  claim euclid(a, b) == euclid(b, a)
}

proof fn adding_changes_nothing(a: Int, b: Int) {
  require a >= 0, b >= 0
  claim euclid(a + b, b) == euclid(a, b)
}

proof fn multiples_change_nothing(a: Int, b: Int, times: Int) {
  require b >= 0, times >= 0
  claim euclid((a + times * b).abs(), b) == euclid(a.abs(), b)
  decreases times

  if times == 0 { return }
  multiples_change_nothing(a + b, b, times - 1)
  if a < 0 < a + b {
    // Here b is the sum of -a and a + b.
    adding_changes_nothing(-a, a + b)
    euclid_commutes(-a, a + b)
  }
}

proof fn any_quotient_will_do(a: Int, b: Int, quotient: Int, rest: Int) {
  require rest == a - quotient * b
  claim euclid(b.abs(), rest.abs()) == euclid(a.abs(), b.abs())

  multiples_change_nothing(min(a, rest), b.abs(), quotient.abs())
}
