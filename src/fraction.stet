// Exact fractions of any size, which are never negative.
import big { Nat }
import ./factors { euclid, euclid_scales, gcd }

pub type Fraction { pub readonly top: Nat, pub readonly bottom: Nat }
  claim @bottom.value() > 0
  // It's in lowest terms.
  claim euclid(@top.value(), @bottom.value()) == 1

pub Fraction is Equal

// Whether the fraction is exactly `top / bottom`.
pub spec fn Fraction.is_ratio(self, top: Int, bottom: Int) -> Bool {
  bottom > 0 and @top.value() * bottom == top * @bottom.value()
}

// `==` compares values.
pub proof fn Fraction.equals_by_value(self, other: Fraction) {
  claim (self == other) == @is_ratio(other.top.value(), other.bottom.value())

  euclid_scales(other.bottom.value(), @top.value(), @bottom.value())
  euclid_scales(@bottom.value(), other.top.value(), other.bottom.value())
  @top.equals_by_value(other.top)
  @bottom.equals_by_value(other.bottom)
}

// Nothing more could be canceled.
pub proof fn Fraction.has_no_common_factor(self, factor: Int) {
  require factor > 1
  claim @top.value() % factor != 0 or @bottom.value() % factor != 0

  euclid_scales(factor, @top.value() / factor, @bottom.value() / factor)
}

pub fn Fraction.new(top: Nat, bottom: Nat) -> Fraction {
  require not bottom.is_zero()
  claim result.is_ratio(top.value(), bottom.value())

  common = gcd(top, bottom)
  (least_top, least_bottom) = (exact_quotient(top, common), exact_quotient(bottom, common))
  proof euclid_scales(common.value(), least_top.value(), least_bottom.value())
  Fraction { top: least_top, bottom: least_bottom }
}

pub fn Fraction.of(top: u64, bottom: u64 = 1) -> Fraction {
  claim result.is_ratio(top, bottom)

  Fraction(Nat.from_u64(top), Nat.from_u64(bottom))
}

pub fn Fraction.is_zero(self) -> Bool {
  claim result == @is_ratio(0, 1)

  @top.is_zero()
}

pub fn Fraction.is_one(self) -> Bool {
  claim result == @is_ratio(1, 1)

  proof @top.equals_by_value(@bottom)
  @top == @bottom
}

pub fn Fraction.is_below(self, other: Fraction) -> Bool {
  claim result == (@top.value() * other.bottom.value() < other.top.value() * @bottom.value())

  @top.mul(other.bottom).compare(other.top.mul(@bottom)) < 0
}

pub fn Fraction.add(self, other: Fraction) -> Fraction {
  claim result.is_ratio(
    @top.value() * other.bottom.value() + other.top.value() * @bottom.value(),
    @bottom.value() * other.bottom.value(),
  )

  Fraction(@top.mul(other.bottom).add(other.top.mul(@bottom)), @bottom.mul(other.bottom))
}

pub fn Fraction.mul(self, other: Fraction) -> Fraction {
  claim result.is_ratio(@top.value() * other.top.value(), @bottom.value() * other.bottom.value())

  Fraction(@top.mul(other.top), @bottom.mul(other.bottom))
}

// Returns none if `other` is zero.
pub fn Fraction.div(self, other: Fraction) -> Fraction? {
  claim (result is none) == other.is_ratio(0, 1)
  claim if result is some(quotient) {
    quotient.is_ratio(@top.value() * other.bottom.value(), @bottom.value() * other.top.value())
  }

  if other.is_zero() { return none }
  Fraction(@top.mul(other.bottom), @bottom.mul(other.top))
}

// How far apart the two are, whichever is larger.
pub fn Fraction.distance(self, other: Fraction) -> Fraction {
  claim result.is_ratio(
    (@top.value() * other.bottom.value() - other.top.value() * @bottom.value()).abs(),
    @bottom.value() * other.bottom.value(),
  )

  mine = @top.mul(other.bottom)
  theirs = other.top.mul(@bottom)
  gap = mine.checked_sub(theirs) else theirs.checked_sub(mine) else panic("one of them is larger")
  Fraction(gap, @bottom.mul(other.bottom))
}

pub Fraction is Shown {
  fn text(self) -> Text {
    claim result
      == if @bottom.value() == 1 {
        decimal(@top.value())
      } else {
        decimal(@top.value()) + "/" + decimal(@bottom.value())
      }

    if @bottom == Nat.from_u64(1) { "{@top}" } else { "{@top}/{@bottom}" }
  }
}

// Divides a number by one of its factors.
pub fn exact_quotient(number: Nat, factor: Nat) -> Nat {
  claim result.value() * factor.value() == number.value()
  claim factor.value() > 0 and number.value() % factor.value() == 0
  claim factor.value() > 0 and number.value() / factor.value() == result.value()

  division = number.div_rem(factor) else panic("a factor isn't 0")
  if not division.remainder.is_zero() { panic("a factor leaves no remainder") }
  division.quotient
}

pub fn least_common_multiple(a: Nat, b: Nat) -> Nat {
  claim if a.value() > 0 and b.value() > 0 { result.value() > 0 }

  a.mul(exact_quotient(b, a.gcd(b)))
}
