// Writes fractions as decimals for people. A decimal that had to be rounded begins with a ~.
import big { Nat }
import ./fraction { Fraction }

const significant_digits = 6

// A smaller number is written with an exponent.
const max_plain_places = 15

data Rounded { whole: Nat, is_exact: Bool }

// Returns the whole number that's nearest to `top / bottom`. A half goes up.
fn round(top: Nat, bottom: Nat) -> Rounded {
  require not bottom.is_zero()
  claim result.is_exact == (result.whole.value() * bottom.value() == top.value())
  claim 2 * (result.whole.value() * bottom.value() - top.value()).abs() <= bottom.value()

  division = top.div_rem(bottom) else panic("the bottom isn't 0")
  goes_up = division.remainder.add(division.remainder).compare(bottom) >= 0
  Rounded {
    whole: if goes_up { division.quotient.add(Nat.from_u64(1)) } else { division.quotient },
    is_exact: division.remainder.is_zero(),
  }
}

pub fn decimal(number: Fraction) -> Text {
  if number.is_zero() { return "0" }

  ten = Nat.from_u64(10)
  enough = number.bottom.mul(ten.pow(significant_digits - 1))
  var shifted = number.top, places = 0
  while shifted.compare(enough) < 0 {
    shifted = shifted.mul(ten)
    places += 1
  }

  rounded = round(shifted, number.bottom)
  mark = if rounded.is_exact { "" } else { "~" }
  digits = rounded.whole.decimal()
  if places <= max_plain_places {
    return "{mark}{with_point(digits, places, rounded.is_exact)}"
  }

  "{mark}{with_point(digits, digits.size - 1, rounded.is_exact)}e-{places - digits.size + 1}"
}

pub fn percent(chance: Fraction) -> Text { "{decimal(chance.mul(Fraction.of(100)))}%" }

// How much more or less than `base` a number is, as a percentage of it.
pub fn change(base: Fraction, number: Fraction) -> Text {
  if number == base { return "none" }
  size = percent(number.distance(base).div(base) else return "up from 0")
  "{if number.is_below(base) { "down" } else { "up" }} {size}"
}

// Puts a point before the last `places` digits. A rounded number keeps its final zeros, which show
// how close it is.
fn with_point(digits: Str, places: Size, is_exact: Bool) -> Text {
  padded = digits.pad_start(places + 1, '0')
  point = padded.size - places
  var end = padded.size
  while is_exact and end > point and padded[end - 1] == '0' { end -= 1 }
  if end == point { padded[..point] } else { "{padded[..point]}.{padded[point..end]}" }
}
