// Writes fractions as decimals for people. A decimal that had to be rounded begins with a ~.
part proofs/figures

import big { Nat, power }
import ./fraction { Fraction }

const significant_digits = 6

// A smaller number is written with an exponent.
const max_plain_places = 15

data Rounded { whole: Nat, is_exact: Bool }

// Returns the whole number that's nearest to `top / bottom`. A half goes up.
fn round(top: Nat, bottom: Nat) -> Rounded {
  require not bottom.is_zero()
  claim result.is_exact == (result.whole.value() * bottom.value() == top.value())
  claim 2 * (result.whole.value() * bottom.value() - top.value()).abs() <= bottom.value()

  division = top.div_rem(bottom) else panic("the bottom isn't 0")
  goes_up = division.remainder.add(division.remainder).compare(bottom) >= 0
  Rounded {
    whole: if goes_up { division.quotient.add(Nat.from_u64(1)) } else { division.quotient },
    is_exact: division.remainder.is_zero(),
  }
}

// A number as a person reads it, which is `digits / 10^places`.
spec data Reading { digits: Int, places: Int }

// Reads a number such as 12 or 0.25.
spec fn read_plain(text: [u8]) -> Reading? {
  point = text.find('.') else text.size
  decimals = text[min(point + 1, text.size)..]
  digits = text[..point] + decimals
  if point == 0 or not are_digits(digits) { return none }
  Reading { digits: value_of_digits(digits, 10), places: decimals.size }
}

spec fn are_digits(text: [u8]) -> Bool {
  every c in text { '0' <= c <= '9' }
}

// Also reads one such as 2.5e-13.
spec fn read_number(text: [u8]) -> Reading? {
  at = text.find('e') else return read_plain(text)
  mantissa = try read_plain(text[..at])
  if text.get(at + 1) != '-' or not are_digits(text[at + 2..]) { return none }
  Reading { ..mantissa, places: mantissa.places + value_of_digits(text[at + 2..], 10) }
}

// Whether a text either reads as exactly `top / bottom`, or else is marked and rightly rounded.
spec fn shows(text: [u8], top: Int, bottom: Int) -> Bool {
  is_marked = text.first() == '~'
  reading = read_number(if is_marked { text[1..] } else { text }) else return false
  reading.fits(top, bottom, is_marked)
}

spec fn Reading.fits(self, top: Int, bottom: Int, is_marked: Bool) -> Bool {
  error = (@digits * bottom - top * power(10, @places)).abs()
  if is_marked { 0 < 2 * error <= bottom and @digits >= 100_000 } else { error == 0 }
}

pub fn decimal(number: Fraction) -> Text {
  claim shows(result, number.top.value(), number.bottom.value())

  if number.is_zero() { return "0" }

  ten = Nat.from_u64(10)
  enough = number.bottom.mul(ten.pow(significant_digits - 1))
  var shifted = number.top, places = 0
  while shifted.compare(enough) < 0 {
    invariant places >= 0 and shifted.value() == number.top.value() * power(10, places)
    invariant places == 0 or shifted.value() < 10 * enough.value()

    shifted = shifted.mul(ten)
    places += 1
  }

  rounded = round(shifted, number.bottom)
  prove rounded.whole.value() >= 100_000  // Rounding leaves at least six significant digits.
  text = if places <= max_plain_places {
    plain(rounded, places)
  } else {
    with_exponent(rounded, places)
  }

  proof mark_is_right(text, rounded, places, number.top.value(), number.bottom.value())
  if rounded.is_exact { text } else { "~{text}" }
}

fn plain(rounded: Rounded, places: Size) -> Text {
  claim read_number(result) is some(reading)
    and reading.is_of(rounded.whole.value(), places, rounded.is_exact)

  with_point(rounded.whole.decimal(), places, rounded.is_exact)
}

fn with_exponent(rounded: Rounded, places: Size) -> Text {
  proved require rounded.whole.value() <= 1_000_000 and places > max_plain_places
  claim read_number(result) is some(reading)
    and reading.is_of(rounded.whole.value(), places, rounded.is_exact)

  digits = rounded.whole.decimal()
  proof decimal_back(rounded.whole.value())
  prove digits.size <= 7
  mantissa = with_point(digits, digits.size - 1, rounded.is_exact)
  exponent = places - digits.size + 1
  "{mantissa}e-{exponent}"
}

pub fn percent(chance: Fraction) -> Text {
  claim result.last() == '%'
    and shows(result[..result.size - 1], 100 * chance.top.value(), chance.bottom.value())

  hundred = Fraction.of(100)
  hundredfold = chance.mul(hundred)
  text = decimal(hundredfold)
  prove hundredfold.is_ratio(100 * chance.top.value(), chance.bottom.value())
  proof shows_equal_ratios(text, hundredfold, 100 * chance.top.value(), chance.bottom.value())
  "{text}%"
}

// How much more or less than `base` a number is, as a percentage of it.
pub fn change(base: Fraction, number: Fraction) -> Text {
  if number == base { return "none" }
  size = percent(number.distance(base).div(base) else return "up from 0")
  "{if number.is_below(base) { "down" } else { "up" }} {size}"
}

// Puts a point before the last `places` digits. A rounded number keeps its final zeros, which show
// how close it is.
fn with_point(digits: Str, places: Size, is_exact: Bool) -> Text {
  proved require are_digits(digits)
  claim read_plain(result) is some(reading)
    and reading.is_of(value_of_digits(digits, 10), places, is_exact)

  padded = digits.pad_start(places + 1, '0')
  proof leading_zeros_add_nothing(places + 1 - digits.char_count(), digits)
  point = padded.size - places
  var end = padded.size
  while is_exact and end > point and padded[end - 1] == '0' {
    invariant point <= end <= padded.size and (is_exact or end == padded.size)
    invariant value_of_digits(padded[..end], 10) * power(10, padded.size - end)
      == value_of_digits(digits, 10)

    end -= 1
  }

  proof point_reads_back(padded, point, end)
  if end == point { padded[..point] } else { "{padded[..point]}.{padded[point..end]}" }
}
