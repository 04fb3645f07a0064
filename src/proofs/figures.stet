// Why a decimal reads back as the number that it was written from.
part of figures

// Whether it's `whole / 10^places`. Only an exact number may have lost its final zeros.
spec fn Reading.is_of(self, whole: Int, places: Int, is_exact: Bool) -> Bool {
  0 <= @places <= places
    and (is_exact or @places == places)
    and @digits * power(10, places - @places) == whole
}

proof fn leading_zeros_add_nothing(count: Int, digits: [u8]) {
  claim value_of_digits(repeated_byte('0', count) + digits, 10) == value_of_digits(digits, 10)
  decreases digits.size

  if digits.is_empty() {
    zeros_are_nothing(repeated_byte('0', count))
  } else {
    leading_zeros_add_nothing(count, digits[..digits.size - 1])
  }
}

proof fn zeros_are_nothing(zeros: [u8]) {
  require every c in zeros { c == '0' }
  claim value_of_digits(zeros, 10) == 0
}

proof fn point_reads_back(digits: [u8], point: Int, end: Int) {
  spec reading = Reading { digits: value_of_digits(digits[..end], 10), places: end - point }

  require are_digits(digits), 0 < point <= end <= digits.size

  claim if end == point { read_plain(digits[..point]) == reading }
  claim read_plain(digits[..point] + "." + digits[point..end]) == reading
}

proof fn mark_is_right(text: [u8], rounded: Rounded, places: Int, top: Int, bottom: Int) {
  require read_number(text) is some(reading)
    and reading.is_of(rounded.whole.value(), places, rounded.is_exact)
  require Reading { digits: rounded.whole.value(), places }.fits(top, bottom, not rounded.is_exact)
  claim if rounded.is_exact { shows(text, top, bottom) } else { shows("~" + text, top, bottom) }

  if read_number(text) is some(reading) and rounded.is_exact {
    dropped = places - reading.places
    big.exponents_add(10, reading.places, dropped)
    prove (reading.digits * bottom - top * power(10, reading.places)) * power(10, dropped) == 0
  }
}

proof fn shows_equal_ratios(text: [u8], number: Fraction, top: Int, bottom: Int) {
  require shows(text, number.top.value(), number.bottom.value()), number.is_ratio(top, bottom)
  claim shows(text, top, bottom)

  if read_number(if text.first() == '~' { text[1..] } else { text }) is some(reading) {
    unit = power(10, reading.places)
    error = reading.digits * number.bottom.value() - number.top.value() * unit
    errors_agree(error, number.bottom.value(), reading.digits * bottom - top * unit, bottom)
  }
}

proof fn errors_agree(error: Int, bottom: Int, other: Int, other_bottom: Int) {
  require bottom > 0, other_bottom > 0, error * other_bottom == other * bottom
  claim (error == 0) == (other == 0)
  claim if 2 * error.abs() <= bottom { 2 * other.abs() <= other_bottom }
}
