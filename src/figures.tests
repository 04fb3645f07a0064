test "an exact decimal has no mark" {
  expect percent(Fraction.of(6, 1000)) == "0.6%"
  expect percent(Fraction.of(0)) == "0%" and percent(Fraction.of(1)) == "100%"
  expect decimal(Fraction.of(123_456_789)) == "123456789"
  expect decimal(Fraction.of(1, 4_000_000_000_000)) == "2.5e-13"
}

test "a rounded decimal is marked, however close it is" {
  expect decimal(Fraction.of(2, 3)) == "~0.666667"
  expect percent(Fraction.of(999_999_999, 1_000_000_000)) == "~100.0000%"
  expect decimal(Fraction.of(1_000_000_001, 1_000_000_000)) == "~1.00000"
  expect decimal(Fraction.of(2_469_135, 2)) == "~1234568"
  expect decimal(Fraction.of(1, 3_000_000_000_000)) == "~3.33333e-13"
  expect decimal(Fraction.of(1, 1_000_000_000_001)) == "~1.000000e-12"
}

test "a change is measured against its base" {
  expect change(Fraction.of(1, 100), Fraction.of(3, 256)) == "up 17.1875%"
  expect change(Fraction.of(3), Fraction.of(2)) == "down ~33.3333%"
  expect change(Fraction.of(0), Fraction.of(0)) == "none"
  expect change(Fraction.of(0), Fraction.of(1)) == "up from 0"
}

type Bottom = u64 where it > 0

test "a decimal reads back as the same number unless it's marked" (top: u64, bottom: Bottom) {
  number = Fraction.of(top, bottom)
  text = decimal(number)
  (mantissa, exponent) = text.trim_prefix("~").cut_text("e-")
  (whole, after_point) = mantissa.cut('.')
  places = (after_point else "").size + ((exponent else "0").to_int() else panic("an exponent"))
  digits = Nat.parse_decimal("{whole}{after_point else ""}") else panic("digits")
  read_back = Fraction(digits, Nat.from_u64(10).pow(places))

  expect (read_back == number) == not text.starts_with("~")
  expect not number.mul(Fraction.of(5, 1_000_000)).is_below(read_back.distance(number))
}
