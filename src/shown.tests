fn agreement(text: Str, top: u64, bottom: u64) -> Agreement? {
  (try parse(text)).compare(Fraction.of(top, bottom))
}

test "a percentage is good to its last digit" {
  expect agreement("0.6%", 6, 1000) == :exact
  expect agreement("0.6%", each(u64(55), 64, 65), 10_000) == :rounded
  expect agreement("0.6%", 549, 100_000) == :overstated
  expect agreement("0.6%", 651, 100_000) == :understated
  expect agreement("0.60%", 64, 10_000) == :understated
}

test "a fraction has to be exact" {
  expect agreement("2/400", 1, 200) == :exact
  expect agreement("1/200", 164, 32_768) == :understated
}

test "nothing rounds to certain or impossible, or from it" {
  expect agreement("100%", 999_999, 1_000_000) == :overstated
  expect agreement("0%", 1, 1_000_000) == :understated
  expect agreement(each("1%", "0.001%"), 0, 1) == :overstated
  expect agreement("99%", 1, 1) == :understated
  expect agreement("100.0%", 1, 1) == :exact and agreement("0%", 0, 1) == :exact
}

test "only a chance is accepted" {
  expect parse(each("", "%", ".%", "5", "-5%", "1.2.3%", "100.1%", "3/2", "1/0", "1/", "1e3%"))
    is none
}
