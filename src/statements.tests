test "a comment begins a line, or follows a space or a tab" {
  expect split("#a\n## b#c\nd #e#f\ng\t#\nh") == ["", "", "d ", "g\t", "h"]
  expect split("a\n{each("b#", "b#c #d", "é#", "b\u{1b}#")}") fails Mistake { line: 2, .. }
}
