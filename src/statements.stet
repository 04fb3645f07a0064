// Splits a file into the statements that its designer sees, one for each line.

// Whether a `#` here is at the start of its line, or straight after a space or a tab.
spec fn may_begin_comment(line: [u8], at: Int) -> Bool {
  at == 0 or (0 < at <= line.size and line[at - 1] is ' ' | '\t')
}

// The statement is all of the line but its comment.
spec fn is_statement_of(statement: [u8], line: [u8]) -> Bool {
  end = statement.size
  line.starts_with(statement)
    and not statement.has('#')
    and (end == line.size or (line[end] == '#' and may_begin_comment(line, end)))
}

pub fn split(text: Str) -> List<Str> {
  // Nothing but a comment is ever dropped.
  claim if succeeds {
    result.size == text.lines().size
      and every at, line in text.lines() { is_statement_of(result[at], line) }
  }

  var statements = List<Str>()
  for line in text.lines() {
    (statement, _comment) = line.cut('#')
    statements.push(statement)
  }

  statements
}
