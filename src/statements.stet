// Splits a file into the statements that its designer sees, one for each line.

pub data Mistake { line: Int, message: Text }

// Whether a `#` here is at the start of its line, or straight after a space or a tab.
spec fn may_begin_comment(line: [u8], at: Int) -> Bool {
  at == 0 or (0 < at <= line.size and line[at - 1] is ' ' | '\t')
}

// The statement is all of the line but its comment.
spec fn is_statement_of(statement: [u8], line: [u8]) -> Bool {
  end = statement.size
  line.starts_with(statement)
    and not statement.has('#')
    and (end == line.size or (line[end] == '#' and may_begin_comment(line, end)))
}

spec fn is_misleading(line: [u8]) -> Bool {
  line.find('#') is some(at) and not may_begin_comment(line, at)
}

pub fn split(text: Str) -> List<Str> {
  // Nothing but a comment is ever dropped.
  claim if succeeds {
    result.size == text.lines().size
      and every at, line in text.lines() { is_statement_of(result[at], line) }
  }

  claim fails == any line in text.lines() { is_misleading(line) }

  var statements = List<Str>()
  for index, line in text.lines() {
    if complaint_about(line) is some(message) { fail Mistake { line: index + 1, message } }
    (statement, _comment) = line.cut('#')
    statements.push(statement)
  }

  statements
}

fn complaint_about(line: Str) -> Text? {
  claim (result is not none) == is_misleading(line)

  (statement, comment) = line.cut('#')
  if comment is not none and statement.bytes.last() is some(before) and before is not ' ' | '\t' {
    return "a # begins a comment only at the start of a line, or after a space or a tab"
  }

  none
}
