// Splits a file into the statements that its designer sees, one for each line.

pub data Mistake { line: Int, message: Text }

fn is_invisible(c: Char) -> Bool {
  Int(c) is 0x00a0 | 0x00ad | 0x1680 | 0x180e | 0x2000..=0x200f | 0x202a..=0x202f | 0x205f..=0x206f
    | 0x3000 | 0xfeff
}

// An editor may show these as the end of a line.
fn is_line_break(c: Char) -> Bool {
  Int(c) is 0x000b | 0x000c | 0x000d | 0x0085 | 0x2028 | 0x2029
}

// Whether a `#` here is at the start of its line, or straight after a space or a tab.
spec fn may_begin_comment(line: [u8], at: Int) -> Bool {
  at == 0 or (0 < at <= line.size and line[at - 1] is ' ' | '\t')
}

// The statement is all of the line but its comment.
spec fn is_statement_of(statement: [u8], line: [u8]) -> Bool {
  end = statement.size
  line.starts_with(statement)
    and not statement.has('#')
    and (end == line.size or (line[end] == '#' and may_begin_comment(line, end)))
}

spec fn is_misleading(line: Str) -> Bool {
  (line.bytes.find('#') is some(at) and not may_begin_comment(line, at))
    or line.cut('#').0.char_list().any(c => is_invisible(c))
    or line.char_list().any(c => is_line_break(c))
}

// `lines` skips one byte order mark at the start of the text, and drops a CR only before an LF.
pub fn split(text: Str) -> List<Str> {
  // Nothing but a comment is ever dropped.
  claim if succeeds {
    result.size == text.lines().size
      and every at, line in text.lines() { is_statement_of(result[at], line) }
  }

  claim fails == any line in text.lines() { is_misleading(line) }

  var statements = List<Str>()
  for index, line in text.lines() {
    if complaint_about(line) is some(message) { fail Mistake { line: index + 1, message } }
    (statement, _comment) = line.cut('#')
    statements.push(statement)
  }

  statements
}

fn complaint_about(line: Str) -> Text? {
  claim (result is not none) == is_misleading(line)

  if first_char_where(line, c => is_line_break(c)) is some(c) {
    return "{code_of(c)} isn't allowed, even in a comment, since only LF or CR LF ends a line"
  }

  (statement, comment) = line.cut('#')
  if first_char_where(statement, c => is_invisible(c)) is some(c) {
    return "{code_of(c)} can't be seen, so it's only allowed in a comment"
  }

  if comment is not none and statement.bytes.last() is some(before) and before is not ' ' | '\t' {
    return "a # begins a comment only at the start of a line, or after a space or a tab"
  }

  none
}

fn first_char_where(text: Str, is_wanted: fn(Char) -> Bool) -> Char? {
  claim (result is not none) == text.char_list().any(is_wanted)

  for c in text.chars {
    if is_wanted(c) { return c }
  }

  none
}

fn code_of(c: Char) -> Text { "U+{Int(c).hex(4).upper_ascii()}" }
