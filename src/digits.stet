// Reads the long numbers in a file of tables.
import big { Nat }

pub const max_count = 5_000

pub data TooMany {}

// Returns none unless the word is a whole number, and fails if it's one that's too long.
pub fn parse(word: Str) -> Nat? {
  if word.size > max_count and word.bytes.all(byte => byte.is_digit()) { fail TooMany {} }
  Nat.parse_decimal(word, max_count)
}
