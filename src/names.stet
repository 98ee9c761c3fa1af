// The names of accounts, packages and virtual packages.

const name_bytes = ascii_set("abcdefghijklmnopqrstuvwxyz0123456789+-._")

// Words are separated by single spaces, as in "mail server". There are no capitals or accents, so
// two names that look alike are the same name.
fn is_name(text: Str) -> Bool {
  if text.is_empty() or text.size > 100 { return false }
  if not (text[0].is_letter() or text[0].is_digit()) { return false }
  text.split(' ').all(word => not word.is_empty() and word.bytes.all(byte => name_bytes.has(byte)))
}

pub type Name = Text
  where is_name(it),
    "must be 1 to 100 of a-z, 0-9, +, -, ., _ and single spaces, starting with a-z or 0-9"

expect ["libc6", "g++", "mail server", "0ad", "a".repeat(100)].all(text => is_name(text))

expect not ["", "Mail", "a  b", "a ", " a", "..", "a/b", "é", "a".repeat(101)].any(
  text => is_name(text)
)
