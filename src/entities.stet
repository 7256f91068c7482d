// Recognizes the HTML entities that stand for a character of a name.

// `end` is the position after its `;`.
pub data Entity { character: Char, end: Int }

const named: Map<Text, Char> = Map.of_pairs([
  ("nbsp", '\u{a0}'),
  ("thinsp", '\u{2009}'),
  ("ensp", '\u{2002}'),
  ("emsp", '\u{2003}'),
  ("dagger", '†'),
  ("amp", '&'),
  ("ndash", '–'),
  ("mdash", '—'),
  ("times", '×'),
])

const name_bytes = ascii_set_where(c => c is 'a'..='z' | 'A'..='Z' | '0'..='9' | '#')

pub fn entity_at(text: Str, at: Int) -> Entity? {
  if text.get(at) != '&' { return none }
  end = text.bytes.skip(at + 1, name_bytes)
  if text.get(end) != ';' { return none }

  name = text[at + 1..end]
  Entity { character: try (named.get(name) else numbered(name)), end: end + 1 }
}

fn numbered(name: Str) -> Char? {
  digits = try name.strip_prefix("#")
  code = match digits.get(0) {
    some('x' | 'X') => digits[1..].parse_digits(16)
    else => digits.parse_digits(10)
  }

  Char.of(try u32.of(try code))
}
