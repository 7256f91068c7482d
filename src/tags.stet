// Recognizes HTML tags.

pub type Role = opens | closes | stands_alone

// Its name is in lower case, and `end` is the position after its `>`.
pub data Tag { name: Text, role: Role, end: Int }

const name_bytes = ascii_set_where(c => c is 'a'..='z' | 'A'..='Z' | '0'..='9')
const blanks = ascii_set(" \t\n")
const unquoted_bytes = ascii_set_where(c => c is not ' ' | '\t' | '\n' | '<' | '>')

// The name of the tag that seems to begin here, whether or not it has an end.
pub fn name_at(text: Str, at: Int) -> Text? {
  if text.get(at) != '<' { return none }
  first = if text.get(at + 1) == '/' { at + 2 } else { at + 1 }
  if not (try text.get(first)).is_letter() { return none }
  end = text.bytes.skip(first, name_bytes)
  if text.get(end) is some(' ' | '\t' | '\n' | '/' | '>') {
    text[first..end].lower_ascii()
  } else {
    none
  }
}

// Prose such as `x <y` mustn't take in a tree on its way to some later `>`. So outside its values,
// a tag has no part of a template, and no row that begins as a drawing's does.
pub fn tag_at(text: Str, start: Int) -> Tag? {
  name = try name_at(text, start)
  var at = start + 1
  loop {
    match try text.get(at) {
      '>' => break
      '<' | '|' | '{' | '}' => return none
      '=' => at = value_end(text, text.bytes.skip(at + 1, blanks))
      '\n' => {
        at = text.bytes.skip(at, blanks)
        if (try text.get(at)) is not 'a'..='z' | 'A'..='Z' | '/' | '>' { return none }
      }
      else => at += 1
    }
  }

  role: Role = if text[start + 1] == '/' {
    :closes
  } else if text[at - 1] == '/' {
    :stands_alone
  } else {
    :opens
  }

  Tag { name, role, end: at + 1 }
}

// A quote that isn't closed in its row, and before the next tag, is an ordinary character.
fn value_end(text: Str, start: Int) -> Int {
  if text.get(start) is some(quote) and quote is '"' | '\'' {
    rest = text.bytes[start + 1..]
    if rest.find_where(c => c == quote or c is '<' | '\n') is some(size) and rest[size] == quote {
      return start + size + 2
    }
  }

  text.bytes.skip(start, unquoted_bytes)
}
