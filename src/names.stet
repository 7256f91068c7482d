// Decides when two labels name the same species.
import unicode
import ./tree { Species }

const tags: List<Text> = ["<i>", "</i>", "<b>", "</b>"]

// A label as a reader of the article sees it: without wiki italics and links, and with single
// spaces between its words. An arrowhead or a scrap of line before it is no part of it, and nor
// are its annotations: footnote marks, tags and branch lengths.
pub fn plain(label: Str) -> Text {
  bare = without_footnotes_and_tags(label)
  (_, name) = unicode.split_prefix_where(bare, is_end_of_branch)
  text = without_links(name).replace("'''", "").replace("''", "").replace("_", " ")
  unicode.words(before_annotations(text)).join(" ")
}

// The species that a plain name stands for, or none if it has no letter or digit. The signs for
// "extinct" and "uncertain" say something about a species, and don't make it another one, even
// after a branch length.
pub fn species(name: Str) -> Species? {
  unmarked = name.replace("†", "").replace("?", "").replace("()", "").replace("’", "'")
  bare = before_annotations(unmarked)
  if not bare.chars.any(c => unicode.is_letter(c) or unicode.is_digit(c)) { return none }
  unicode.name_key(unicode.words(bare).join(" "))
}

pub fn without_annotations(label: Str) -> Text {
  before_annotations(without_footnotes_and_tags(label))
}

// The text without the annotations and spaces at its end.
pub fn before_annotations(text: Str) -> Str {
  var rest = text
  loop {
    (trimmed, _) = unicode.split_suffix_where(rest, c => c.is_space())
    rest = before_tag(trimmed)
      else before_footnote(trimmed)
      else before_length(trimmed)
      else return trimmed
  }
}

pub fn is_branch_length(text: Str) -> Bool { before_length(text) == "" }

fn without_footnotes_and_tags(label: Str) -> Text {
  var text = ""
  for (at, character) in unicode.char_indices(label) {
    text.push_char(character)
    if character == '>' and before_tag(text) is some(rest) {
      text.truncate(rest.size)
    } else if before_footnote(text) is some(rest) {
      is_link = rest.ends_with("[") and label[at..].starts_with("]]")
      if not is_link { text.truncate(rest.size) }
    }
  }

  text
}

// Each of these returns none unless the text ends with what it's named for.
fn before_tag(text: Str) -> Str? {
  tag = try tags.first_where(tag => text.last_bytes(tag.size).equals_no_case_ascii(tag))
  text[..text.size - tag.size]
}

fn before_footnote(text: Str) -> Str? { before_digits(try text.strip_suffix("]"), "[") }

// A length has a point, an exponent or both, so `Coli:7` has none.
fn before_length(text: Str) -> Str? {
  whole = match before_exponent(text) {
    some(number) => before_digits(number, ".") else number
    none => try before_digits(text, ".")
  }

  before_digits(whole, ":")
}

fn before_exponent(text: Str) -> Str? {
  signed = try (before_digits(text, "-") else before_digits(text, "+") else before_digits(text, ""))
  signed.strip_suffix("e") else signed.strip_suffix("E")
}

// What comes before the `opener` and one or more digits that end the text.
fn before_digits(text: Str, opener: Str) -> Str? {
  (rest, digits) = unicode.split_suffix_where(text, c => c is '0'..='9')
  if digits.is_empty() { none } else { rest.strip_suffix(opener) }
}

fn is_end_of_branch(character: Char) -> Bool {
  character.is_space() or character is '>' | '→' | '►' | '▶' | '/' | '\\' | '`' | '.' | '·' | '…'
}

// Replaces each [[page]] or [[:page]] with its page, and each [[page|words]] with its words.
fn without_links(label: Str) -> Text {
  var text = "", rest = label
  while rest.cut_text("[[") is (before, some(opened))
      and opened.cut_text("]]") is (link, some(after)) {
    (page, words) = link.cut('|')
    text.add(before)
    text.add(words else (page.trim_start().strip_prefix(":") else page))
    rest = after
  }

  text + rest
}
