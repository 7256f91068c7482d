// Decides when two labels name the same species.
import unicode
import ./tree { Species }

// A label as a reader of the article sees it: without wiki italics and links, and with single
// spaces between its words. An arrowhead or a scrap of line before it is no part of it.
pub fn plain(label: Str) -> Text {
  (_, name) = unicode.split_prefix_where(label, is_end_of_branch)
  text = without_links(name).replace("'''", "").replace("''", "").replace("_", " ")
  unicode.words(text).join(" ")
}

// The species that a plain name stands for, or none if it has no letter or digit. The signs for
// "extinct" and "uncertain" say something about a species, and don't make it another one.
pub fn species(name: Str) -> Species? {
  if not name.chars.any(c => unicode.is_letter(c) or unicode.is_digit(c)) { return none }
  unmarked = name.replace("†", "").replace("?", "").replace("()", "")
  unicode.name_key(unicode.words(unmarked).join(" "))
}

fn is_end_of_branch(character: Char) -> Bool {
  character.is_space() or character is '>' | '→' | '►' | '▶' | '/' | '\\' | '`' | '.' | '·' | '…'
}

// Replaces each [[page]] with its page, and each [[page|words]] with its words.
fn without_links(label: Str) -> Text {
  var text = "", rest = label
  while rest.cut_text("[[") is (before, some(opened))
      and opened.cut_text("]]") is (link, some(after)) {
    (page, words) = link.cut('|')
    text.add(before)
    text.add(words else page)
    rest = after
  }

  text + rest
}
