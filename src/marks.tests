// Each mark as its first column and then its shape, or its text in angle brackets.
fn described(row: Str) -> Text {
  marks = split_row(row).map(mark => match mark.content {
    :stroke(shape) => "{mark.start}:{shape.name}"
    :label(text) => "{mark.start}:<{text}>"
  })

  marks.join(" ")
}

test "lines and labels are told apart" {
  expect described("│  └── Homo sapiens ") == "0:upright 3:bottom_left 4:dash 7:<Homo sapiens>"
  expect described("`--+--Pan") == "0:bottom_left 1:dash 3:plus 4:dash 6:<Pan>"
  expect described("|?-Pan") == "0:upright 1:dash 3:<Pan>"
  expect described("") == ""
}

test "punctuation in a name isn't a line" {
  name = each("Aye-aye", "''Homo'' sp.", "?Pan", "CD4+ cell", "A/Ohio/1", "a_b: c", "[[Pan|chimp]]")
  expect described("--{name}") == "0:dash 2:<{name}>"
}

test "a line may go on after a label" {
  expect described("--Aves--+") == "0:dash 2:<Aves> 6:dash 8:plus"
  expect described("─ Aves ┤") == "0:dash 2:<Aves> 7:tee_left"
  expect described("-sp.-|") == "0:dash 1:<sp.> 4:dash 5:upright"
  expect described("95 ,-a") == "0:<95> 3:top_left 4:dash 5:<a>"
}

test "an unclosed bracket doesn't swallow a line" {
  expect described("a [1──┬") == "0:<a [1> 4:dash 6:tee_down"
  expect described("a [1--+") == "0:<a [1> 4:dash 6:plus"
}

test "a wide gap ends a label" {
  expect described("Homo  sapiens   apes") == "0:<Homo  sapiens> 16:<apes>"
}

test "columns are counted as a screen shows them" {
  expect described("鳥類─┐") == "0:<鳥類> 4:dash 5:top_right"
  expect described("e\u{301}─") == "0:<e\u{301}> 1:dash"
  expect described(" \t|\u{a0}\u{200e}|") == "8:upright 10:upright"
  expect described("a\u{1b}b") == "0:<ab>"
}

test "marks come in order and never overlap" (picks: List<u8>) {
  alphabet = " -+|`.?_[]a─┬鳥\t".char_list()
  marks = split_row(picks.map(pick => "{alphabet[Int(pick) % alphabet.size]}").join(""))
  for at in 1..marks.size {
    expect marks[at - 1].start < marks[at - 1].end <= marks[at].start
  }
}

test "each character of a row is in a label, or in a piece of line of its own shape" (
  picks: List<u8>,
) {
  alphabet = "  -+|`,'/?_[]:a7─┬".char_list()
  row = picks.map(pick => "{alphabet[Int(pick) % alphabet.size]}")
  marks = split_row(row.join(""))
  for column, character in row {
    expect character == " " or marks.any(mark => mark.start <= column < mark.end)
  }

  for mark in marks {
    covered = row[mark.start..mark.end]
    expect match mark.content {
      :label(text) => text == covered.join("")
      :stroke(shape) => covered.all(character => shape.characters.contains(character))
    }
  }
}

// Each # is markup that's five columns wide.
fn split_with_markup(row: Str) -> List<Mark> {
  glyphs = row.char_list().map(c => if c == '#' { Glyph.markup } else { Glyph.plain(c) })
  split(glyphs, List.filled_by(row.size + 1, at => at + 4 * row[..at].count("#")))
}

test "markup alone is no mark, and no gap" {
  expect split_with_markup("# -#`- # | #").map(mark => (mark.start, mark.end, mark.gap))
    == [(6, 7, 1), (12, 13, 0), (13, 14, 0), (21, 22, 1)]
}

test "markup beside a name takes up columns in its label, but is no part of its text" {
  [_, label, line] = split_with_markup("- # #Ho#mo # # sp. #--") else panic("there are three marks")
  expect label.content == :label("Homo   sp.")
  expect (label.start, label.name_end(), label.end, line.gap) == (2, 38, 44, 0)
}
