import random
import unicode
import ./picture
import ./samples { SpeciesCount, annotated, annotation, drawn, one_of, random_tree, written }
import ./sketches { Style, between, cells, overwritten, sketch }
import ./tree { Tree }

fn traced(drawing: Str) -> Text {
  found = read_drawing(drawing) catch e {
    return "{e.place.line}:{e.place.column}: {e.problem.message()}"
  }

  written(found.tree)
}

const boxed = """
        ┌─ Human
     ┌──┤
     │  └─ Chimp
  ───┼──── Gorilla
     │
     ╰━━━━ Orangutan
  """

test "box characters" { expect traced(boxed) == "((human,chimp),gorilla,orangutan)" }

test "ASCII, with any line endings" {
  drawing = """
       ,--a
    ---+
       |--+--b
       |  |--c
       |  '--d
       `-----     e
    """
  expect traced(drawing) == "(a,(b,c,d),e)"
  expect traced("\u{feff}" + drawing.replace("\n", "\r\n")) == "(a,(b,c,d),e)"
}

test "a lone carriage return ends a row" { expect traced("-+--a\r |--b\n `--c") == "(a,b,c)" }

test "bends and names along a branch aren't forks" {
  drawing = """
    Amniota ─┬─ Aves ─┬─a
             │        └─b
             └──┐
                └───c
    """
  expect traced(drawing) == "((a,b),c)"
  expect traced("-+".repeat(5000) + "-a") == "a"
}

test "inner names with a letter are listed, with the tips beyond them" {
  drawing = """
    Amniota
    |--95--+--Homo -- Man -- humans
    |      `--<b>0.9</b>--Pan
    `--Aves[3]
       |--Pigeon
       `--†--Dodo
    """
  found = read_drawing(drawing)
  listed = found.inner_names.map(name => {
    beyond = found.tree.tips()[name.first_tip..name.end_tip].join(" ")
    "{name.place.line}:{name.place.column} {name.spelling}: {beyond}"
  })

  expect listed == [
    "1:1 Amniota: humans pan pigeon dodo",
    "2:11 Homo: humans",
    "2:19 Man: humans",
    "4:4 Aves: pigeon dodo",
  ]
}

test "an outline, whose forks hang from their names" {
  drawing = """
    Hominidae
    ├── Pongo
    │   └── P. abelii
    └── Homininae
       │
       ├── Gorilla
       └── Hominini
             ├── Pan
             └── Homo
    """
  expect traced(drawing) == "(p. abelii,(gorilla,(pan,homo)))"
  expect read_drawing(drawing).stray_text.is_empty()
}

test "named and unnamed forks together" {
  drawing = """
    --o Dinosauria
      |--Ornithischia
      |  +--Stegosaurus
      |  +--Triceratops
      `--+--Diplodocus
         |?-Eoraptor
         `--Theropoda +--Allosaurus
                      `--Aves
    """

  // Only a corner shows that the line from Ornithischia ends before the next fork begins.
  expect traced(drawing)
    == "3:6: this branch could hang from the name above, or belong to the fork below"
  expect traced(drawing.replace("+--Triceratops", "`--Triceratops"))
    == "((stegosaurus,triceratops),(diplodocus,eoraptor,(allosaurus,aves)))"
}

test "a fork with its own stem doesn't hang from the tip above it" {
  expect traced("+--aaaa\n`---+-b\n    `-c") == "(aaaa,(b,c))"
}

test "a number in place of a plus doesn't pass for an outline" {
  drawing = """
    +--Gibbon
    |  +--a
    +--1
       +--b
    """
  expect traced(drawing)
    == "2:4: this branch could hang from the name above, or belong to the fork below"
  expect traced(drawing.replace("Gibbon", "2")) == traced(drawing)
  expect traced("+--0.9\n|  +--a\n|  +--b\n+--1\n   +--c\n   +--d") == "((a,b),(c,d))"
  expect traced(drawing.replace("+--a", "`--a")) == "(a,b)"
  expect traced("--Apes\n  +--a\n  +--b\n  95") == "(a,b)"
}

test "a support value in place of a plus doesn't pass for an outline" {
  expect traced("+--Gibbon\n|  +--a\n+--{each("0.9", "95%", "95/100")}\n   +--b")
    == "2:4: this branch could hang from the name above, or belong to the fork below"
}

test "a fork of two with any number for its plus is refused" (whole: u8, part: u8) {
  number = each("{whole}", "{whole}.{part}", "0,{part}", "{whole}%", "{whole}/0.{part}")
  tip = each("Gibbon", "7", "2.3.4")
  expect read_drawing("+--{tip}\n|  +--a\n+--{number}\n   +--b") fails Refusal {
    problem: :two_readings,
    ..,
  }

  // With no line going on from it, it's only the next tip of an outline.
  expect traced("+--Apes\n|  +--a\n|  +--b\n+--{number}") == "((a,b),{number})"
}

test "two lines can't leave one name" {
  expect traced("root--a\n`-b") == "2:1: this part isn't joined to the tree that begins before it"
}

test "branches of underscores" {
  drawing = """
             ______ Homo_sapiens
      ______|
     |      |______ Pan
    _|
     |_____________ Gorilla
     |    _________ Pongo
     |____|
          |________ Sivapithecus
    """
  expect traced(drawing) == "((homo sapiens,pan),gorilla,(pongo,sivapithecus))"
}

test "an underscore beside a sign doesn't cut a name short" {
  expect traced("-+-Aves_+_Crocodilia\n +-CD4+_cell\n +-Homo_?_erectus\n +-Flu_-_H1N1")
    == "(aves + crocodilia,cd4+ cell,homo erectus,flu - h1n1)"
}

test "a name is the same species with underscores for its spaces" (picks: List<u8>) {
  words = ["erectus", "sp.", "+", "-", "=", "?", "†", "/", ":", "CD4+", "K-12", "'Red'", "(x)"]
  name = "Homo" + picks.map(pick => " {words[Int(pick) % words.size]}").join("")
  expect traced("--{name.replace(" ", "_")}") == traced("--{name}")
}

test "slashes for corners, beside the upright line or on it" {
  drawing = """
          /-a
       /-|
      |  |--b
    --|  |
      |   \\-c
      |
      |  /--d
       \\-+
         \\--e
    """
  expect traced(drawing) == "((a,b,c),(d,e))"
  expect traced("    /-a\n--|\n   \\-b") == "1:5: this line leads nowhere"
}

test "forks that touch are parted, if there's only one way" {
  expect traced("+-+-a\n| +-b\n+-+-c\n  +-d") == "((a,b),(c,d))"
  drawing = """
      +-a
    +-+
    | +-b
    | +-c
    +-+
    | +-d
    | +-e
    +-+
      +-f
    """
  expect traced(drawing) == "((a,b),(c,d),(e,f))"

  // Either fork could have x.
  expect traced("+-+-a\n| +-b\n| +-x\n+-+-c\n  +-d")
    == "4:3: a second line leads into this fork from the left"
}

test "a name that touches another fork is neither made a species nor lost" {
  doubt = "this name could be a tip, or lead into the line on its right"
  stacked = """
    -+--Apes +--a
     |       +--b
     +--Aves +--c
             +--d
    """
  expect traced(stacked) == "3:5: {doubt}"
  expect traced(stacked.replace("b\n", "b\n |\n")) == "((a,b),(c,d))"
  expect traced("-+----+--a\n |    +--b\n +--95+--c\n      +--d") == "3:5: {doubt}"
  expect traced("-+-- Human |\n +-- Chimp |-- Apes\n +-- Gorilla") == "2:6: {doubt}"
  expect traced("  __ a __ b\n_|____|__ c") == "1:6: {doubt}"

  // One fork of two is all that this can be.
  expect traced(" +-a +-b\n-+---+-c") == "(a,(b,c))"
}

test "a fork doesn't hang from the name above if its first branch is beside another" {
  drawing = """
    -+--Mosasauridae
     |         |
     `-- Aves  +--a
               `--b
    """
  expect traced(drawing.replace("Aves  +", each("Aves  +", "95    |", "Avian ├")))
    == "3:12: this branch could hang from the name above, or belong to the name on its left"

  // A note isn't a name, and a later branch may have a tip beside it.
  expect traced("--Mosasauridae\nnote  +--a\n      `--b") == "(a,b)"
  expect traced("-+--Mosasauridae\n |      +--a\n `--c   `--b") == "((a,b),c)"
}

test "an inner name doesn't begin with a joint and a short branch" {
  form = each("--#\n  `- a", "--#--a")
  expect traced(
    form.replace("#", each("o- Pan", "95%- Pan", "0.9– ''Pan''", "o-_Pan", "7[1]- Pan"))
  ) == "1:3: this name seems to begin with a fork, and the branch to a tip"
  expect traced(form.replace("#", each("T-cell", "Rh- types", "B - types", "B? types"))) == "a"
  expect traced("-+- B- type\n `- 1- Pan") == "(b- type,1- pan)"
}

test "two branches that leave one piece both count when forks are parted" {
  drawing = """
         __a
     ___|_ b
    -|  +-- x
     |__+-- c
        +-d
    """

  // Either fork could have x.
  expect traced(drawing) == "4:5: a second line leads into this fork from the left"
  expect traced("     __a\n ___|_ b\n-|__+-- c\n    +-d") == "((a,b),(c,d))"
}

test "with a plus at every joint, a tree is read right or refused" (seed: Int, size: SpeciesCount) {
  var rng = random.new(seed)
  widest = each(2, 4)
  whole = random_tree(edit rng, size, widest)
  var drawing = drawn(whole).replace("─", "-").replace("│", "|")
  for joint in ["┬", "├", "└"] { drawing = drawing.replace(joint, "+") }
  found = read_drawing(drawing) catch e {
    expect widest > 2 and e.problem == :second_stem
    return
  }

  expect found.tree == whole
}

test "lines may be packed tightly" {
  expect traced("┬┬a\n│└b\n└c") == "((a,b),c)"
  expect traced(" ┌─a ┌─b\n─┴───┴─c") == "(a,(b,c))"
}

test "text that no line reaches is noted, and is no species" {
  found = read_drawing("  ,--a\n95|90\n--+--b\nFigure 1")
  expect written(found.tree) == "(a,b)"
  expect found.stray_text.map(stray => "{stray.place.line}:{stray.place.column} {stray.text}")
    == ["2:1 95", "2:4 90", "4:1 Figure 1"]
}

test "a tab parts a name from its note, however narrow it is" {
  expect traced("-+-Pan\tchimps\n `-b") == "(pan,b)"
}

test "a species and its note are the same in any column" (length: u8) {
  found = read_drawing("-{"-".repeat(length)} Pan{each("\t", " \t", "\t ", "   ")}chimps")
  expect found.tree == :tip("pan") and found.stray_text is [note] and note.text == "chimps"
}

test "a species is the same however its branch ends" (length: u8) {
  ending = each(".", " .", "·", "…").repeat(length) + each("", ">", "→", "►", "▶")
  expect traced("--{ending}{each("", " ")}P. paniscus") == "p. paniscus"
}

test "a note that points at a tip isn't its species" {
  expect traced("-+- Human <-- us\n `- Pan")
    == "1:5: this name could be a tip, or lead into the line on its right"
}

test "text that would hide a branch is refused" {
  expect traced("  ,- a\n--+- b\n95`- c") == "3:1: this text seems to run into a branch"
  expect traced("95 _ a\n  |_ b\n__|_ c") == "1:1: this text seems to run into a branch"
  expect traced("95/-a\n-|--b\n  \\-c") == "1:1: this text seems to run into a branch"
  expect traced("---+- a\n   +- b\n" + each("Fig. 1", "Aye-aye", "See tree_1")) == "(a,b)"
  expect traced("My_tree\n  |- a\n  `- b") == "(a,b)"
}

test "a name that would hide a joint is refused" {
  drawing = """
    -+--Gibbon
     |    +--a
     +--95+
          +--b
    """
  expect traced(drawing.replace("95+", each("95+", "95!", "95:", "A +")))
    == "3:5: this text seems to run into a branch"
  expect traced("+--Gibbon\n!    +--a\n! 95 !\n+----+--b")
    == "3:3: this text seems to run into a branch"
  expect traced("--95{each(",", ":", "!")}- a\n    `- b")
    == "1:3: this text seems to run into a branch"
  expect traced("+--+--a\n|  +--b\n`-{each("x+y", "x: y", "CD4+")}").starts_with("((a,b),")
  expect traced("Aves:\n    |- a\n    `- b") == "(a,b)"
  expect traced("Aves:[3]\n    |- a\n    `- b") == "(a,b)"
}

test "a broken drawing is refused, with the place" {
  expect traced(each("", "just words")) == "1:1: there's no drawn tree here"
  expect traced("─┬─a\n └──") == "2:3: this line leads nowhere"
  expect traced("─┬─a\n ├─b") == "2:2: this line leads nowhere"
  expect traced("─┬─aaa\n   └─b") == "1:2: this line leads nowhere"
  expect traced("-+-a\n +-b\n |") == "3:2: this line leads nowhere"
  expect traced(" |\n-+-a\n +-b") == "1:2: this line leads nowhere"
  expect traced("-+-a\n `-+") == "2:4: this line leads nowhere"
  expect traced("-+-a\n\n `-b") == "3:2: this part isn't joined to the tree that begins before it"
  expect traced("┬─┬─a\n└─┴─b") == "2:3: a second line leads into this fork from the left"
  expect traced("┬─a\n└─ ...") == "2:4: this tip's name has no letter or digit"
  expect traced("┬─pan\n└─''Pan''") == "2:3: \"Pan\" is at more than one tip"
}

test "of several flaws, the kind decides which is reported, and then the place" {
  loose_end = "-+-a\n `--"
  two_readings = "+--Gibbon\n|  +--a\n+--1\n   +--b"
  doubtful_tip = "-+- Human <-- us\n `- Pan"
  text_on_branch = "  ,- a\n--+- b\n95`- c"
  two_names = "-+--Mosasauridae\n `-- Aves  +--a\n           `--b"
  fork_in_name = "--o- Pan--a"
  ranks: List<List<Text>> = [
    [loose_end],
    [two_readings, doubtful_tip],
    [text_on_branch],
    [two_names, fork_in_name],
  ]

  (upper_rank, lower_rank) = (each(0..4), each(0..4))
  for upper in ranks[upper_rank] {
    for lower in ranks[lower_rank] {
      lower_alone = "\n".repeat(upper.lines().size + 1) + lower
      expect traced("{upper}\n\n{lower}")
        == traced(if upper_rank <= lower_rank { upper } else { lower_alone })
    }
  }
}

test "a species at any two tips is refused, however it's spelled" (seed: Int, size: SpeciesCount) {
  var rng = random.new(seed)
  whole = random_tree(edit rng, size)
  tips = whole.tips()
  second = 1 + rng.below(size - 1)
  var spellings = Map.of(tips, species => (species, species))
  spellings[tips[rng.below(second)]] = "Homo erectus"
  spellings[tips[second]] = each("Homo erectus", "†''HOMO_erectus''", "[[Java Man|Homo  erectus]]?")
  expect read_drawing(picture.draw(whole, spellings)) fails Refusal {
    place,
    problem: :repeated_species(_),
  } and place.line == second + 1
}

test "with one piece of line damaged, a drawing is read right or refused" (
  seed: Int,
  size: SpeciesCount,
) {
  var rng = random.new(seed)
  whole = random_tree(edit rng, size)
  original = drawn(whole).char_list()
  damage = " -+|/\\_`─│┬┴├┤└┌┼┐┘".char_list()
  for at, character in original {
    if character is not '─'..='╿' { continue }
    var damaged = copy original
    damaged[at] = one_of(edit rng, damage)
    found = read_drawing(damaged.map(c => "{c}").join("")) catch _ { continue }
    expect found.tree.groups().sorted() == whole.groups().sorted()
  }
}

type Styles = List<Style> where 1 <= it.size <= 4

test "a tree in any layout is read as it's drawn, or refused if it's crowded" (
  seed: Int,
  size: SpeciesCount,
  styles: Styles,
) {
  var rng = random.new(seed)
  for _ in 0..10 {
    whole = random_tree(edit rng, size)
    page = sketch(edit rng, whole, styles)
    found = read_drawing(page.rows.join("\n")) catch e {
      expect page.is_crowded and e.problem is :second_stem | :two_readings | :loose_end
      expect cells(page.rows[e.place.line - 1])[e.place.column - 1] is "+" | "|" | "!" | ":"
      continue
    }

    expect found.tree == whole and found.stray_text.is_empty()
  }
}

// These are all as wide, so that neighboring forks line up and touch.
const arm_ends: List<Text> = ["-----", "---95", "-0.9 ", " Aves", "Aves ", "鳥類 "]

test "with names right against their forks, any layout is read right or refused" (
  seed: Int,
  size: SpeciesCount,
  styles: Styles,
) {
  var rng = random.new(seed)
  for _ in 0..10 {
    whole = random_tree(edit rng, size)
    page = sketch(edit rng, whole, styles, arm_ends: arm_ends).rows.join("\n")
    for joint in ["+", "!", ":", "¦"] {
      found = read_drawing(page.replace("95+", "95{joint}")) catch _ { continue }
      expect found.tree == whole
    }
  }
}

// The tips are long enough to reach over the forks in the next row.
fn with_long_tips(whole: Tree) -> Tree {
  whole.renamed(Map.of(whole.tips(), tip => (tip, "{tip} of the longest kind")))
}

// Whether the line after this text goes on upward. The name could then be a tip beside an outline.
fn is_beside_later_row(rows: [Text], named: Str) -> Bool {
  for at in 1..rows.size {
    for column, cell in cells(rows[at - 1]) {
      is_after_name = between(rows[at], column - named.size, column).join("") == named
      if is_after_name and "+|!:├┣╠│┃║".contains(cell) { return true }
    }
  }

  false
}

test "with any gap between a name and its fork, any layout is read right or refused" (
  seed: Int,
  size: SpeciesCount,
  styles: Styles,
) {
  var rng = random.new(seed)
  for _ in 0..30 {
    whole = with_long_tips(random_tree(edit rng, size))
    named = " Aves{" ".repeat(rng.below(5))}"
    rows = sketch(edit rng, whole, styles, arm_ends: ["-", "--", named]).rows
    if named.ends_with("  ") and is_beside_later_row(rows, named) { continue }
    found = read_drawing(rows.join("\n")) catch _ { continue }
    expect found.tree == whole
  }
}

test "with a letter or a number for any joint, a tree is refused" (seed: Int, size: SpeciesCount) {
  var rng = random.new(seed)
  whole = random_tree(edit rng, size)
  line = each("-", "–", "=")
  var drawing = drawn(whole).replace("── ", "─ ").replace("─", line)
  for (box, ascii) in [("│", "|"), ("├", "|"), ("└", "`"), ("┬", "+")] {
    drawing = drawing.replace(box, ascii)
  }

  for at, byte in drawing.bytes {
    if byte != '+' { continue }
    joint = one_of(edit rng, ["o", "X", "é", "7", "95", "0.9"])
    expect read_drawing("{drawing[..at]}{joint}{drawing[at + 1..]}") fails Refusal { .. }
  }
}

// The rows of a drawing that has to be read, with a blank one before and after.
fn uncrowded_rows(edit rng: random.Rng, whole: Tree, styles: [Style]) -> List<Text> {
  loop {
    page = sketch(edit rng, whole, styles)
    if not page.is_crowded { return [""] + page.rows + [""] }
  }
}

test "any mixture of line endings gives the same tree" (seed: Int, styles: Styles) {
  var rng = random.new(seed), page = ""
  whole = random_tree(edit rng, 5)
  endings = ["\n", "\r\n", "\r\r\n", "\r", "\u{b}", "\u{85}", "\u{2028}", "\u{2029}"]
  for row in uncrowded_rows(edit rng, whole, styles) { page += row + one_of(edit rng, endings) }

  expect traced(page) == written(whole)
}

fn is_blank(columns: [Text]) -> Bool { columns.all(cell => cell == " ") }

test "notes in any layout are all reported, and change nothing" (
  seed: Int,
  size: SpeciesCount,
  styles: Styles,
) {
  var rng = random.new(seed), notes = List<StrayText>()
  whole = random_tree(edit rng, size)
  var rows = uncrowded_rows(edit rng, whole, styles)
  for _ in 0..2 * rows.size {
    (row, column) = (rng.below(rows.size), rng.below(40))
    text = one_of(edit rng, ["95", "0.98", "*", "?", "Fig. 1: apes", "non-avian", "(see [[a|b]])"])
    if not is_blank(between(rows[row], column - 3, column + text.size + 3)) { continue }

    rows[row] = overwritten(rows[row], column, text)
    notes.push(StrayText { place: Place { line: row + 1, column: column + 1 }, text })
  }

  found = read_drawing(rows.join("\n"))
  expect found.tree == whole
  expect found.stray_text == notes.sorted_by(note => (note.place.line, note.place.column))
}

test "with an arrow pointing at any tip, any layout is refused" (seed: Int, styles: Styles) {
  var rng = random.new(seed)
  whole = random_tree(edit rng, 5)
  page = sketch(edit rng, whole, styles).rows.join("\n")
  tip = "s{rng.below(5)}"
  for arrow in ["<--", "<==", "<─", "←──", "◄──", "◀━"] {
    noted = page.replace(tip, "{tip}{" ".repeat(rng.below(5))}{arrow} new")
    expect read_drawing(noted) fails Refusal { .. }
  }
}

// Whether text here would be part of a name, or have a level line lead to it.
fn would_be_name(row: Str, column: Int) -> Bool {
  is_after_line = ["-", "=", "_", "─", "━", "═"].any(
    line => between(row, 0, column).join("").trim_end().ends_with(line)
  )
  nearby = between(row, column - 4, column + 4).join("")
  is_after_line
    or nearby.contains("''")
    or nearby.chars.any(c => unicode.is_letter(c) or c is '0'..='9' | '[' | ']')
}

test "a note that touches the lines is reported, or the drawing is refused" (
  seed: Int,
  styles: Styles,
) {
  var rng = random.new(seed)
  whole = random_tree(edit rng, 5)
  rows = uncrowded_rows(edit rng, whole, styles)
  for _ in 0..30 {
    row = rng.below(rows.size)
    column = rng.below(cells(rows[row]).size + 4)
    if not is_blank(between(rows[row], column, column + 1)) or would_be_name(rows[row], column) {
      continue
    }

    found = read_with_row(rows, row, overwritten(rows[row], column, "*")) else continue
    expect found.tree == whole
    expect found.stray_text is [note] and note.text.contains("*") and note.place.line == row + 1
  }
}

fn read_with_row(rows: [Text], at: Int, row: Str) -> Drawing? {
  var edited = copy rows
  edited[at] = row
  read_drawing(edited.join("\n")) catch _ { return none }
}

test "a row that has slipped onto another line is read as it's now drawn" {
  drawing = """
     __a
    | /-- b
    |_+- c
      \\-- d
    """
  expect traced(drawing) == "(a,(b,c,d))"
  expect traced(drawing.replace(" \\", "\\")) == "(a,(b,c),d)"
}

// These drawings have enough room that the row can't land on another line.
test "with a row that has slipped sideways, any layout is read right or refused" (
  seed: Int,
  styles: Styles,
) {
  var rng = random.new(seed)
  whole = random_tree(edit rng, 5)
  rows = sketch(edit rng, whole, styles, room: 1).rows.map(row => " {row}")
  for at, row in rows {
    for slipped in [" {row}", "{row[1..]}"] {
      if read_with_row(rows, at, slipped) is some(found) { expect found.tree == whole }
    }
  }
}

// A gap can take the whole of a short branch, and then no line leads to its species.
test "a gap in a line loses no species in silence, and regroups none" (seed: Int, styles: Styles) {
  var rng = random.new(seed)
  whole = random_tree(edit rng, 5)
  rows = uncrowded_rows(edit rng, whole, styles)
  for at, row in rows {
    for column, cell in cells(row) {
      if not cell.chars.any(c => c is '─'..='╿' or "-=_|!:+,.`/\\".contains("{c}")) { continue }
      found = read_with_row(rows, at, overwritten(row, column, " ")) else continue
      reached = whole.tips().filter(
        species => not found.stray_text.any(
          stray => stray.place.line == at + 1 and stray.text.ends_with(species)
        )
      )
      expect found.tree == whole.trimmed(Set.of(reached))
    }
  }
}

test "a fork doesn't hang from the annotations of the tip above it" {
  drawing = """
    +--Frog
    |       +--a
    +-------+--b
            +--c
    """
  expect traced(drawing.replace("Frog", each("Frog[1]", "Frog:0.12", "Frog :0.12")))
    == "(frog,(a,b,c))"

  // The tag pushes the name itself over the fork, as if an outline hung from it.
  expect traced(drawing.replace("Frog", "<i>Frog</i>"))
    == "2:9: this branch could hang from the name above, or belong to the fork below"
  expect traced("Aves[3]\n     |--a\n     `--b") == "(a,b)"
}

test "the colon of a branch length isn't a line" {
  expect traced("-+--Rh-:0.12\n `--Rh+:0.12") == "(rh-,rh+)"
  expect traced("-+--Rh-:1e-05\n `--Rh+:1E5") == "(rh-,rh+)"
  expect traced("-+--Rh-:1.5e\n `--Rh+:2e+10x") == "(rh-:1.5e,rh+:2e+10x)"
  expect traced("Rh-:--a\n   `--b") == "(a,b)"
}

test "an annotated number in place of a plus doesn't pass for an outline" {
  expect traced("+--Gibbon\n|  +--a\n+--{each("95[1]", "<b>95</b>", "95:0.12")}\n   +--b")
    == "2:4: this branch could hang from the name above, or belong to the fork below"
}

test "any layout is read the same with annotations after its tips" (seed: Int, styles: Styles) {
  var rng = random.new(seed)
  for ending in ["", "-", "+", "=", ".", "?", ":", "'"] {
    whole = random_tree(edit rng, 10)
    var page = sketch(edit rng, whole, styles).rows.join("\n"), noted = page
    for tip in whole.tips() {
      page = page.replace(tip, tip + ending)
      annotations = List.filled_by(1 + rng.below(3), _ => annotation(edit rng))
      noted = noted.replace(tip, tip + ending + annotations.join(""))
    }

    found = read_drawing(page) catch _ { continue }
    expect traced(noted) == written(found.tree)
  }
}

test "a number in place of a plus is refused however it's annotated" (seed: Int) {
  var rng = random.new(seed)
  number = annotated(edit rng, each("7", "0.95", "95%"))
  expect read_drawing("+--Gibbon\n|  +--a\n+--{number}\n   +--b") fails Refusal {
    problem: :two_readings,
    ..,
  }
}
