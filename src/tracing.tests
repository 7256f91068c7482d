import ./samples { written }

fn traced(drawing: Str) -> Text {
  found = read_drawing(drawing) catch e {
    return "{e.place.line}:{e.place.column}: {e.problem.message()}"
  }

  written(found.tree)
}

const boxed = """
        ┌─ Human
     ┌──┤
     │  └─ Chimp
  ───┼──── Gorilla
     │
     ╰━━━━ Orangutan
  """

test "box characters" { expect traced(boxed) == "((human,chimp),gorilla,orangutan)" }

test "ASCII, with any line endings" {
  drawing = """
       ,--a
    ---+
       |--+--b
       |  |--c
       |  '--d
       `-----     e
    """
  expect traced(drawing) == "(a,(b,c,d),e)"
  expect traced("\u{feff}" + drawing.replace("\n", "\r\n")) == "(a,(b,c,d),e)"
}

test "bends and names along a branch aren't forks" {
  drawing = """
    Amniota ─┬─ Aves ─┬─a
             │        └─b
             └──┐
                └───c
    """
  expect traced(drawing) == "((a,b),c)"
  expect traced("-+".repeat(5000) + "-a") == "a"
}

test "lines may be packed tightly" {
  expect traced("┬┬a\n│└b\n└c") == "((a,b),c)"
  expect traced(" ┌─a ┌─b\n─┴───┴─c") == "(a,(b,c))"
}

test "text that no line reaches is noted, and is no species" {
  found = read_drawing("  ,--a\n95|90\n--+--b\nFigure 1")
  expect written(found.tree) == "(a,b)"
  expect found.stray_text.map(stray => "{stray.place.line}:{stray.place.column} {stray.text}")
    == ["2:1 95", "2:4 90", "4:1 Figure 1"]
}

test "a broken drawing is refused, with the place" {
  expect traced(each("", "just words")) == "1:1: there's no drawn tree here"
  expect traced("─┬─a\n └──") == "2:3: this line leads nowhere"
  expect traced("─┬─a\n ├─b") == "2:2: this line leads nowhere"
  expect traced("─┬─aaa\n   └─b") == "1:2: this line leads nowhere"
  expect traced("-+-a\n +-b\n |") == "3:2: this line leads nowhere"
  expect traced(" |\n-+-a\n +-b") == "1:2: this line leads nowhere"
  expect traced("-+-a\n `-+") == "2:4: this line leads nowhere"
  expect traced("-+-a\n\n `-b") == "3:2: this part isn't joined to the tree that begins before it"
  expect traced("┬─┬─a\n└─┴─b") == "2:3: a second line leads into this fork from the left"
  expect traced("┬─a\n└─ ...") == "2:4: this tip's name has no letter or digit"
  expect traced("┬─pan\n└─''Pan''") == "2:3: \"Pan\" is at more than one tip"
}
