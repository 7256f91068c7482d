import ./samples { written }
import ./source { Source }

fn block_of(text: Str) -> Block? {
  markup = Markup(Source(text))
  Block.at(markup, Span { start: 0, end: markup.source.text.size })
}

fn drawing_of(rows: [Str]) -> Drawing {
  (block_of(rows.join("\n")) else panic("the rows have a drawn tree")).read()
}

fn traced(rows: [Str]) -> Text { written(drawing_of(rows).tree) }

test "text without branches is prose" {
  prose = each(
    "",
    "Dental formula 2.1.2.3",
    "Few agree -- see below.",
    "- apes\n- monkeys",
    "x += 1",
    "+---+---+\n| a | b |\n+---+---+",
    "<!-- --+--a\n`--b --> a <span title=\"--+--a +--b\">",
  )
  expect block_of(prose) is none
  expect block_of(each("-+-a\n `-b", "-+-a\n `--", "-+-a\n   `-b")) is not none
}

test "markup keeps its columns, and is never a line" {
  inner =
    each(`<ref>--|</ref>`, `<!--  |--x -->`, `{{efn|--+--x}}`, `[[File:ab|--]]`, `<b id="-|--x">`)
  expect traced([`-+--a#--+--b#`.replace("#", inner), " |                   `--c", " `--d"])
    == "((b,c),d)"
  expect traced(["-+--a", " |   {inner}", " `-{inner}-     d"]) == "(a,d)"
}

test "markup is no gap in a name" {
  name = each(`Rock&nbsp;dove`, `Rock <br /> dove`, `{{nowrap|Rock}}<ref>x</ref> {{a}} {{b}} dove`)
  expect traced(["-+--{name}", " `--b"]) == "(rock dove,b)"
}

test "an outline may hang from a name's markup" {
  drawing = drawing_of([each(`{{extinct}} Aves`, `<small>Aves</small>`), "|--a", "`--b"])
  expect drawing.inner_names.map(name => name.spelling) == ["Aves"]
    and drawing.stray_text.is_empty()
}

test "markup of several lines doesn't cut a drawing, and places are the article's" {
  drawing = drawing_of([
    `-+--Homo{{efn|a`,
    `b}} erectus--x   note`,
    `<!-- |--Pan`,
    `-->`,
    " `--Aves<ref>",
    `           </ref>--+--c`,
    "                   `--d",
  ])
  expect written(drawing.tree) == "(x,(c,d))"
  expect drawing.inner_names.map(name => (name.spelling, name.place.line, name.place.column))
    == [("Homo erectus", 1, 5), ("Aves", 5, 5)]
  expect drawing.stray_text is [note] and note.place == Place { line: 2, column: 18 }
  expect drawing_of(["-+--a<!--", "-->", " `--b<!--", "-->--"]) fails Refusal {
    place: Place { line: 4, column: 4 },
    problem: :loose_end,
  }
}
