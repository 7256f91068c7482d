fn left_of(article: Str) -> Text {
  source = Source(article) catch e {
    return "{e.place.line}:{e.place.column}: {e.problem.message()}"
  }

  source.text
}

test "comments and citations go, with all that they hold" {
  ignored = each(
    "<!---->",
    "<!-- <ref> \n }} -->",
    "<ref>x\ny</ref>",
    "<REF name=\"x\" group=n>\{\{clade|x|y}}</Ref >",
    "<ref name=\"x\" /><ref name=y/>",
    "<ref><!-- </ref> -->x</ref>",
    "<ref>x<ref name=y/><ref>z</ref></ref>",
  )
  expect left_of("a{ignored}b{ignored}") == "ab\n"
}

test "other tags stay" {
  text = each("<references>a</references>", "<refs>", "a</ref>", "a --> b")
  expect left_of(text) == "{text}\n"
}

test "a row goes if nothing else is on it" {
  expect left_of("a\n <!-- x\ny --> <ref>z</ref>\n\nb") == "a\n\nb\n"
}

test "an unclosed comment or citation is refused where it opens" {
  expect left_of("a\nb <!--> c") == "2:3: this comment is never closed"
  expect left_of(each("a\nb <ref>c", "a\nb <ref name=c", "a\nb <ref>c\n<ref>d</ref>"))
    == "2:3: this <ref> is never closed"
}

test "what's left keeps its own line and column" {
  source = Source("\u{feff}a\r\n<!-- x\ry -->鳥\t<ref/>b<!-- z -->c")
  expect source.text == "a\n鳥\tbc\n"
  expect source.place(0) == Place { line: 1, column: 1 }
  expect source.place(6) == Place { line: 3, column: 15 }
  expect source.as_written(Span { start: 6, end: 8 }) == "b<!-- z -->c"
}
