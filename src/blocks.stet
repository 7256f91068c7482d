// Reads the drawings in an article's `<pre>` blocks and indented rows.
import unicode
import ./grid { Grid }
import ./marks
import ./markup { Markup }
import ./source { Span }
import ./tracing { Drawing, Place, Unreadable }

// The runs of rows that begin with a space, outside templates and `<pre>` blocks.
pub fn indented_runs(markup: Markup) -> List<Span> {
  text = markup.source.text
  var runs = List<Span>(), at = 0
  while at < text.size {
    start = at
    is_indented = text[at] == ' '
    at = row_end(markup, start, is_indented)
    if not is_indented { continue }
    if edit runs.last() is some(run) and run.end == start {
      run.end = at
    } else {
      runs.push(Span { start, end: at })
    }
  }

  runs
}

// A row goes on past the line breaks in its markup, but a `<pre>` block is no part of an indented
// one.
fn row_end(markup: Markup, start: Int, is_indented: Bool) -> Int {
  var at = start
  while at < markup.source.text.size {
    if markup.source.text[at] == '\n' { return at + 1 }
    at = match markup.element_at(at) {
      none => at + 1
      some(element) => match element.kind {
        :pre if is_indented => return at
        :picture if not is_indented => at + 1
        :link => at + 1
        else => element.span.end
      }
    }
  }

  at
}

// Rows that have a drawn tree, though perhaps an unreadable one.
pub type Block { rows: List<Row>, layout: Grid }

// Returns none for prose.
pub fn Block.at(markup: Markup, span: Span) -> Block? {
  rows = rows_of(markup, span)
  layout = Grid.of(rows.size, row => marks.split(rows[row].characters, rows[row].columns))
  if layout.has_branches() { Block { rows, layout } } else { none }
}

// Its places are the article's.
pub fn Block.read(self) -> Drawing {
  var drawing = tracing.read_grid(@layout) catch e {
    fail Unreadable { ..e, place: @in_article(e.place) }
  }

  drawing.relocate(place => @in_article(place))
  drawing
}

fn Block.in_article(self, place: Place) -> Place {
  row = @rows[place.line - 1]
  row.places[row.columns[..row.places.size].partition_point(column => column < place.column) - 1]
}

type Row {
  characters: List<Char> = [],
  columns: List<Int> = [0],  // Where each character is drawn, and then the column after the last.
  places: List<Place> = [],  // Where each is in the article.
  next: Place? = none,       // Where the next one will be, unless there's markup before it.
}

fn rows_of(markup: Markup, span: Span) -> List<Row> {
  source = markup.source
  var rows = List<Row>(), row = Row {}
  for part in markup.parts(span) {
    match part {
      :text(text) => for (offset, character) in unicode.char_indices(source.part(text)) {
        place = source.place(text.start + offset)
        row.add(character, place, marks.width(character, place.column - 1))
        if character == '\n' { rows.push(replace(edit row, Row {})) }
      }
      :space(at) => row.add(' ', source.place(at), 0)
      :dropped(_) => {}
    }
  }

  rows.push(row)
  rows
}

// Whatever the article has between this character and the last one is markup.
fn Row.add(edit self, character: Char, place: Place, width: Int) {
  expected = @next else Place { line: place.line, column: 1 }
  if place != expected {
    // After markup of several lines, text keeps its own column if the row hasn't passed that.
    skipped = if place.line == expected.line {
      place.column - expected.column
    } else {
      max(place.column - 1 - @width(), 0)
    }

    @push(marks.markup, @next else place, skipped)
  }

  @push(character, place, width)
  @next = Place { line: place.line, column: place.column + width }
}

fn Row.push(edit self, character: Char, place: Place, width: Int) {
  @columns.push(@width() + width)
  @characters.push(character)
  @places.push(place)
}

fn Row.width(self) -> Int { @columns[@characters.size] }
