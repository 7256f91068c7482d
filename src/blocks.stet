// Reads the drawings in an article's `<pre>` blocks and indented rows.
import unicode
import ./drawing { Drawing }
import ./grid { Grid }
import ./marks { Glyph }
import ./markup { Markup }
import ./refusal { Place, Refusal }
import ./source { Span }
import ./tracing

// The runs of rows that begin with a space, outside templates and `<pre>` blocks.
pub fn indented_runs(markup: Markup) -> List<Span> { runs_in(markup, row_spans(markup)) }

fn runs_in(markup: Markup, rows: [Span]) -> List<Span> {
  rows.split_where(row => not is_indented(markup, row.start)).filter_map(run => covering(run))
}

fn is_indented(markup: Markup, row_start: Int) -> Bool { markup.source.text[row_start] == ' ' }

// The spans have to be in order.
fn covering(spans: [Span]) -> Span? { (try spans.first()).joined(try spans.last()) }

// Each drawing of which a run would pass for a tree, though it has tips or branches outside that
// run. A span has all the drawing's rows, so that an edit of any of them counts, and whole runs.
pub fn partly_indented(markup: Markup) -> List<Span> {
  var found = List<Span>()
  for passage in row_spans(markup).split_where(row => parts_drawings(markup, row)) {
    if passage.all(row => is_indented(markup, row.start)) { continue }
    runs = runs_in(markup, passage).filter(run => Block.at(markup, run) is not none)
    if runs.is_empty() { continue }

    for extent in extents(markup, covering(passage) else continue) {
      first = runs.partition_point(run => run.end <= extent.whole.start)
      end = runs.partition_point(run => run.start < extent.whole.end)
      touched = covering(runs[first..end]) else continue
      if end - first == 1 and touched.holds(extent.branches) { continue }

      span = extent.whole.joined(touched)
      if edit found.last() is some(last) and span.start < last.end {
        last = last.joined(span)
      } else {
        found.push(span)
      }
    }
  }

  found
}

// No line runs through an empty row, or out of a `<pre>` block.
fn parts_drawings(markup: Markup, row: Span) -> Bool {
  if is_indented(markup, row.start) { return false }
  markup.source.part(row) == "\n"
    or any at in row.start..row.end { markup.element_at(at)?.kind == :pre }
}

// The rows of some lines and names that are joined, and the rows of their tips and branches.
data Extent { whole: Span, branches: Span }

fn extents(markup: Markup, span: Span) -> List<Extent> {
  rows = rows_of(markup, span)
  layout = layout_of(rows)
  spans = layout.pieces.map(piece => {
    Span { start: rows[piece.row].start, end: rows.get(piece.row + 1)?.start else span.end }
  })

  layout.joined_sets().filter_map(pieces => {
    needed = pieces.filter(at => layout.is_tip_or_branch(at))
    branches = try covering(needed.map(at => spans[at]))
    Extent { whole: try covering(pieces.map(at => spans[at])), branches }
  })
}

fn row_spans(markup: Markup) -> List<Span> {
  var rows = List<Span>(), start = 0
  while start < markup.source.text.size {
    end = row_end(markup, start, is_indented(markup, start))
    rows.push(Span { start, end })
    start = end
  }

  rows
}

// A row goes on past the line breaks in its markup, but a `<pre>` block is no part of an indented
// one.
fn row_end(markup: Markup, start: Int, is_indented: Bool) -> Int {
  var at = start
  while at < markup.source.text.size {
    if markup.source.text[at] == '\n' { return at + 1 }
    at = match markup.element_at(at) {
      none => at + 1
      some(element) => match element.kind {
        :pre if is_indented => return at
        :picture if not is_indented => at + 1
        :link => at + 1
        else => element.span.end
      }
    }
  }

  at
}

// Rows that have a drawn tree, though perhaps an unreadable one.
pub type Block { rows: List<Row>, layout: Grid }

// Returns none for prose.
pub fn Block.at(markup: Markup, span: Span) -> Block? {
  rows = rows_of(markup, span)
  layout = layout_of(rows)
  if layout.has_branches() { Block { rows, layout } } else { none }
}

fn layout_of(rows: [Row]) -> Grid {
  Grid.of(rows.size, row => marks.split(rows[row].glyphs, rows[row].columns))
}

// Its places are the article's.
pub fn Block.read(self) -> Drawing {
  var drawing = tracing.read_grid(@layout) catch e {
    fail Refusal { ..e, place: @in_article(e.place) }
  }

  drawing.relocate(place => @in_article(place))
  drawing
}

fn Block.in_article(self, place: Place) -> Place {
  row = @rows[place.line - 1]
  row.places[row.columns[..row.places.size].partition_point(column => column < place.column) - 1]
}

type Row {
  start: Int,  // Its position in the source.
  glyphs: List<Glyph> = [],
  columns: List<Int> = [0],  // Where each glyph is drawn, and then the column after the last.
  places: List<Place> = [],  // Where each is in the article.
  next: Place? = none,       // Where the next one will be, unless there's markup before it.
}

fn rows_of(markup: Markup, span: Span) -> List<Row> {
  source = markup.source
  var rows = List<Row>(), row = Row { start: span.start }
  for part in markup.parts(span) {
    match part {
      :text(text) => for (offset, character) in unicode.char_indices(source.part(text)) {
        place = source.place(text.start + offset)
        row.add(:plain(character), place, marks.width(character, place.column - 1))
        if character == '\n' {
          rows.push(replace(edit row, Row { start: text.start + offset + 1 }))
        }
      }
      :space(at) => row.add(:plain(' '), source.place(at), 0)
      :literal(written, character) =>
        row.add(:literal(character), source.place(written.start), written.end - written.start)
      :dropped(_) => {}
    }
  }

  rows.push(row)
  rows
}

// Whatever the article has between this glyph and the last one is markup.
fn Row.add(edit self, glyph: Glyph, place: Place, width: Int) {
  expected = @next else Place { line: place.line, column: 1 }
  if place != expected {
    // After markup of several lines, text keeps its own column if the row hasn't passed that.
    skipped = if place.line == expected.line {
      place.column - expected.column
    } else {
      max(place.column - 1 - @width(), 0)
    }

    @push(:markup, @next else place, skipped)
  }

  @push(glyph, place, width)
  @next = Place { line: place.line, column: place.column + width }
}

fn Row.push(edit self, glyph: Glyph, place: Place, width: Int) {
  @columns.push(@width() + width)
  @glyphs.push(glyph)
  @places.push(place)
}

fn Row.width(self) -> Int { @columns[@glyphs.size] }
