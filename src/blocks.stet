// Lays out rows of an article, whose markup keeps its columns, and reads the drawing in them.
import unicode
import ./drawing { Drawing }
import ./grid { Grid }
import ./marks { Glyph }
import ./markup { Markup }
import ./refusal { Place, Refusal }
import ./source { Span, covering }
import ./tracing

// Rows that have a drawn tree, though perhaps an unreadable one.
pub type Block { pub readonly span: Span, rows: List<Row>, layout: Grid }

// Returns none for prose.
pub fn Block.at(markup: Markup, span: Span) -> Block? {
  rows = rows_of(markup, span)
  layout = layout_of(rows)
  if layout.has_branches() { Block { span, rows, layout } } else { none }
}

fn layout_of(rows: [Row]) -> Grid {
  Grid.of(rows.size, row => marks.split(rows[row].glyphs, rows[row].columns))
}

// Its places are the article's.
pub fn Block.read(self) -> Drawing {
  var drawing = tracing.read_grid(@layout) catch e {
    fail Refusal { ..e, place: @in_article(e.place) }
  }

  drawing.relocate(place => @in_article(place))
  drawing
}

fn Block.in_article(self, place: Place) -> Place {
  row = @rows[place.line - 1]
  row.places[row.columns[..row.places.size].partition_point(column => column < place.column) - 1]
}

// The rows of some lines and names that are joined, and the rows of their tips and branches.
pub data Extent { whole: Span, branches: Span }

// In the order of their first rows.
pub fn extents(markup: Markup, span: Span) -> List<Extent> {
  rows = rows_of(markup, span)
  layout = layout_of(rows)
  spans = layout.pieces.map(piece => {
    Span { start: rows[piece.row].start, end: rows.get(piece.row + 1)?.start else span.end }
  })

  layout.joined_sets().filter_map(pieces => {
    needed = pieces.filter(at => layout.is_tip_or_branch(at))
    branches = try covering(needed.map(at => spans[at]))
    Extent { whole: try covering(pieces.map(at => spans[at])), branches }
  })
}

type Row {
  start: Int,  // Its position in the source.
  glyphs: List<Glyph> = [],
  columns: List<Int> = [0],  // Where each glyph is drawn, and then the column after the last.
  places: List<Place> = [],  // Where each is in the article.
  next: Place? = none,       // Where the next one will be, unless there's markup before it.
}

fn rows_of(markup: Markup, span: Span) -> List<Row> {
  source = markup.source
  var rows = List<Row>(), row = Row { start: span.start }
  for part in markup.parts(span) {
    match part {
      :text(text) => for (offset, character) in unicode.char_indices(source.part(text)) {
        place = source.place(text.start + offset)
        row.add(:plain(character), place, marks.width(character, place.column - 1))
        if character == '\n' {
          rows.push(replace(edit row, Row { start: text.start + offset + 1 }))
        }
      }
      :space(at) => row.add(:plain(' '), source.place(at), 0)
      :literal(written, character) =>
        row.add(:literal(character), source.place(written.start), written.end - written.start)
      :dropped(_) => {}
    }
  }

  rows.push(row)
  rows
}

// Whatever the article has between this glyph and the last one is markup.
fn Row.add(edit self, glyph: Glyph, place: Place, width: Int) {
  expected = @next else Place { line: place.line, column: 1 }
  if place != expected {
    // After markup of several lines, text keeps its own column if the row hasn't passed that.
    skipped = if place.line == expected.line {
      place.column - expected.column
    } else {
      max(place.column - 1 - @width(), 0)
    }

    @push(:markup, @next else place, skipped)
  }

  @push(glyph, place, width)
  @next = Place { line: place.line, column: place.column + width }
}

fn Row.push(edit self, glyph: Glyph, place: Place, width: Int) {
  @columns.push(@width() + width)
  @glyphs.push(glyph)
  @places.push(place)
}

fn Row.width(self) -> Int { @columns[@glyphs.size] }
