// Takes the comments and citations out of an article, and remembers where the rest was.
import ./grid
import ./marks
import ./refusal { Place, Problem, Refusal }
import ./tags

// The bytes of a Source's text from `start` up to `end`.
pub data Span { start: Int, end: Int }

pub fn Span.holds(self, inner: Span) -> Bool { @start <= inner.start and inner.end <= @end }

pub fn Span.joined(self, other: Span) -> Span {
  Span { start: min(@start, other.start), end: max(@end, other.end) }
}

// The spans have to be in order.
pub fn covering(spans: [Span]) -> Span? { (try spans.first()).joined(try spans.last()) }

// The spans have to be in order, and apart.
pub fn overlapping(spans: [Span], other: Span) -> [Span] {
  first = spans.partition_point(span => span.end <= other.start)
  end = spans.partition_point(span => span.start < other.end)
  spans[first..end]
}

pub type Source {
  pub readonly text: Text,  // It has no comments or `<ref>`s, and its rows end with LF.
  whole: Text,              // It still has them.
  origins: List<Int>,       // Where each byte of `text` is in `whole`.
  places: List<Place>,      // The place of each byte of `whole`.
}

pub fn Source.new(article: Str) -> Source {
  var whole = "", places = List<Place>()
  for row, line in grid.rows_of(article) {
    characters = marks.visible_characters(line) + ['\n']
    columns = marks.screen_columns(characters)
    for at, character in characters {
      whole.push_char(character)
      places.grow_by(character.utf8_size(), Place { line: row + 1, column: columns[at] + 1 })
    }
  }

  everything = Source { text: whole, whole, origins: List.filled_by(whole.size, at => at), places }
  uncommented = everything.without(everything.comments())
  uncommented.without(uncommented.citations())
}

pub fn Source.place(self, at: Int) -> Place { @places[@origins[at]] }

pub fn Source.refusal(self, at: Int, take problem: Problem) -> Refusal {
  Refusal { place: @place(at), problem }
}

pub fn Source.part(self, span: Span) -> Str { @text[span.start..span.end] }

// The same part with the comments and citations that were inside it.
pub fn Source.as_written(self, span: Span) -> Str {
  @whole[@origins[span.start]..@origins[span.end - 1] + 1]
}

fn Source.comments(self) -> List<Span> {
  var spans = List<Span>(), at = 0
  while @text[at..].find_bytes("<!--") is some(distance) {
    start = at + distance
    size = @text[start + 4..].find_bytes("-->") else fail @refusal(start, :unclosed_comment)
    at = start + 4 + size + 3
    spans.push(Span { start, end: at })
  }

  spans
}

// Each `<ref>` needs its own `</ref>`, or one that lacks it would hide every tree before the next.
fn Source.citations(self) -> List<Span> {
  var spans = List<Span>(), start = 0, depth = 0
  for at in 0..@text.size {
    if tags.name_at(@text, at) != "ref" { continue }
    if depth == 0 { start = at }
    tag = tags.tag_at(@text, at) else fail @refusal(start, :unclosed_citation)
    match tag.role {
      :opens => depth += 1
      :closes if depth == 0 => continue
      :closes => depth -= 1
      :stands_alone => {}
    }

    if depth == 0 { spans.push(Span { start, end: tag.end }) }
  }

  if depth > 0 { fail @refusal(start, :unclosed_citation) }
  spans
}

// A row that's left blank goes too, or it would cut a drawing in two.
fn Source.without(self, spans: [Span]) -> Source {
  var kept = List<u8>(), origins = List<Int>()
  var at = 0, next = 0, row_start = 0, is_row_cut = false
  while at < @text.size {
    if spans.get(next) is some(span) and span.start == at {
      at = span.end
      next += 1
      is_row_cut = true
      continue
    }

    kept.push(@text[at])
    origins.push(@origins[at])
    if @text[at] == '\n' {
      if is_row_cut and kept[row_start..].trim().is_empty() {
        kept.truncate(row_start)
        origins.truncate(row_start)
      }

      row_start = kept.size
      is_row_cut = false
    }

    at += 1
  }

  text = kept.into_text() else panic("each span begins and ends with an ASCII character")
  Source { ..self, text, origins }
}
