// Finds the drawings that have no tags, and are set off from prose by rows that begin with a space.
//
// A run is some such rows, one after another. A passage is the rows that a drawing could reach
// over, whether or not they're indented.
import ./blocks { Block, Extent }
import ./markup { Markup }
import ./source { Span, covering, overlapping }

// No run is in both lists.
pub data Drawings { wholly_indented: List<Block>, partly_indented: List<Span> }

pub fn drawings(markup: Markup) -> Drawings {
  var found = Drawings { wholly_indented: [], partly_indented: [] }
  for passage in row_spans(markup).split_where(row => parts_passages(markup, row)) {
    var drawn = runs_in(markup, passage).filter_map(run => Block.at(markup, run))
    partial = partly_indented(markup, passage, drawn.map(block => block.span))
    drawn.retain(block => overlapping(partial, block.span).is_empty())
    found.wholly_indented.append(drawn)
    found.partly_indented.append(partial)
  }

  found
}

// No line runs through an empty row, or out of a preformatted block.
fn parts_passages(markup: Markup, row: Span) -> Bool {
  if is_indented(markup, row.start) { return false }
  markup.source.part(row) == "\n"
    or any at in row.start..row.end { markup.element_at(at)?.kind == :preformatted }
}

fn runs_in(markup: Markup, rows: [Span]) -> List<Span> {
  rows.split_where(row => not is_indented(markup, row.start)).filter_map(run => covering(run))
}

fn is_indented(markup: Markup, row_start: Int) -> Bool { markup.source.text[row_start] == ' ' }

// The passage's drawings that go on outside a run. `runs` has those that would pass for trees.
fn partly_indented(markup: Markup, passage: [Span], runs: [Span]) -> List<Span> {
  if runs.is_empty() or passage.all(row => is_indented(markup, row.start)) { return [] }
  extents = blocks.extents(markup, covering(passage) else return [])
  merged(extents.filter_map(extent => partly_indented_span(extent, runs)))
}

// Returns none if the drawing is in no run, or has all its tips and branches in its only one. The
// span has all the drawing's rows, so that an edit of any of them counts, and whole runs.
fn partly_indented_span(extent: Extent, runs: [Span]) -> Span? {
  touched = overlapping(runs, extent.whole)
  if touched is [only] and only.holds(extent.branches) { return none }
  extent.whole.joined(try covering(touched))
}

// Spans that overlap become one. They have to be in the order of their starts.
fn merged(spans: [Span]) -> List<Span> {
  var apart = List<Span>()
  for span in spans {
    if edit apart.last() is some(last) and span.start < last.end {
      last = last.joined(span)
    } else {
      apart.push(span)
    }
  }

  apart
}

fn row_spans(markup: Markup) -> List<Span> {
  var rows = List<Span>(), start = 0
  while start < markup.source.text.size {
    end = row_end(markup, start)
    rows.push(Span { start, end })
    start = end
  }

  rows
}

// A row goes on past the line breaks in its markup, so none begins inside a template. But a
// preformatted block is no part of an indented row.
fn row_end(markup: Markup, start: Int) -> Int {
  has_indent = is_indented(markup, start)
  var at = start
  while at < markup.source.text.size {
    if markup.source.text[at] == '\n' { return at + 1 }
    at = match markup.element_at(at) {
      none => at + 1
      some(element) => match element.kind {
        :preformatted if has_indent => return at
        :picture if not has_indent => at + 1
        :link => at + 1
        else => element.span.end
      }
    }
  }

  at
}
