// Finds and reads the trees in an article's source.
import ./blocks { Block }
import ./comparison { min_shared_species }
import ./drawing { Drawing }
import ./indented
import ./markup { Element, Markup }
import ./refusal { Place, Problem, Refusal }
import ./source { Source, Span }
import ./templates
import ./tree { Tree }

pub type Reading = readable(Drawing) | unreadable(Refusal)

// The text is the drawing's source without its markup.
pub type Form = template | drawing(Text)

pub data Figure {
  place: Place,   // Where its template or block opens.
  written: Text,  // Its source, with any comments and citations.
  form: Form,
  reading: Reading,
}

// In the article's order.
pub fn figures(article: Str) -> List<Figure> {
  markup = Markup(Source(article))
  var found = indented_figures(markup)
  found.append(marked_up_figures(markup))
  found.sort_by(figure => (figure.place.line, figure.place.column))
  found
}

fn indented_figures(markup: Markup) -> List<Figure> {
  drawings = indented.drawings(markup)
  var found = drawings.wholly_indented.map(block => block_figure(markup, block.span, block))
  for span in drawings.partly_indented {
    refusal = markup.source.refusal(span.start, :partly_indented)
    found.push(drawing_figure(markup, span, :unreadable(refusal)))
  }

  found
}

// The templates and the preformatted blocks. Whatever is inside a template's tree is part of it.
fn marked_up_figures(markup: Markup) -> List<Figure> {
  var found = List<Figure>(), at = 0
  while at < markup.source.text.size {
    opening = markup.element_at(at)
    at += 1
    element = opening else continue
    if element.kind.is_tree() {
      found.push(template_figure(markup, element))
      at = element.span.end
    } else if element.kind == :preformatted and Block.at(markup, element.inside) is some(block) {
      found.push(block_figure(markup, element.span, block))
    }
  }

  found
}

// The span includes any tags around the block.
fn block_figure(markup: Markup, span: Span, block: Block) -> Figure {
  drawing_figure(markup, span, reading_of(() => block.read()))
}

fn drawing_figure(markup: Markup, span: Span, take reading: Reading) -> Figure {
  figure_at(markup.source, span, :drawing(markup.text_of(markup.parts(span))), reading)
}

fn template_figure(markup: Markup, template: Element) -> Figure {
  reading = reading_of(() => templates.read_template(markup, template))
  figure_at(markup.source, template.span, :template, reading)
}

fn figure_at(source: Source, span: Span, take form: Form, take reading: Reading) -> Figure {
  Figure { place: source.place(span.start), written: source.as_written(span), form, reading }
}

fn reading_of(read_tree: fn() -> Drawing fails Refusal) -> Reading {
  Reading.readable(read_tree()) catch e { :unreadable(e) }
}

// The source of each tree that both articles have, and that has too few tips for any verdict.
pub fn small_in_both(older: [Figure], newer: [Figure]) -> Set<Text> {
  claim every text: Text {
    result.has(text) == (has_small(older, text) and has_small(newer, text))
  }

  small_trees(older).intersection(small_trees(newer))
}

spec fn has_small(own: [Figure], text: Text) -> Bool {
  any figure in own {
    figure.written == text and figure.reading is :readable(drawing) and drawing.spellings.size < 3
  }
}

fn small_trees(own: [Figure]) -> Set<Text> {
  claim every text: Text { result.has(text) == has_small(own, text) }

  var found = Set<Text>()
  for figure in own {
    :readable(drawing) = figure.reading else continue
    if drawing.spellings.size < min_shared_species { found.add(figure.written) }
  }

  found
}

// Makes those trees unreadable, so that they're skipped like any other.
pub fn refuse_small(edit own: List<Figure>, small: Set<Text>) {
  claim own.size == (old own).size
  claim every at, figure in old own {
    if small.has(figure.written) { own[at].reading is :unreadable(_) } else { own[at] == figure }
  }

  for edit figure in own {
    if not small.has(figure.written) { continue }
    problem: Problem = :fewer_tips_than(min_shared_species)
    figure.reading = :unreadable(Refusal { place: figure.place, problem })
  }
}

// The lines of an old and a new drawing that differ only in markup, but trace as different trees.
// Markup keeps its columns, so a new citation can push a line onto another fork.
pub fn moved_by_markup(older: [Figure], newer: [Figure]) -> (Int, Int)? {
  var readings = Map<Text, Map<Tree, Int>>()
  for figure in older {
    :drawing(bare) = figure.form else continue
    :readable(drawing) = figure.reading else continue
    readings.get_or_insert(bare, Map())[drawing.tree] = figure.place.line
  }

  for figure in newer {
    :drawing(bare) = figure.form else continue
    :readable(drawing) = figure.reading else continue
    for traced, line in readings.get(bare) else continue {
      if traced != drawing.tree { return (line, figure.place.line) }
    }
  }

  none
}
