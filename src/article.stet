// Finds and reads the trees in an article's source.
import ./blocks { Block }
import ./markup { Element, Markup }
import ./source { Source, Span }
import ./templates
import ./tracing { Drawing, Place }

pub data Refusal { place: Place, message: Text }

pub type Reading = readable(Drawing) | unreadable(Refusal)

pub data Figure {
  line: Int,      // Where its template or block opens.
  written: Text,  // Its source, with any comments and citations.
  reading: Reading,
}

// In the article's order.
pub fn figures(article: Str) -> List<Figure> {
  markup = Markup(Source(article))
  runs = Map.of(blocks.indented_runs(markup), run => (run.start, run))
  var found = List<Figure>(), template_end = 0
  for at in 0..markup.source.text.size {
    if at < template_end { continue }
    if runs.get(at) is some(run) and Block.at(markup, run) is some(block) {
      found.push(figure_at(markup, run, block_reading(block)))
    }

    element = markup.element_at(at) else continue
    if element.kind == :pre and Block.at(markup, element.inside) is some(block) {
      found.push(figure_at(markup, element.span, block_reading(block)))
    } else if element.kind.is_tree() {
      found.push(figure_at(markup, element.span, template_reading(markup, element)))
      template_end = element.span.end
    }
  }

  found
}

fn figure_at(markup: Markup, span: Span, take reading: Reading) -> Figure {
  Figure {
    line: markup.source.place(span.start).line,
    written: markup.source.as_written(span),
    reading,
  }
}

fn block_reading(block: Block) -> Reading {
  drawing = block.read() catch e {
    return :unreadable(Refusal { place: e.place, message: e.problem.message() })
  }

  :readable(drawing)
}

fn template_reading(markup: Markup, template: Element) -> Reading {
  drawing = templates.read_template(markup, template) catch e {
    return :unreadable(match e {
      templates.Malformed(why) => Refusal { place: why.place, message: why.problem.message() }
      tracing.Unreadable(why) => Refusal { place: why.place, message: why.problem.message() }
    })
  }

  :readable(drawing)
}
