// Finds and reads the trees in an article's source.
import ./markup { Element, Markup }
import ./source { Source }
import ./templates
import ./tracing { Drawing, Place }

pub data Refusal { place: Place, message: Text }

pub type Reading = readable(Drawing) | unreadable(Refusal)

pub data Figure {
  line: Int,      // Where its template or block opens.
  written: Text,  // Its source, with any comments and citations.
  reading: Reading,
}

// In the article's order.
pub fn figures(article: Str) -> List<Figure> {
  markup = Markup(Source(article))
  var found = List<Figure>(), end = 0
  for at in 0..markup.source.text.size {
    element = markup.element_at(at) else continue
    if at < end or not element.kind.is_tree() { continue }
    end = element.span.end
    found.push(Figure {
      line: markup.source.place(at).line,
      written: markup.source.as_written(element.span),
      reading: template_reading(markup, element),
    })
  }

  found
}

fn template_reading(markup: Markup, template: Element) -> Reading {
  drawing = templates.read_template(markup, template) catch e {
    return :unreadable(match e {
      templates.Malformed(why) => Refusal { place: why.place, message: why.problem.message() }
      tracing.Unreadable(why) => Refusal { place: why.place, message: why.problem.message() }
    })
  }

  :readable(drawing)
}
