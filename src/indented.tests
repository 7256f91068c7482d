import ./source { Source }

test "a run is rows that begin with a space, outside templates and pre blocks" {
  text = "a\n b\n \n<!-- -->\n<!-- --> c\{\{x\n}}\n\n d<pre>\n e\n</pre> f\n\{\{x\n g\n}}\n h"
  markup = Markup(Source(text))
  expect runs_in(markup, row_spans(markup)).map(run => markup.source.part(run))
    == [" b\n \n c\{\{x\n}}\n", " d", " h\n"]
}
