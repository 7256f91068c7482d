import ./samples

// Each tree's line, and then the tree or the place of its trouble.
fn listed(article: Str) -> List<Text> {
  figures(article).map(figure => match figure.reading {
    :readable(drawing) => "{figure.line} {samples.written(drawing.tree)}"
    :unreadable(refusal) => "{figure.line} at {refusal.place.line}:{refusal.place.column}"
  })
}

test "each outermost template is a tree, wherever it is" {
  article = [
    `Prose with {{ and [[ and x <y {{clade|a|{{clade|b|c}}}} z> {{CLADEX|d|e}}`,
    `{{clade gallery|1={{center|{{clade|f|g}}}}}} [[File:x|{{clade|h|i}}]]`,
    `<!-- {{clade|x|y}} --> <ref>{{clade|x|y}}</ref> {{cladeR|{{clade|j|k}}}}`,
    `<pre>{{clade|l</pre>}}`,
    `{{clade|m`,
    `{{clade|n|o}}`,
  ]
  expect listed(article.join("\n"))
    == ["1 (a,(b,c))", "1 (d,e)", "2 (f,g)", "2 (h,i)", "3 at 3:49", "4 at 4:6", "5 at 5:1"]
}
