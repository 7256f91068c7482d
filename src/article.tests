import random
import ./samples

// Each tree's line, and then the tree or the place of its trouble.
fn listed(article: Str) -> List<Text> {
  figures(article).map(figure => match figure.reading {
    :readable(drawing) => "{figure.place.line} {samples.written(drawing.tree)}"
    :unreadable(refusal) => "{figure.place.line} at {refusal.place.line}:{refusal.place.column}"
  })
}

test "each outermost template is a tree, wherever it is" {
  article = [
    `Prose with {{ and [[ and x <y {{clade|a|{{clade|b|c}}}} z> {{CLADEX|d|e}}`,
    `{{clade gallery|1={{center|{{clade|f|g}}}}}} [[File:x|{{clade|h|i}}]]`,
    `<!-- {{clade|x|y}} --> <ref>{{clade|x|y}}</ref> {{cladeR|{{clade|j|k}}}}`,
    `<pre>{{clade|l</pre>}}`,
    `{{clade|m`,
    `{{clade|n|o}}`,
  ]
  expect listed(article.join("\n"))
    == ["1 (a,(b,c))", "1 (d,e)", "2 (f,g)", "2 (h,i)", "3 at 3:49", "4 at 4:6", "5 at 5:1"]
}

test "each block with a drawn tree is a tree, on the line where it opens" {
  article = [
    " Indented prose -- with a dash.",
    `{{box|<PRE class="x">`,
    " -+-a",
    "  `-b</pre>",
    " -+-x",
    "  `-y}}",
    " Caption",
    " -+-c",
    "<!-- |-x -->",
    "  `-d",
    ` {{clade|e|f}}`,
    "<pre>-+-g",
    "      `-h</pre>",
    "\{\{clade|i|<pre>",
    "-+-j",
    " `-k</pre>}}",
    "<pre>",
    "-+-l",
    " `--",
  ]
  expect listed(article.join("\n"))
    == ["2 (a,b)", "7 (c,d)", "11 (e,f)", "12 (g,h)", "14 at 14:11", "17 at 19:3"]
}

// Cut at the commas, these are scraps of markup and of drawings.
const scraps = "\{\{clade|,\{\{nowrap|,\{\{x,}},}},[[,[[File:,]],<pre>,</pre>,<b>,<br>,<!--\n-->,<ref/>,|,|,label1=,2=,\n ,\n , ,\t,-+-,`-,─┬,a,b,鳥"

test "any text is read without a panic, and its trees are in order" (seed: Int) {
  var rng = random.new(seed)
  choices = scraps.split(',').list()
  for _ in 0..20 {
    article = List.filled_by(rng.below(60), _ => choices[rng.below(choices.size)]).join("")
    expect figures(article).map(figure => figure.place.line).is_sorted()
  }
}
