import random
import ./names
import ./samples { SpeciesCount, one_of, random_tree }
import ./sketches { Style, sketch }
import ./wikitext

// Each tree's line, and then the tree or the place of its trouble.
fn listed(article: Str) -> List<Text> {
  figures(article).map(figure => match figure.reading {
    :readable(drawing) => "{figure.place.line} {samples.written(drawing.tree)}"
    :unreadable(refusal) => "{figure.place.line} at {refusal.place.line}:{refusal.place.column}"
  })
}

test "each outermost template is a tree, wherever it is" {
  article = [
    `Prose with {{ and [[ and x <y {{clade|a|{{clade|b|c}}}} z> {{CLADEX|d|e}}`,
    `{{clade gallery|1={{center|{{clade|f|g}}}}}} [[File:x|{{clade|h|i}}]]`,
    `<!-- {{clade|x|y}} --> <ref>{{clade|x|y}}</ref> {{cladeR|{{clade|j|k}}}}`,
    `<pre>{{clade|l</pre>}}`,
    `{{clade|m`,
    `{{clade|n|o}}`,
  ]
  expect listed(article.join("\n"))
    == ["1 (a,(b,c))", "1 (d,e)", "2 (f,g)", "2 (h,i)", "3 at 3:49", "4 at 4:6", "5 at 5:1"]
}

test "each block with a drawn tree is a tree, on the line where it opens" {
  article = [
    " Indented prose -- with a dash.",
    `{{box|<PRE class="x">`,
    " -+-a",
    "  `-b</pre>",
    " -+-x",
    "  `-y}}",
    " Caption",
    " -+-c",
    "<!-- |-x -->",
    "  `-d",
    ` {{clade|e|f}}`,
    "<pre>-+-g",
    "      `-h</pre>",
    "\{\{clade|i|<pre>",
    "-+-j",
    " `-k</pre>}}",
    "<pre>",
    "-+-l",
    " `--",
  ]
  expect listed(article.join("\n"))
    == ["2 (a,b)", "7 (c,d)", "11 (e,f)", "12 (g,h)", "14 at 14:11", "17 at 19:3"]
}

test "a partly indented drawing is one tree, unless only its root is left out" {
  article = [
    "Root",
    " |-a",
    " `-b",
    "Prose.",
    "  ,-c",
    "  |-d",
    "--+",
    "  |-e",
    "  `-f",
    "Prose.",
    " -+-g",
    "  `-h",
    "Prose.",
    "  ,-jjj",
    "  |  +-k",
    "  |  +-l",
    "--+--+",
  ]
  expect listed(article.join("\n")) == ["2 (a,b)", "5 at 5:1", "11 (g,h)", "14 at 14:1"]
}

// A drawing at the left margin. It may have no stem, so that its first fork is at the margin too.
fn flush_left(edit rng: random.Rng, whole: Tree) -> Text {
  page = sketch(edit rng, whole, Style.all, room: 1)
  cut = if rng.below(2) == 0 { 0 } else { page.rows[page.stem].bytes.skip(0, "-") }
  page.rows.map(row => row[cut..]).join("\n")
}

test "a drawing is read whole or refused whole, wherever its rows begin" (
  seed: Int,
  size: SpeciesCount,
) {
  var rng = random.new(seed)
  for _ in 0..10 {
    whole = random_tree(edit rng, size)
    found = figures("Prose.\n\n{flush_left(edit rng, whole)}\nProse.")
    expect found.size <= 1
    for figure in found {
      expect match figure.reading {
        :readable(drawing) => drawing.tree == whole
        :unreadable(_) => whole.tips().all(tip => figure.written.contains(tip))
      }

      expect not figure.written.contains("Prose")
    }
  }
}

const neighbors: List<Text> = [
  "Few agree -- see [[Aves|birds]] and x <y.",
  "The tree  --  after Smith -- is as follows:",
  "== Phylogeny ==",
  "----",
  ":: A reply",
  "* apes - monkeys",
  "|- valign=top\n| a || b\n|-\n|",
  "|}",
  "<pre>a</pre>",
]

test "prose right against an indented drawing is no part of it" (seed: Int, size: SpeciesCount) {
  var rng = random.new(seed)
  for _ in 0..10 {
    whole = random_tree(edit rng, size)
    indented = flush_left(edit rng, whole).lines().map(row => " {row}\n").join("")
    (above, below) = (one_of(edit rng, neighbors), one_of(edit rng, neighbors))
    expect figures("{above}\n{indented}{below}") is [figure]
      and figure.reading is :readable(drawing)
      and drawing.tree == whole
  }
}

test "whatever formulas hold, each tree around them is found with all its branches" (
  seed: Int,
  size: SpeciesCount,
) {
  var rng = random.new(seed), article = "", expected = List<Tree>()
  for _ in 0..5 {
    whole = random_tree(edit rng, size)
    written = match rng.below(2) {
      0 => samples.written(whole).replace("(", "\{\{clade|").replace(",", "|").replace(")", "}}")
      else => wikitext.as_block(edit rng, samples.drawn(whole).lines().map(row => "{row}"))
    }

    (in_prose, in_tip) = (wikitext.formula(edit rng), wikitext.formula(edit rng))
    article += "It's <Math display=block>{in_prose}</math>.\n"
    article += written.replace("s0", "s0 <math>{in_tip}</math>") + "\n"
    species = names.species(names.plain("s0 {in_tip}")) else panic("the name has a letter")
    expected.push(whole.renamed(Map.of_pairs([("s0", species)])))
  }

  found = figures(article)
  expect found.size == expected.size
  for at, figure in found {
    expect figure.reading is :readable(drawing) and drawing.tree == expected[at]
  }
}

// Cut at the commas, these are scraps of markup and of drawings.
const scraps = "\{\{clade|,\{\{nowrap|,\{\{x,}},}},[[,[[File:,]],<pre>,</pre>,<b>,<br>,<!--\n-->,<ref/>,|,|,label1=,2=,\n ,\n , ,\t,-+-,`-,─┬,a,b,鳥"

test "any text is read without a panic, and its trees are in order" (seed: Int) {
  var rng = random.new(seed)
  choices = scraps.split(',').list()
  for _ in 0..20 {
    article = List.filled_by(rng.below(60), _ => one_of(edit rng, choices)).join("")
    expect figures(article).map(figure => figure.place.line).is_sorted()
  }
}
