// Writes trees and prose at random, as editors of an article do.
import random { Rng }
import ./clades { Clade }
import ./samples { one_of }
import ./sketches { Style, sketch }
import ./tree { Tree }

// A name is put in place of the #.
const dressings: List<Text> = [
  `#`,
  `''[[Genus -- #|#]]''`,
  `[[:#]]`,
  `{{extinct}}#`,
  `<span style="color:red">#</span>`,
  `{{nowrap|#}}&nbsp;[[File:a--b.png|50px|alt=A [[b|c]]]]`,
  `# {{efn|a=b -- c}}`,
]

pub fn dressed(edit rng: Rng, name: Str) -> Text { one_of(edit rng, dressings).replace("#", name) }

pub const asides: List<Text> = [
  `<!-- |9=x }} -->`,
  "<!--\n -+-x\n  `-y\n-->",
  `<ref name="a" />`,
  "<ref>\{\{cite web\n |title=a -- b}}\{\{clade|x|y|z}}</ref>",
]

// The text with comments and citations at any places, other than inside each other.
pub fn with_asides(edit rng: Rng, text: Str, count: Int) -> Text {
  var pieces = text.char_list().map(character => "{character}")
  for _ in 0..count {
    pieces.insert(rng.below(pieces.size + 1), one_of(edit rng, asides))
  }

  pieces.join("")
}

const paragraphs: List<Text> = [
  "",
  "== Phylogeny ==",
  "Few agree -- see [[Aves|birds]] and x <y.",
  "An unclosed [[link or \{\{template.",
  "\{\{Infobox\n | a = b\n |--x\n |--y\n}}",
  "Quoted:\n a -- b\n - c",
  "<pre>\n+---+---+\n| a | b |\n+---+---+\n</pre>",
]

const formula_scraps: List<Text> = [
  `{{`,
  `}}`,
  `{`,
  `}`,
  `|`,
  `=`,
  `[[`,
  `]]`,
  `x^2`,
  `\frac`,
  `{{clade|x|y|z}}`,
]

// What goes between `<math>` and `</math>`. Its brackets needn't match.
pub fn formula(edit rng: Rng) -> Text {
  List.filled_by(rng.below(6), _ => one_of(edit rng, formula_scraps)).join("")
}

// It has whole rows, and can't join an indented run before or after it.
pub fn prose(edit rng: Rng) -> Text { "\n{one_of(edit rng, paragraphs)}\n\n" }

pub fn unnamed(whole: Tree) -> Clade {
  match whole {
    :tip(name) => Clade { name, depth: 0 }
    :fork(branches) => Clade { name: "", depth: 0, branches: branches.map(inner => unnamed(inner)) }
  }
}

// The branches are unnamed, or else numbered with gaps and written in any order.
pub fn as_template(edit rng: Rng, branches: [Clade]) -> Text {
  is_numbered = rng.below(2) == 0
  var parameters: List<Text> = ["style=font-size:85%"], number = 0
  for branch in branches {
    number += if is_numbered { 1 + rng.below(8) } else { 1 }
    var value = dressed(edit rng, branch.name)
    if not branch.branches.is_empty() {
      if not branch.name.is_empty() { parameters.push("label{number}={value}") }
      value = as_template(edit rng, branch.branches)
    }

    parameters.push(if is_numbered { "{number}={value}" } else { value })
  }

  if is_numbered { rng.shuffle(edit parameters) }
  bar = one_of(edit rng, ["|", "\n |"])
  prefix = one_of(edit rng, ["", "", "Template:", " TEMPLATE : ", "template:_"])
  "\{\{{prefix}{one_of(edit rng, ["clade", "Cladex"])}{bar}{parameters.join(bar)}}}"
}

pub fn as_block(edit rng: Rng, rows: [Text]) -> Text {
  if rng.below(2) == 0 { return rows.map(row => " {row}").join("\n") }
  opening = one_of(edit rng, ["pre", "syntaxhighlight lang=\"text\"", "source"])
  "<{opening}>\n{rows.join("\n")}\n</{opening.cut(' ').0}>"
}

// A template, or a drawing in any layout.
pub fn in_any_form(edit rng: Rng, whole: Tree) -> Text {
  if rng.below(2) == 0 { return as_template(edit rng, [unnamed(whole)]) }
  as_block(edit rng, sketch(edit rng, whole, Style.all, room: 1).rows)
}
