fn shown(article: Str) -> Text {
  markup = Markup(Source(article))
  markup.text_of(markup.parts(Span { start: 0, end: markup.source.text.size - 1 }))
}

test "pictures, tags and templates are dropped" {
  dropped = each(
    "[[File:Man.png|50px|alt=A [[human]]]]",
    "[[ image :a.png|see [1]]]",
    `{{extinct}}`,
    `{{efn|a {{b|[[c}} d}}`,
    `<span style="a|b"></span>`,
  )
  expect shown("a{dropped}b") == "ab"
}

test "the text in tags, links and nowrap stays" {
  expect shown(each(`<b>a</b>`, `<pre>a</pre>`, `{{nowrap|a}}`, `{{ NoWrap |x=y|1=a{{b}}}}`)) == "a"
  expect shown(`[[Pan|{{nowrap|a}}]] [[:File:b]] [[File]]`) == "[[|a]] [[:File:b]] [[File]]"
}

test "breaks and fixed spaces are spaces" {
  expect shown("a{each("<br>", "<BR />", "</br>", "&nbsp;", "&#10;", "&#9;", "&emsp;")}b") == "a b"
}

test "an entity is its character, and is read only once" {
  expect shown("&#80;&#x61;&#X006E;&#0;&#173;&times;&amp;dagger;&#38;#80;") == "Pan×&dagger;&#80;"
}

test "any other entity is text" {
  text = each("&Dagger;", "&eacute;", "&amp", "&;", "&#;", "&#x;", "&#1a;", "&#-1;", "&#xD800;")
  expect shown(text) == text
  expect shown("&#1114112;&#99999999999999999999;") == "&#1114112;&#99999999999999999999;"
}

test "markup that never closes is text" {
  text = each(`{{a|b`, `[[File:a`, `a}}]]`, `a <b`)
  expect shown(text) == text
}

fn parameters_of(article: Str) -> List<Text> {
  markup = Markup(Source(article))
  template = markup.element_at(0) else panic("the article begins with a template")
  markup.parameters(template)
    .map(parameter => "{parameter.name else "-"}:{markup.source.part(parameter.value)}")
}

test "a template's parameters are parted at its own bars and first equals signs" {
  expect parameters_of(`{{t}}`).is_empty()
  expect parameters_of(`{{t|a| b =c=d||}}`) == ["-:a", "b:c=d", "-:", "-:"]
  inner = each(
    `[[a|b=c]]`,
    `&#124;&#61;`,
    `{{a|b=c}}`,
    `<a b="|">`,
    `<pre>|=}}</pre>`,
    `[[a|{{b|]]}}|c]]`,
  )
  expect parameters_of("\{\{t|{inner}|z}}") == ["-:{inner}", "-:z"]
  expect parameters_of(`{{t|[[a|b}}]]`) == ["-:[[a", "-:b"]
}

test "a formula's brackets, bars and equals signs are text" {
  formula = each(`{{a}}`, `}}`, `|a|`, `a=b`, `[[File:a]]`)
  expect shown("<math>{formula}</math>") == formula
  expect parameters_of("\{\{t|<math>{formula}</math>|z}}") == ["-:<math>{formula}</math>", "-:z"]
}

test "a formula without its own closing tag hides nothing" {
  later = each("", "<math>c</math>", "<pre></math></pre>")
  expect parameters_of("\{\{t|<math>a|b}}{later}") == ["-:<math>a", "-:b"]
}

fn kind_of(article: Str) -> Kind? { Markup(Source(article)).element_at(0)?.kind }

test "a template's name says whether it's a tree" {
  expect kind_of(each(`{{clade}}`, `{{ CladeX |a}}`, `{{cla<!-- -->de|a}}`)) == :clade
  expect kind_of(each(`{{cladeR|a}}`, `{{Clade hidden}}`, `{{clade gallery/a}}`)) == :other_clade
  expect kind_of(each(`{{Clade gallery|a}}`, `{{clade_gallery}}`, `{{cladogram}}`)) == :template
  expect kind_of(each(`{{Template:Clade}}`, `{{ tEMPLATE_: cladex|a}}`)) == :clade
  expect kind_of(`{{Template:cladeR}}`) == :other_clade
    and kind_of(`{{Template:nowrap}}`) == :nowrap
  expect kind_of(each(`{{Template:Clade gallery}}`, `{{Template}}`, `{{User:Clade}}`)) == :template
  expect kind_of(each(`{{clade|a`, `{{cladeR|{{a}}`)) == :unclosed_clade
}

test "a block is closed only by its own tag" {
  (tag, other) = each(("pre", "source"), ("source", "syntaxhighlight"), ("syntaxhighlight", "pre"))
  markup = Markup(Source("<{tag}>a<{other}></{other}>b</{tag}>c"))
  expect markup.element_at(0) is some(block)
    and block.kind == :preformatted
    and markup.source.part(block.inside) == "a<{other}></{other}>b"
}

const scraps: List<Text> = [
  `{{`,
  `{{clade|`,
  `{{nowrap|`,
  `}}`,
  `{`,
  `[[`,
  `[[File:`,
  `]]`,
  `[`,
  `]`,
  `<pre>`,
  `</pre>`,
  `<source>`,
  `</source>`,
  `<math>`,
  `</math>`,
  `<a b=`,
  `>`,
  `|`,
  `=`,
  `&nbsp;`,
  `&#`,
  `91;`,
  `鳥`,
]

test "two elements never overlap, unless one is inside the other" (picks: List<u8>) {
  markup = Markup(Source(picks.map(pick => scraps[Int(pick) % scraps.size]).join("")))
  for start, outer in markup.elements {
    for later, inner in markup.elements {
      expect later <= start or later >= outer.span.end or inner.span.end <= outer.inside.end
    }
  }
}
