import ./samples { written }
import ./source { Source }

fn drawing_of(article: Str) -> Drawing {
  markup = Markup(Source(article))
  read_template(markup, markup.element_at(0) else panic("the article begins with a template"))
}

// The tree, or the place and reason of its refusal.
fn reading(article: Str) -> Text {
  drawing = drawing_of(article) catch e {
    return "{e.place.line}:{e.place.column}: {e.problem.message()}"
  }

  written(drawing.tree)
}

test "branches are in numerical order, and other parameters are ignored" {
  expect reading(`{{clade|10=d|a|style=x|b| 9 = c|0=x|01=x|label=x|state2=x}}`) == "(a,b,c,d)"
  expect reading(`{{clade|99999999999999999999=b|Listeria|listeria b}}`)
    == "(listeria,listeria b,b)"
}

test "an empty branch is skipped, and one branch is no fork" {
  expect reading("\{\{clade|a|{each("", " \n", "<!-- x -->", "&nbsp;<br>", "&#160;&#x200b;")}|b}}")
    == "(a,b)"
  expect reading(`{{clade|{{cladex|{{clade|a}}|b}}}}`) == "(a,b)"
}

test "a nested tree may have dropped markup around it" {
  branch = each(`{{extinct}} # [[File:x|y]]`, `<div>#</div>`, `{{nowrap|#}}`, `''#''[1]`)
  expect reading(`{{clade|a|#}}`.replace("#", branch.replace("#", `{{clade|b|c}}`))) == "(a,(b,c))"
}

test "a name follows the rules for a drawing's names" {
  drawing = drawing_of("\{\{clade|a|2= †''[[Man|Homo]]''\n<b>erectus</b>[1]:0.5 \{\{x}} }}")
  expect drawing.spellings["homo erectus"] == "†Homo erectus"
}

test "a label is an inner name on its branch" {
  drawing = drawing_of(`{{clade|label1=A|x|label2= B |{{clade|y|z|label1=95|label2=}}}}`)
  expect drawing.inner_names.map(
    name => (name.spelling, name.place.column, name.first_tip, name.end_tip)
  ) == [("A", 16, 0, 1), ("B", 28, 1, 3)]
}

test "a template that can't be read is refused at the trouble" {
  expect reading("\{\{clade|a|\{\{clade|b|c}}") == "1:1: this tree is never closed"
  expect reading(`{{clade|a|{{cladeR|b|c}}}}`)
    == "1:11: only the templates clade and cladex can be read as trees"
  expect reading(`{{clade|a|{{clade|1=}}}}`) == "1:11: this template has no branches"
  expect reading(each(`{{clade|a|1=b}}`, `{{clade|a|1=}}`))
    == "1:11: the parameter \"1\" is given twice"
  expect reading(`{{clade|label1=a|label1=a|b}}`) == "1:18: the parameter \"label1\" is given twice"
  expect reading(each(`{{clade|a|label2=b}}`, `{{clade|a|label2=b|2= }}`))
    == "1:11: this label's branch is missing or empty"
  name = each("subcladeA", "newick1", "list2")
  expect reading("\{\{clade|a\n|{name}=}}") == "2:2: the parameter \"{name}\" can't be read"
}

test "a tip needs a name of its own" {
  expect reading(`{{clade|a| {{color|red|b}}}}`) == "1:12: this tip's name has no letter or digit"
  expect reading("\{\{clade|a\n|2= ''A''}}") == "2:5: \"A\" is at more than one tip"
}

test "a nested tree that isn't a whole branch is refused" {
  parameter =
    each(`x#`, `#†`, `{{clade|x}}#`, `label1=#`, `caption=#`, `x{{efn|#}}`, `[[File:x|#]]`)
  article = `{{clade|a|@}}`.replace("@", parameter.replace("#", "\n\{\{clade|b|c}}"))
  expect reading(article) == "2:1: this tree is within another, but isn't a whole branch of it"
}
