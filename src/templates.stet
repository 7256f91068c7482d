// Reads a `{{clade}}` template as the drawing that it stands for.
import ./blocks { Block }
import ./drawing { Drawing, Node }
import ./markup { Element, Markup, Parameter }
import ./names
import ./source { Span }

const other_notations: List<Text> = ["subclade", "newick", "list"]
const blanks = ascii_set(" \t\n")

// Each node is known by its position in the source.
type Reader { markup: read Markup, nodes: Map<Int, Node> = Map() }

pub fn read_template(markup: Markup, outermost: Element) -> Drawing {
  var reader = Reader { markup }
  root = reader.add_fork(outermost)
  for at in outermost.span.start..outermost.span.end {
    nested = markup.element_at(at) else continue
    is_drawing = nested.kind == :preformatted and Block.at(markup, nested.inside) is not none
    if (nested.kind.is_tree() or is_drawing) and not reader.nodes.has(at) {
      fail markup.source.refusal(at, :not_whole_branch)
    }
  }

  Drawing.of(reader.nodes, root, [])
}

fn Reader.add_fork(edit self, template: Element) -> Int {
  start = template.span.start
  if template.kind == :unclosed_clade { fail @markup.source.refusal(start, :unclosed_tree) }
  if template.kind == :other_clade { fail @markup.source.refusal(start, :other_template) }

  given = @branches_and_labels(template)
  for name, parameter in given {
    number = name.strip_prefix("label") else continue
    has_branch = given.get(number) is some(branch) and not @is_empty(branch.value)
    if not has_branch {
      fail @markup.source.refusal(parameter.start, :label_without_branch)
    }
  }

  var branches = List<Int>()
  numbers = given.keys().filter(name => is_number(name) and not @is_empty(given[name].value))
  for number in numbers.sorted_by(digits => (digits.size, digits[..])) {
    var branch = @add_branch(given[number].value)
    if given.get("label{number}") is some(label) { branch = @add_name(label.value, [branch]) }
    branches.push(branch)
  }

  if branches.is_empty() { fail @markup.source.refusal(start, :no_branches) }
  @nodes[start] = Node { place: @markup.source.place(start), branches }
  start
}

// By name, with a number for each that has none.
fn Reader.branches_and_labels(self, template: Element) -> Map<Text, Parameter> {
  var given = Map<Text, Parameter>(), unnamed = 0
  for parameter in @markup.parameters(template) {
    if parameter.name is none { unnamed += 1 }
    name = parameter.name else "{unnamed}"
    if other_notations.any(prefix => name.starts_with(prefix)) {
      fail @markup.source.refusal(parameter.start, :other_notation(name))
    }

    if not is_number(name.trim_prefix("label")) { continue }
    if given.has(name) {
      fail @markup.source.refusal(parameter.start, :given_twice(name))
    }

    given[name] = parameter
  }

  given
}

fn is_number(name: Str) -> Bool {
  name.get(0) is some('1'..='9') and name.bytes.all(byte => byte.is_digit())
}

// Dropped markup counts as something, since it may hold the name that was meant.
fn Reader.is_empty(self, value: Span) -> Bool {
  parts = @markup.parts(value)
  not parts.any(part => part is :dropped(_))
    and @markup.text_of(parts).chars.all(character => character.is_space())
}

// A tree that this passes over gets no node, and so is refused later.
fn Reader.add_branch(edit self, value: Span) -> Int {
  parts = @markup.parts(value)
  if parts.all(part => names.plain(@markup.text_of([part])).is_empty()) {
    for part in parts {
      if part is :dropped(element) and element.kind.is_tree() { return @add_fork(element) }
    }
  }

  @add_name(value, [])
}

// It's known by the separator before it, since a tree may begin at its own position.
fn Reader.add_name(edit self, value: Span, take branches: List<Int>) -> Int {
  place = @markup.source.place(@markup.source.text.bytes.skip(value.start, blanks))
  @nodes[value.start - 1] = Node { place, label: @markup.text_of(@markup.parts(value)), branches }
  value.start - 1
}
