// Finds an article's templates, links and tags, and the text that they leave for a reader.
import unicode
import ./entities
import ./marks
import ./source { Source, Span }
import ./tags

pub type Kind =
  | clade  // A tree that can be read, if its parameters allow.
  | unclosed_clade
  | other_clade  // A tree that's written with another template, such as `{{cladeR}}`.
  | nowrap
  | template  // Any other.
  | link
  | picture
  | preformatted  // A block in any of `preformatted_tags`, with both of its tags.
  | tag
  | space          // `<br>`, or an entity such as `&nbsp;`.
  | literal(Char)  // It's only ever text: any other entity, or a formula's brace or bar.

const preformatted_tags: List<Text> = ["pre", "syntaxhighlight", "source"]

pub fn Kind.is_tree(self) -> Bool { self is :clade | :unclosed_clade | :other_clade }

// Two elements are either apart, or one is inside the other. Tags have nothing inside.
pub data Element { kind: Kind, span: Span, inside: Span }

pub type Markup {
  pub readonly source: Source,
  elements: Map<Int, Element>,  // By where each starts.
}

pub fn Markup.new(take source: Source) -> Markup {
  elements = elements_of(source.text)
  Markup { source, elements }
}

pub fn Markup.element_at(self, at: Int) -> Element? { @elements.get(at) }

// An unnamed parameter has no name.
pub data Parameter { start: Int, name: Text?, value: Span }

pub fn Markup.parameters(self, template: Element) -> List<Parameter> {
  var parameters = List<Parameter>(), bar = @next_separator(template.inside, '|')
  while bar < template.inside.end {
    start = bar + 1
    bar = @next_separator(Span { start, end: template.inside.end }, '|')
    equals = @next_separator(Span { start, end: bar }, '=')
    parameters.push(
      if equals == bar {
        Parameter { start, name: none, value: Span { start, end: bar } }
      } else {
        name = unicode.trim(@source.text[start..equals])
        Parameter { start, name, value: Span { start: equals + 1, end: bar } }
      }
    )
  }

  parameters
}

fn Markup.first_value(self, template: Element) -> Span? {
  @parameters(template).first_where(parameter => parameter.name is none | some("1"))?.value
}

// Returns the span's end if it has none outside its elements.
fn Markup.next_separator(self, span: Span, separator: u8) -> Int {
  var at = span.start
  while at < span.end and (@source.text[at] != separator or @elements.has(at)) {
    at = @elements.get(at)?.span.end else (at + 1)
  }

  at
}

pub type Part = text(Span) | space(Int) | literal(Span, Char) | dropped(Element)

// What a span has for a name, in order. An ordinary link's brackets stay, for names.stet to read.
pub fn Markup.parts(self, span: Span) -> List<Part> {
  var parts = List<Part>()
  @add_parts(span, edit parts)
  parts
}

fn Markup.add_parts(self, span: Span, edit parts: List<Part>) {
  var start = span.start, at = span.start
  while at < span.end {
    found = @elements.get(at)
    at += 1
    element = found else continue
    if element.span.end > span.end { continue }

    hidden = if element.kind == :link { @hidden_page(element) else continue } else { element.span }
    parts.push(:text(Span { start, end: hidden.start }))
    start = hidden.end
    at = start
    match element.kind {
      :space => parts.push(:space(at))
      :literal(character) if marks.is_invisible(character) => {}
      :literal(character) => parts.push(:literal(element.span, character))
      :preformatted => @add_parts(element.inside, edit parts)
      :nowrap if @first_value(element) is some(value) => @add_parts(value, edit parts)
      else => parts.push(:dropped(element))
    }
  }

  parts.push(:text(Span { start, end: span.end }))
}

// A reader doesn't see the page of `[[page|words]]`, so dashes there mustn't be taken for a line.
fn Markup.hidden_page(self, link: Element) -> Span? {
  start = link.inside.start
  end = start
    + try @source.part(link.inside).bytes.find_where(c => c is '|' | '\n' | '[' | '{' | '<')
  if @source.text[end] == '|' { Span { start, end } } else { none }
}

pub fn Markup.text_of(self, parts: [Part]) -> Text {
  var text = ""
  for part in parts {
    match part {
      :text(span) => text.add(@source.part(span))
      :space(_) => text.add(" ")
      :literal(_, character) => text.push_char(character)
      :dropped(_) => {}
    }
  }

  text
}

type OpenLink { start: Int, has_open_bracket: Bool = false }
type OpenPreformatted { name: Text, tag: Span }

// The elements found so far, and those that haven't closed yet, from the outermost in.
type Scan {
  text: Str,
  found: Map<Int, Element> = Map(),
  templates: List<Int> = [],
  links: List<OpenLink> = [],
  preformatted: OpenPreformatted? = none,  // Nothing inside it can close what's outside.
  formula_end: Int = 0,                    // Where the latest formula has its `</math>`.
}

fn elements_of(text: Str) -> Map<Int, Element> {
  var scan = Scan { text }, at = 0
  while at < text.size { at = scan.step(at) }
  scan.close_preformatted(Span { start: at, end: at })
  scan.abandon(0, at)
  scan.found
}

// Returns where to go on from.
fn Scan.step(edit self, at: Int) -> Int {
  rest = @text.bytes[at..]
  if tags.tag_at(@text, at) is some(tag) {
    @add_tag(tag, Span { start: at, end: tag.end })
    return tag.end
  }

  if entities.entity_at(@text, at) is some(entity) {
    kind: Kind = if entity.character.is_space() { :space } else { :literal(entity.character) }
    @add_empty(kind, Span { start: at, end: entity.end })
    return entity.end
  }

  if at < @formula_end and rest[0] is '{' | '}' | '[' | ']' | '|' | '=' {
    @add_empty(:literal(Char(rest[0])), Span { start: at, end: at + 1 })
    return at + 1
  }

  if rest.starts_with("\{\{") and not rest.starts_with("\{\{\{") {
    @templates.push(at)
    return at + 2
  }

  if rest.starts_with("[[") {
    @links.push(OpenLink { start: at })
    return at + 2
  }

  if rest.starts_with("}}") and @close_template(at) { return at + 2 }
  if rest.starts_with("]]") and @close_link(at) { return at + 2 }
  if rest[0] is '[' | ']' and edit @links.last() is some(link) {
    link.has_open_bracket = rest[0] == '['
  }

  at + 1
}

fn Scan.add_tag(edit self, tag: tags.Tag, span: Span) {
  if tag.name == "math" and tag.role == :opens and formula_end(@text, span.end) is some(end) {
    @formula_end = end
  }

  if preformatted_tags.has(tag.name) and tag.role == :opens and @preformatted is none {
    @preformatted = OpenPreformatted { name: tag.name, tag: span }
  } else if tag.role == :closes and @preformatted is some(open) and open.name == tag.name {
    @close_preformatted(span)
  } else {
    @add_empty(if tag.name == "br" { :space } else { :tag }, span)
  }
}

// Each `<math>` needs its own `</math>`, or one that lacks it would hide every tree before the
// next.
fn formula_end(text: Str, start: Int) -> Int? {
  for at in start..text.size {
    tag = tags.tag_at(text, at) else continue
    if tag.name == "math" and tag.role == :closes { return at }
    if tag.name == "math" or preformatted_tags.has(tag.name) { break }
  }

  none
}

fn Scan.add_empty(edit self, kind: Kind, span: Span) {
  @found[span.start] = Element { kind, span, inside: Span { start: span.end, end: span.end } }
}

// `at` is where its two closing brackets are.
fn Scan.add_bracketed(edit self, kind: Kind, start: Int, at: Int) {
  inside = Span { start: start + 2, end: at }
  @found[start] = Element { kind, span: Span { start, end: at + 2 }, inside }
}

fn Scan.close_preformatted(edit self, closing: Span) {
  opening = @preformatted.take()?.tag else return
  @abandon(opening.start, closing.start)
  @found[opening.start] = Element {
    kind: :preformatted,
    span: Span { start: opening.start, end: closing.end },
    inside: Span { start: opening.end, end: closing.start },
  }
}

fn Scan.close_template(edit self, at: Int) -> Bool {
  start = @templates.last() else return false
  if @is_outside_preformatted(start) { return false }

  @abandon(start + 1, at)
  _ = @templates.pop()
  @add_bracketed(template_kind(@text[start + 2..]), start, at)
  true
}

fn Scan.close_link(edit self, at: Int) -> Bool {
  link = @links.last() else return false
  if @is_outside_preformatted(link.start)
      or (@templates.last() is some(inner) and inner > link.start) {
    return false
  }

  // In `[[File:a|b[1]]]`, the first of the three ends the caption.
  if link.has_open_bracket and @text.get(at + 2) == ']' { return false }

  _ = @links.pop()
  @add_bracketed(link_kind(@text[link.start + 2..]), link.start, at)
  true
}

fn Scan.is_outside_preformatted(self, at: Int) -> Bool {
  @preformatted is some(open) and at < open.tag.start
}

// Whatever has opened since `start` will never close. It's only text, unless it's a tree.
fn Scan.abandon(edit self, start: Int, end: Int) {
  while @links.last() is some(link) and link.start >= start { _ = @links.pop() }
  while @templates.last() is some(opened) and opened >= start {
    _ = @templates.pop()
    if not template_kind(@text[opened + 2..]).is_tree() { continue }
    span = Span { start: opened, end }
    @found[opened] = Element { kind: :unclosed_clade, span, inside: span }
  }
}

// These two take the text after the opening brackets.
fn template_kind(text: Str) -> Kind {
  (written, _) = unicode.split_prefix_where(text, c => c is not '|' | '{' | '}')
  page = written.lower_ascii().replace("_", " ")
  bare = match page.cut(':') {
    (prefix, some(rest)) if unicode.trim(prefix) == "template" => rest
    else => page[..]
  }

  name = unicode.words(bare).join(" ")
  match name {
    "clade" | "cladex" => :clade
    "clade gallery" => :template
    "nowrap" => :nowrap
    else => if name.starts_with("clade") { :other_clade } else { :template }
  }
}

fn link_kind(text: Str) -> Kind {
  (prefix, rest) = unicode.split_prefix_where(text, c => c is not ':' | '|' | '[' | ']')
  is_picture = unicode.trim(prefix).lower_ascii() is "file" | "image" and rest.starts_with(":")
  if is_picture { :picture } else { :link }
}
