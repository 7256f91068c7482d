// Splits one row of a drawing into pieces of line and labels.
import unicode
import ./names

const tab_width = 8

// Text after a gap this wide is a separate label, such as a note in the margin.
const label_gap = 3

// What a row has at one position.
pub type Glyph =
  | plain(Char)    // It's a piece of line if it looks like one.
  | literal(Char)  // It's part of a label whatever it looks like, as an entity is.
  | markup         // It's never a line or a gap, and is only part of a label that has other text.

fn Glyph.is_space(self) -> Bool { self is :plain(character) and character.is_space() }

fn text_of(glyphs: [Glyph], for_markup: Str = "") -> Text {
  var text = ""
  for glyph in glyphs {
    match glyph {
      :plain(character) | :literal(character) => text.push_char(character)
      :markup => text.add(for_markup)
    }
  }

  text
}

// Whether a piece of line reaches one side of its cell. ASCII's `+` and `|` don't show which sides
// they reach, so their neighbors decide.
pub type Arm = absent | possible | drawn

pub table Shape | left: Arm | right: Arm | up: Arm   | down: Arm | characters: Str {
  dash          | :drawn    | :drawn     | :absent   | :absent   | "-=?–—―−─━═┄┅┈┉╌╍╴╶╸╺╼╾"
  underscore    | :drawn    | :drawn     | :absent   | :absent   | "_"
  upright       | :possible | :possible  | :possible | :possible | "|!:¦│┃║┆┇┊┋╎╏╽╿"
  plus          | :possible | :possible  | :possible | :possible | "+"
  slash         | :absent   | :drawn     | :absent   | :drawn    | "/"
  backslash     | :absent   | :drawn     | :drawn    | :absent   | "\\"
  top_left      | :absent   | :drawn     | :absent   | :drawn    | ",.┌┍┎┏╒╓╔╭"
  bottom_left   | :absent   | :drawn     | :drawn    | :absent   | "`'└┕┖┗╘╙╚╰"
  top_right     | :drawn    | :absent    | :absent   | :drawn    | "┐┑┒┓╕╖╗╮"
  bottom_right  | :drawn    | :absent    | :drawn    | :absent   | "┘┙┚┛╛╜╝╯"
  tee_right     | :absent   | :drawn     | :drawn    | :drawn    | "├┝┞┟┠┡┢┣╞╟╠"
  tee_left      | :drawn    | :absent    | :drawn    | :drawn    | "┤┥┦┧┨┩┪┫╡╢╣"
  tee_down      | :drawn    | :drawn     | :absent   | :drawn    | "┬┭┮┯┰┱┲┳╤╥╦"
  tee_up        | :drawn    | :drawn     | :drawn    | :absent   | "┴┵┶┷┸┹┺┻╧╨╩"
  cross         | :drawn    | :drawn     | :drawn    | :drawn    | "┼┽┾┿╀╁╂╃╄╅╆╇╈╉╊╋╪╫╬"
}

const shapes: Map<Char, Shape> = Map.of_pairs(
  Shape.all.flat_map(shape => shape.characters.char_list().map(character => (character, shape)))
)

pub fn Shape.is_level(self) -> Bool { self is :dash | :underscore }

pub type Content = stroke(Shape) | label(Text)

// A label or a piece of line, which fills the columns from `start` up to `end` as a screen shows
// them. A run of dashes is one mark.
pub data Mark {
  start: Int,
  end: Int,
  content: Content,
  gap: Int,                   // The widest run of blank columns since the mark before it.
  annotation_width: Int = 0,  // The columns at a label's end that are no part of its name.
  is_number: Bool = false,

  // By column, the characters of a label that could be joints, as the comma in `95,- Pan` could.
  hidden_joints: Map<Int, Shape> = Map(),
}

pub fn Mark.name_end(self) -> Int { @end - @annotation_width }

// Whether a line after this label would point back at it, as in `Human <-- us`.
pub fn Mark.ends_in_arrowhead(self) -> Bool {
  @content is :label(text) and ["<", "←", "◄", "◀"].any(head => text.ends_with(head))
}

// Whether this label's name begins as `o- Pan` does, with what could be a joint and a short branch.
pub fn Mark.begins_like_fork(self) -> Bool {
  :label(text) = @content else return false
  (word, some(_)) = names.plain(text).cut(' ') else return false
  var joint = word.char_list()
  line = joint.pop() else return false
  is_letter = joint is [only] and unicode.is_letter(only)
  shapes.get(line) == :dash
    and not is_punctuation(line)
    and (is_letter or is_number(Text.from_chars(joint)))
}

pub fn split_row(row: Str) -> List<Mark> {
  characters = visible_characters(row)
  split(characters.map(character => Glyph.plain(character)), screen_columns(characters))
}

// `columns` has the column of each glyph, and then the column after the last.
pub fn split(glyphs: [Glyph], columns: [Int]) -> List<Mark> {
  var marks = List<Mark>(), at = 0, last_end = 0
  while at < glyphs.size {
    first = at
    at += 1
    if glyphs[first].is_space() or glyphs[first] == :markup { continue }

    gap = widest_gap(glyphs[last_end..first], columns[last_end..first + 1])
    if stroke_at(glyphs, first) is some(shape) {
      while shape.is_level() and stroke_at(glyphs, at) == shape { at += 1 }
      marks.push(Mark { start: columns[first], end: columns[at], content: :stroke(shape), gap })
    } else {
      start = last_end + leading_markup_start(glyphs[last_end..first])
      at = label_end(glyphs, columns, first)
      marks.push(label_mark(glyphs[start..at], columns[start..at + 1], gap))
    }

    last_end = at
  }

  marks
}

fn widest_gap(between: [Glyph], columns: [Int]) -> Int {
  var widest = 0, start = 0
  for at, glyph in between {
    if glyph == :markup { start = at + 1 }
    widest = max(widest, columns[at + 1] - columns[start])
  }

  widest
}

// Markup just before a name belongs to its label, so an outline may hang from `{{extinct}} Aves`.
fn leading_markup_start(before: [Glyph]) -> Int {
  var start = before.size
  while before[..start].last_items(2).find(:markup) is some(at) { start = max(start - 2, 0) + at }
  start
}

fn label_mark(glyphs: [Glyph], columns: [Int], gap: Int) -> Mark {
  text: Text = unicode.trim(text_of(glyphs))
  name_size = names.before_annotations(text_of(glyphs, for_markup: " ")).char_count()
  end = columns[glyphs.size]
  Mark {
    start: columns[0],
    end,
    gap,
    annotation_width: end - columns[name_size],
    is_number: is_number(names.without_annotations(text)),
    hidden_joints: joints_in(glyphs[..name_size], columns[..name_size]),
    content: :label(text),
  }
}

// Support values count, such as `0.95`, `95%` and `95/100`.
fn is_number(text: Str) -> Bool {
  text.chars.any(c => c.is_digit()) and text.chars.all(c => c is '0'..='9' | '.' | ',' | '%' | '/')
}

fn joints_in(label: [Glyph], columns: [Int]) -> Map<Int, Shape> {
  var joints = Map<Int, Shape>()
  for at, column in columns {
    if joint_at(label, at) is some(shape) { joints[column] = shape }
  }

  joints
}

fn joint_at(label: [Glyph], at: Int) -> Shape? {
  shape = try stroke_at(label, at)
  is_joint = match shape {
    :dash => false

    // In `x+y` or `Fig. 1: apes`, it's only punctuation.
    :upright | :plus => at == label.size - 1
      or (label.get(at - 1) is some(previous) and previous.is_space())
      or (stroke_at(label, at + 1) is some(next) and next.is_level())
    else => shape.right == :drawn
  }

  if is_joint { shape } else { none }
}

pub fn visible_characters(row: Str) -> List<Char> {
  row.char_list().filter(character => not is_invisible(character))
}

// Web pages leave such characters in copied text. Dropping them also keeps a drawing from sending
// commands to the reader's terminal.
pub fn is_invisible(character: Char) -> Bool {
  if character is '\t' | ' '..='~' { return false }
  character.is_unsafe_to_print() or unicode.is_default_ignorable(character)
}

// The column of each character, and then the column after the last.
pub fn screen_columns(characters: [Char]) -> List<Int> {
  var columns: List<Int> = [0], column = 0
  for character in characters {
    column += width(character, column)
    columns.push(column)
  }

  columns
}

pub fn width(character: Char, column: Int) -> Int {
  if character == '\t' { tab_width - column % tab_width } else { unicode.char_width(character) }
}

fn is_punctuation(character: Char) -> Bool {
  character is ',' | '.' | '`' | '\'' | '/' | '\\' | '?'
}

// Punctuation is only a piece of line if a line goes on from it.
fn stroke_at(glyphs: [Glyph], at: Int) -> Shape? {
  :plain(character) = try glyphs.get(at) else return none
  shape = try shapes.get(character)
  if not is_punctuation(character) { return shape }

  :plain(following) = try glyphs.get(at + 1) else return none
  next = try shapes.get(following)
  if (next.is_level() or next == :plus) and not is_punctuation(following) { shape } else { none }
}

// The position after the last glyph of the label that begins at `first`.
fn label_end(glyphs: [Glyph], columns: [Int], first: Int) -> Int {
  var end = first, open_brackets = 0
  for at in first..glyphs.size {
    glyph = glyphs[at]
    if glyph is :plain('\t') { break }  // Its width would depend on where the label happens to be.
    if glyph.is_space() { continue }
    if columns[at] - columns[end] >= label_gap { break }

    // Wiki links and templates have a `|` that's no part of the drawing.
    if glyph is :plain('[' | '{') { open_brackets += 1 }
    if glyph is :plain(']' | '}') and open_brackets > 0 { open_brackets -= 1 }
    is_in_brackets = glyph is :plain('|') and open_brackets > 0
    if not is_in_brackets and interrupts_label(glyphs, at) { break }
    end = at + 1
  }

  end
}

// Whether a line begins here, in the middle of text. A name may have a lone hyphen, plus or colon.
fn interrupts_label(glyphs: [Glyph], at: Int) -> Bool {
  :plain(character) = glyphs[at] else return false
  shape = stroke_at(glyphs, at) else return false
  if character is '|' | '─'..='╿' { return true }
  if is_punctuation(character) { return glyphs[at - 1].is_space() }

  next = stroke_at(glyphs, at + 1) else return false
  if begins_branch_length(glyphs, at + 1) { return false }
  if (shape == :underscore) != (next == :underscore) { return false }  // One alone is a space.
  if shape.is_level() { next.left != :absent } else { shape == :plus and next.is_level() }
}

// Whether a length such as `:0.12` or `:1e-05` begins here, whatever comes after it.
fn begins_branch_length(glyphs: [Glyph], colon: Int) -> Bool {
  if glyphs[colon] is not :plain(':') { return false }
  var number_end = colon + 1
  while glyphs.get(number_end) is some(:plain('0'..='9' | '.')) { number_end += 1 }
  end = exponent_end(glyphs, number_end) else number_end
  names.is_branch_length(text_of(glyphs[colon..end]))
}

// Returns none unless an exponent, such as `e5` or `E-05`, begins at `start`.
fn exponent_end(glyphs: [Glyph], start: Int) -> Int? {
  if glyphs.get(start) is not some(:plain('e' | 'E')) { return none }
  has_sign = glyphs.get(start + 1) is some(:plain('+' | '-'))
  first_digit = start + 1 + Int(has_sign)
  var end = first_digit
  while glyphs.get(end) is some(:plain('0'..='9')) { end += 1 }
  if end > first_digit { end } else { none }
}
