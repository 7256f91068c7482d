// Draws trees at random in the layouts that people and other programs use. It shares nothing with
// picture.stet, or with the code that reads drawings.
import random { Rng }
import unicode
import ./samples { one_of }
import ./tree { Tree }

// How a fork is drawn. README.md shows each of these.
pub type Style = boxed | corners | pluses | outline | underscores | slashes

pub data Sketch {
  rows: List<Text>,
  stem: Int,                 // The row whose left end is the root.
  is_crowded: Bool = false,  // Whether a fork's first `+` touches the branch above it.
}

// What a fork's upright line has in one row.
type Joint = first | middle | last | between

// Each has its level line, and then its four joints without a stem, and with one.
const box_pens: List<Text> = ["─┌├└│┬┼┴┤", "─╭├╰│┬┼┴┤", "━┏┣┗┃┳╋┻┫", "═╔╠╚║╦╬╩╣"]
const corner_pens: List<Text> = ["-,|`|++++", "-.+'|+|+|", "-/+\\|++++", "=,+`:++++"]
const plus_pens: List<Text> = ["-+++|++++", "-+++!+++!"]

const clade_names: List<Text> = [
  "A", "Aves", "''Homo'' group", "Non-avian taxa", "[[Aves|birds]]", "鳥類",
]

// Each fork gets one of `styles`. `room` makes each branch longer, and further from the next.
// If there are `arm_ends`, each branch to a fork is a short line and then one of those.
pub fn sketch(
  edit rng: Rng,
  whole: Tree,
  styles: [Style],
  room: Size = 0,
  arm_ends: [Text] = [],
) -> Sketch {
  with_arm(sketch_branch(edit rng, whole, styles, room, arm_ends), "-".repeat(1 + rng.below(3)))
}

fn sketch_branch(
  edit rng: Rng,
  branch: Tree,
  styles: [Style],
  room: Size,
  arm_ends: [Text],
) -> Sketch {
  branches = match branch {
    :tip(text) => {
      gap = " ".repeat(one_of(edit rng, [0, 1, 1, 6]))
      return Sketch { rows: text.lines().map(row => gap + row), stem: 0 }
    }
    :fork(inner) => inner
  }

  style = one_of(edit rng, styles)
  pen = one_of(edit rng, pens_of(style)).char_list()
  var rows = List<Text>(), arms = List<Int>(), is_crowded = false
  for inner in branches {
    // An upright line between two slashes needs a row of its own.
    if not rows.is_empty() {
      rows.grow_by(room + Int(style == :slashes) + rng.below(4) / 3, "")
    }

    beyond = sketch_branch(edit rng, inner, styles, room, arm_ends)
    var arm = "{pen[0]}".repeat(room + one_of(edit rng, [1, 2, 2, 2, 5]))
    if inner is :fork(_) and not arm_ends.is_empty() {
      arm = "{pen[0]}{pen[0]}{one_of(edit rng, arm_ends)}"
    } else if inner is :fork(_) and rng.below(5) == 0 {
      arm += " {one_of(edit rng, clade_names)} {pen[0]}{pen[0]}"
    }

    arms.push(rows.size + beyond.stem)
    added = with_arm(beyond, arm).rows
    if beyond.is_crowded or (rows.last() is some(upper) and touches(upper, added[0])) {
      is_crowded = true
    }

    rows.append(added)
  }

  fork = match style {
    :boxed | :corners | :pluses => jointed(edit rng, rows, arms, pen)
    :outline => outlined(edit rng, rows, arms, pen)
    :underscores => underscored(edit rng, rows, arms)
    :slashes => slashed(edit rng, rows, arms)
  }

  Sketch { ..fork, is_crowded }
}

// Whether a `+` is right under something, or under the space before it.
fn touches(upper: Str, lower: Str) -> Bool {
  (above, below) = (cells(upper), cells(lower))
  any column in 0..min(above.size, below.size) {
    below[column] == "+" and (above[column] != " " or above.get(column + 1) != " ")
  }
}

// What's in each column of a row. A wide character's second column is empty.
pub fn cells(row: Str) -> List<Text> {
  var columns = List<Text>()
  for character in row.chars {
    columns.push("{character}")
    columns.grow_by(unicode.char_width(character) - 1, "")
  }

  columns
}

fn pens_of(style: Style) -> List<Text> {
  match style {
    :boxed => box_pens
    :corners => corner_pens
    :pluses => plus_pens
    :outline => box_pens + corner_pens + plus_pens
    :underscores => ["_"]
    :slashes => ["-"]
  }
}

fn with_arm(beyond: Sketch, arm: Str) -> Sketch {
  blank = " ".repeat(unicode.display_width(arm))
  longer =
    with_margin(beyond.rows, beyond.stem, row => if row == beyond.stem { arm } else { blank })
  Sketch { ..longer, is_crowded: beyond.is_crowded }
}

fn with_margin(rows: [Text], stem: Int, margin: fn(Int) -> Text) -> Sketch {
  Sketch { rows: List.filled_by(rows.size, row => margin(row) + rows[row]), stem }
}

fn joint_at(row: Int, arms: [Int]) -> Joint? {
  (top, bottom) = (arms[0], arms[arms.size - 1])
  if row < top or row > bottom { return none }
  if row == top {
    :first
  } else if row == bottom {
    :last
  } else if arms.has(row) {
    :middle
  } else {
    :between
  }
}

// A row from the first branch to the last, leaving out so many at each end.
fn stem_row(edit rng: Rng, arms: [Int], from_top: Int, from_bottom: Int) -> Int {
  arms[0] + from_top + rng.below(arms[arms.size - 1] - arms[0] + 1 - from_top - from_bottom)
}

fn jointed(edit rng: Rng, rows: [Text], arms: [Int], pen: [Char]) -> Sketch {
  stem = stem_row(edit rng, arms, 0, 0)
  with_margin(rows, stem, row => {
    joint = joint_at(row, arms) else return " "
    "{pen[Int(joint) + if row == stem { 5 } else { 1 }]}"
  })
}

// The line hangs from any column of the name, or from the space before it.
fn outlined(edit rng: Rng, rows: [Text], arms: [Int], pen: [Char]) -> Sketch {
  heading = " {one_of(edit rng, clade_names)}"
  indent = " ".repeat(rng.below(unicode.display_width(heading)))
  var below = with_margin(rows, 0, row => {
    if row > arms[arms.size - 1] { return "{indent} " }
    joint: Joint = if row == arms[0] { :middle } else { joint_at(row, arms) else :between }
    "{indent}{pen[1 + Int(joint)]}"
  })

  below.rows.insert(0, heading)
  below
}

// The first branch begins over the upright line, or just right of it.
fn underscored(edit rng: Rng, rows: [Text], arms: [Int]) -> Sketch {
  corner = one_of(edit rng, [' ', '_'])
  with_margin(rows, stem_row(edit rng, arms, 1, 0), row => match joint_at(row, arms) {
    none => " "
    some(:first) => "{Char(corner)}"
    else => "|"
  })
}

fn slashed(edit rng: Rng, rows: [Text], arms: [Int]) -> Sketch {
  with_margin(rows, stem_row(edit rng, arms, 1, 1), row => match joint_at(row, arms) {
    none => "  "
    some(:first) => " /"
    some(:middle) => "|-"
    some(:last) => " \\"
    some(:between) => "| "
  })
}

// The row with ASCII text in place of whatever it had from this column on.
pub fn overwritten(row: Str, column: Size, text: Str) -> Text {
  var columns = cells(row)
  columns.grow_to(max(columns.size, column + text.size), " ")
  for at, character in text.char_list() { columns[column + at] = "{character}" }
  columns.join("")
}

// What a row has in these columns, which may reach past its ends.
pub fn between(row: Str, start: Int, end: Int) -> List<Text> {
  columns = cells(row)
  copy columns[start.clamp(0, columns.size)..end.clamp(0, columns.size)]
}
