// Refuses a drawing that might trace as some other tree than the one that was meant.
//
// Each flaw has a function, which looks for it at one piece.
import ./grid { Grid }
import ./refusal { Refusal }

// Only one flaw is reported, so this order decides which. Flaws on one line here have the same
// rank, and the first in the drawing wins.
pub fn refuse_any(layout: Grid) {
  refuse_first(layout, at => loose_end(layout, at))
  refuse_first(layout, at => two_readings(layout, at) else doubtful_tip(layout, at))
  refuse_first(layout, at => text_on_branch(layout, at))
  refuse_first(layout, at => two_names(layout, at) else fork_in_name(layout, at))
}

fn refuse_first(layout: Grid, flaw_at: fn(Int) -> Refusal?) {
  for at in 0..layout.pieces.size {
    if flaw_at(at) is some(flaw) { fail flaw }
  }
}

// A line that stops short means that a row is missing or has slipped sideways.
fn loose_end(layout: Grid, at: Int) -> Refusal? {
  piece = layout.pieces[at]
  shape = try piece.shape()
  source_row = if piece.source is some(source) { layout.pieces[source].row } else { piece.row }
  is_top = piece.above is none and source_row >= piece.row
  is_bottom = piece.below is none and source_row <= piece.row
  is_loose_right = shape.right == :drawn and not piece.leads_on()
  is_loose_below = is_bottom and (piece.is_bare() or shape.down == :drawn)

  // A line with no stem is the root, which may come down from nowhere.
  is_loose_above = is_top and (piece.is_bare() or shape.up == :drawn) and layout.has_stem(at)
  if is_loose_right or is_loose_below or is_loose_above { piece.refusal(:loose_end) } else { none }
}

// An upright line that begins under a name, and could either hang from it or be part of a fork
// below.
fn two_readings(layout: Grid, top: Int) -> Refusal? {
  piece = layout.pieces[top]
  if piece.shape() is none or piece.above is not none { return none }
  label = try layout.label_over(top)
  if layout.pieces[label].source is none { return none }

  is_doubtful = if layout.pieces[label].leads_on() {
    could_be_half_of_numbered_fork(layout, top, label)
  } else {
    could_hang_from_tip(layout, top, label)
  }

  if is_doubtful { piece.refusal(:two_readings) } else { none }
}

// PHYLIP writes a number in place of a fork's `+`. That cuts the upright line in two, and the top
// half then seems to hang from the name above.
fn could_be_half_of_numbered_fork(layout: Grid, top: Int, label: Int) -> Bool {
  if layout.pieces[top].source != label { return false }

  // A number over several rows shows that this is an outline whose forks are named by their
  // support.
  bar = layout.bar(top)
  if bar.size > 1 and layout.pieces[label].mark.is_number { return false }

  bottom = layout.pieces[bar[bar.size - 1]]
  below = layout.pieces[layout.find(bottom.row + 1, bottom.mark.start) else return false]
  is_on_branch = below.source is not none and below.leads_on()
  bottom.shape()?.down == :possible and is_on_branch and below.mark.is_number
}

// Whether a fork's first branches could as well hang from the tip above them, and only happen to
// touch the rest.
fn could_hang_from_tip(layout: Grid, top: Int, tip: Int) -> Bool {
  // Only the name itself raises a doubt, or adding a footnote could get a drawing refused.
  if layout.pieces[top].mark.start >= layout.pieces[tip].mark.name_end() { return false }

  bar = layout.bar(top)
  stem = bar.find_where(at => layout.pieces[at].source is not none) else return false
  for cut in 1..=stem {
    if layout.can_part(bar[cut - 1], bar[cut]) {
      return bar[cut..].sum(at => layout.pieces[at].onward) >= 2
    }
  }

  false
}

// A name that could be a tip, and could as well lead into the line on its right, which has another
// way in or points back at it.
fn doubtful_tip(layout: Grid, at: Int) -> Refusal? {
  name = layout.pieces[at]
  if name.shape() is not none or name.source is none { return none }
  next = try layout.pieces.get(at + 1)
  is_doubtful = if next.source == at {
    layout.upright_at_corner(at + 1) is not none or name.mark.ends_in_arrowhead()
  } else {
    not name.leads_on() and layout.follows_label(at + 1) and not is_in_smallest_fork(layout, at + 1)
  }

  if is_doubtful { name.refusal(:doubtful_tip) } else { none }
}

// Whether a piece is one of just two joints, each with a branch, that a line leads to. There's no
// room there for a second fork.
fn is_in_smallest_fork(layout: Grid, at: Int) -> Bool {
  pieces = layout.pieces
  top = pieces[at].above else at
  if pieces[top].above is not none { return false }

  bar = layout.bar(top)
  bar.size == 2
    and bar.all(joint => pieces[joint].onward == 1)
    and bar.any(joint => pieces[joint].source is some(stem) and pieces[stem].shape() is not none)
}

// A label that has taken in a joint of the upright line that ends at this piece, and with it
// perhaps a short branch and its species.
fn text_on_branch(layout: Grid, at: Int) -> Refusal? {
  piece = layout.pieces[at]
  shape = try piece.shape()
  for (row, arm) in [(piece.row - 1, shape.up), (piece.row + 1, shape.down)] {
    if arm == :absent { continue }
    for column in [piece.mark.start, piece.mark.end] {
      found = layout.find(row, column) else continue
      label = layout.pieces[found]
      joint = label.mark.hidden_joints.get(column) else continue

      // An outline may hang from the end of a heading, such as `Aves:`.
      if piece.source == found and column == label.mark.name_end() - 1 { continue }

      // A name that's part of the tree may have underscores, or punctuation beside the line.
      is_in_line = column == piece.mark.start and joint != :underscore
      if is_in_line or (label.is_bare() and joint.right == :drawn) {
        return label.refusal(:text_on_branch)
      }
    }
  }

  none
}

// A fork that hangs from a name above, though only spaces part its first branch from another name
// on its left. Text that no line leads to is no name.
fn two_names(layout: Grid, top: Int) -> Refusal? {
  if layout.pieces[top].source != try layout.label_over(top) { return none }
  first_branch = try layout.bar(top).first_where(at => layout.pieces[at].leads_on())
  left = layout.pieces[first_branch - 1]
  joint = layout.pieces[first_branch]
  is_name = left.row == joint.row and left.shape() is none and left.source is not none
  if is_name { joint.refusal(:two_names) } else { none }
}

// An inner name such as `o- Pan`, which would give a fork to a name that's meant as a tip.
fn fork_in_name(layout: Grid, at: Int) -> Refusal? {
  name = layout.pieces[at]
  if name.leads_on() and name.mark.begins_like_fork() { name.refusal(:fork_in_name) } else { none }
}
