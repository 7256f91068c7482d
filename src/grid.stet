// Lays out a drawing's marks, and joins those that touch.
import graph
import unicode
import ./marks { Mark, Shape }
import ./refusal { Place, Problem, Refusal }

// A mark and its joins. Each join is a position in the list of pieces.
pub data Piece {
  row: Int,
  mark: Mark,
  source: Int? = none,  // The piece whose line leads to this one, from the root's side.
  above: Int? = none,
  below: Int? = none,
  onward: Size = 0,  // How many it leads to. A `|` can lead to a corner as well as rightward.
}

// A label has no shape.
pub fn Piece.shape(self) -> Shape? {
  if @mark.content is :stroke(shape) { shape } else { none }
}

pub fn Piece.place(self) -> Place { Place { line: @row + 1, column: @mark.start + 1 } }

pub fn Piece.refusal(self, take problem: Problem) -> Refusal {
  Refusal { place: @place(), problem }
}

pub fn Piece.leads_on(self) -> Bool { @onward > 0 }

// Whether no line leads to it or from it.
pub fn Piece.is_bare(self) -> Bool { @source is none and not @leads_on() }

pub spec fn is_source(pieces: [Piece], at: Int) -> Bool {
  any piece in pieces { piece.source is some(source) and source == at }
}

pub type Grid {
  pub readonly pieces: List<Piece>,  // In reading order.
}
  claim every at, piece in @pieces { piece.leads_on() == is_source(@pieces, at) }

pub fn Grid.new(drawing: Str) -> Grid {
  rows = rows_of(drawing)
  Grid.of(rows.size, row => marks.split_row(rows[row]))
}

pub fn Grid.of(height: Int, marks_in: fn(Int) -> List<Mark>) -> Grid {
  var pieces = List<Piece>()
  for row in 0..height {
    invariant every piece in pieces { piece.is_bare() }

    for mark in marks_in(row) { pieces.push(Piece { row, mark }) }
  }

  var grid = Grid { pieces }
  for at in 0..grid.pieces.size {
    if at > 0 and leads_to(grid.pieces[at - 1], grid.pieces[at]) { grid.lead(at - 1, at) }
    grid.join_upward(at)
  }

  for at in 0..grid.pieces.size { grid.join_at_corner(at) }
  grid.part_stacked_forks()
  grid.join_named_forks()
  grid
}

// Pasted text can have any of Unicode's line endings. Those next to an LF are part of it.
pub fn rows_of(drawing: Str) -> List<Str> {
  drawing.lines().flat_map(line => {
    unicode.split_where(unicode.trim_where(line, is_line_ending), is_line_ending)
  })
}

fn is_line_ending(character: Char) -> Bool {
  character is '\r' | '\u{b}' | '\u{85}' | '\u{2028}' | '\u{2029}'
}

// The position of the piece that covers a cell.
pub fn Grid.find(self, row: Int, column: Int) -> Int? {
  at = @pieces.partition_point(piece => (piece.row, piece.mark.end) <= (row, column))
  found = try @pieces.get(at)
  if found.row == row and found.mark.start <= column { at } else { none }
}

fn Grid.lead(edit self, source: Int, at: Int) {
  require @pieces[at].source is none

  @pieces[at].source = source
  @pieces[source].onward += 1
}

// Whether a line runs from one piece to the next in its row.
fn leads_to(left: Piece, right: Piece) -> Bool {
  if left.row != right.row { return false }
  gap = right.mark.gap
  match (left.shape(), right.shape()) {
    (some(first), some(second)) => gap == 0 and arms_meet(first.right, second.left)
    (some(first), none) => first.right == :drawn  // Names may be lined up far to the right.
    (none, some(second)) => gap <= 1 and second.left == :drawn
    (none, none) => false
  }
}

// Two uprights side by side, as in `|+--`, are separate lines.
table arms_meet(first: marks.Arm, second: marks.Arm) -> Bool {
  :drawn    | :drawn or :possible => true
  :possible | :drawn              => true
  _         | _                   => false
}

fn Grid.join_upward(edit self, at: Int) {
  shape = @pieces[at].shape() else return
  if shape.up == :absent { return }
  upper = @find(@pieces[at].row - 1, @pieces[at].mark.start) else return
  upper_shape = @pieces[upper].shape() else return
  if upper_shape.down == :absent { return }

  @pieces[at].above = upper
  @pieces[upper].below = at
}

fn Grid.join_at_corner(edit self, at: Int) {
  piece = @pieces[at]
  if piece.source is not none or piece.above is not none or piece.below is not none { return }
  if @upright_at_corner(at) is some(upright) { @lead(upright, at) }
}

// `_`, `/` and `\` begin in a corner of their cell, where they can meet the end of an upright line
// in the next row.
pub fn Grid.upright_at_corner(self, at: Int) -> Int? {
  piece = @pieces[at]
  (row, column) = (piece.row, piece.mark.start)
  match piece.shape() {
    some(:underscore) => @upright_top(row + 1, column) else @upright_top(row + 1, column - 1)
    some(:slash) => @upright_top(row + 1, column - 1)
    some(:backslash) => @upright_bottom(row - 1, column - 1)
    else => none
  }
}

fn Grid.upright_top(self, row: Int, column: Int) -> Int? {
  at = try @find(row, column)
  if @pieces[at].shape() == :upright and @pieces[at].above is none { at } else { none }
}

fn Grid.upright_bottom(self, row: Int, column: Int) -> Int? {
  at = try @find(row, column)
  if @pieces[at].shape() == :upright and @pieces[at].below is none { at } else { none }
}

// In ASCII, a fork whose first `+` is right under another fork seems to continue that fork's line.
// This parts them if there's just one way to give each a stem and at least two branches. There is,
// when cutting as high as possible and as low as possible come to the same.
fn Grid.part_stacked_forks(edit self) {
  for top in 0..@pieces.size {
    if @pieces[top].above is not none { continue }
    bar = @bar(top)
    highest = @earliest_cuts(bar) else continue
    if @earliest_cuts(bar.reversed()) != highest.reversed() { continue }

    for (upper, lower) in highest {
      @pieces[upper].below = none
      @pieces[lower].above = none
    }
  }
}

// Goes along a bar in either direction, and cuts it as soon as it has passed a whole fork. Each cut
// is the pieces above and below it. The result is none if some part is left that isn't one fork.
fn Grid.earliest_cuts(self, bar: [Int]) -> List<(Int, Int)>? {
  var cuts = List<(Int, Int)>(), stems = 0, branches = 0
  for step, at in bar {
    if stems == 1 and branches >= 2 {
      (upper, lower) = (min(bar[step - 1], at), max(bar[step - 1], at))
      if @can_part(upper, lower) {
        cuts.push((upper, lower))
        stems = 0
        branches = 0
      }
    }

    if @pieces[at].source is not none { stems += 1 }
    branches += @pieces[at].onward
  }

  if stems == 1 and branches >= 2 { cuts } else { none }
}

// An upright line that no other line leads to may belong to a name: one just to its left, or as in
// an outline, one just above it. Only one line can leave a name.
fn Grid.join_named_forks(edit self) {
  for top in 0..@pieces.size {
    if @pieces[top].shape() is none or @pieces[top].above is not none or @has_stem(top) { continue }

    beside = @bar(top).filter(at => @follows_label(at)).map(at => (at - 1, at))
    overhead: List<(Int, Int)> = if @label_over(top) is some(label) { [(label, top)] } else { [] }
    for (label, at) in beside + overhead {
      if @pieces[label].leads_on() { continue }
      @lead(label, at)
      break
    }
  }
}

pub fn Grid.follows_label(self, at: Int) -> Bool {
  piece = @pieces[at]
  label = @pieces.get(at - 1) else return false
  label.shape() is none
    and label.row == piece.row
    and piece.mark.gap <= 1
    and piece.shape()?.left == :possible
}

// A line may hang from any letter of a name, or from the space before it.
pub fn Grid.label_over(self, at: Int) -> Int? {
  piece = @pieces[at]
  if piece.shape()?.up == :absent { return none }
  upper = try (@find(piece.row - 1, piece.mark.start) else @find(piece.row - 1, piece.mark.end))
  if @pieces[upper].shape() is none { upper } else { none }
}

// Whether one fork could end at `upper`, and another begin right under it. ASCII doesn't show that.
pub fn Grid.can_part(self, upper: Int, lower: Int) -> Bool {
  are_joints = [upper, lower].all(at => not @pieces[at].is_bare())
  are_joints and @pieces[upper].shape()?.down == :possible and @pieces[lower].shape() == :plus
}

// Whether this is meant as a tree, even if it's damaged. Prose has dashes, a table has joints, and
// code has the odd `+=`, but a tree has several lines that leave joints, and some lead to names.
pub fn Grid.has_branches(self) -> Bool {
  branches = @pieces.count(
    piece => piece.source is some(source)
      and @pieces[source].shape() is some(shape)
      and not shape.is_level()
  )
  branches >= 2 and @pieces.any(piece => piece.shape() is none and piece.source is not none)
}

// Each set of pieces that are joined to each other. The sets and their pieces are in reading order.
pub fn Grid.joined_sets(self) -> List<List<Int>> {
  var joins = graph.UnionFind()
  for at, piece in @pieces {
    if piece.source is some(source) { _ = joins.union(at, source) }
    if piece.above is some(upper) { _ = joins.union(at, upper) }
  }

  labels = joins.labels(@pieces.size)
  List.filled_by(@pieces.size, at => at).group_by(at => labels[at]).values()
}

// Whether a piece is a tip, or leaves an upright line of several rows. A tree needs all of those,
// though it can do without its root's stem and name.
pub fn Grid.is_tip_or_branch(self, at: Int) -> Bool {
  source = @pieces[@pieces[at].source else return false]
  is_tip = @pieces[at].shape() is none and not @pieces[at].leads_on()
  is_tip or source.above is not none or source.below is not none
}

// Whether anything leads to the upright line that begins at `top`.
pub fn Grid.has_stem(self, top: Int) -> Bool { @bar(top).any(at => @pieces[at].source is not none) }

// The pieces of the upright line that begins at `top`, from there down.
pub fn Grid.bar(self, top: Int) -> List<Int> {
  var bar: List<Int> = [top], at = top
  while @pieces[at].below is some(next) {
    bar.push(next)
    at = next
  }

  bar
}
