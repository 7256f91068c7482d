// Lays out a drawing's marks, and joins those that touch.
import ./marks { Mark, Shape }

// A mark and its joins. Each join is a position in the list of pieces.
pub data Piece {
  row: Int,
  mark: Mark,
  source: Int? = none,  // The piece whose line leads to this one, from the root's side.
  above: Int? = none,
  below: Int? = none,
}

// A label has no shape.
pub fn Piece.shape(self) -> Shape? {
  if @mark.content is :stroke(shape) { shape } else { none }
}

pub type Grid {
  pub readonly pieces: List<Piece>,  // In reading order.
}

pub fn Grid.new(drawing: Str) -> Grid {
  var grid = Grid { pieces: [] }
  for row, line in drawing.lines() {
    for mark in marks.split_row(line) { grid.pieces.push(Piece { row, mark }) }
  }

  for at in 0..grid.pieces.size {
    if at > 0 and leads_to(grid.pieces[at - 1], grid.pieces[at]) { grid.pieces[at].source = at - 1 }
    grid.join_upward(at)
  }

  grid
}

// The position of the piece that covers a cell.
fn Grid.find(self, row: Int, column: Int) -> Int? {
  at = @pieces.partition_point(piece => (piece.row, piece.mark.end) <= (row, column))
  found = try @pieces.get(at)
  if found.row == row and found.mark.start <= column { at } else { none }
}

// Whether a line runs from one piece to the next in its row.
fn leads_to(left: Piece, right: Piece) -> Bool {
  if left.row != right.row { return false }
  gap = right.mark.start - left.mark.end
  match (left.shape(), right.shape()) {
    (some(first), some(second)) => gap == 0 and arms_meet(first.right, second.left)
    (some(first), none) => first.right == :drawn  // Names may be lined up far to the right.
    (none, some(second)) => gap <= 1 and second.left == :drawn
    (none, none) => false
  }
}

// Two uprights side by side, as in `|+--`, are separate lines.
table arms_meet(first: marks.Arm, second: marks.Arm) -> Bool {
  :drawn    | :drawn or :possible => true
  :possible | :drawn              => true
  _         | _                   => false
}

fn Grid.join_upward(edit self, at: Int) {
  shape = @pieces[at].shape() else return
  if shape.up == :absent { return }
  upper = @find(@pieces[at].row - 1, @pieces[at].mark.start) else return
  upper_shape = @pieces[upper].shape() else return
  if upper_shape.down == :absent { return }

  @pieces[at].above = upper
  @pieces[upper].below = at
}

// The pieces of the upright line that begins at `top`, from there down.
pub fn Grid.bar(self, top: Int) -> List<Int> {
  var bar: List<Int> = [top], at = top
  while @pieces[at].below is some(next) {
    bar.push(next)
    at = next
  }

  bar
}
