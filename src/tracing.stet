// Follows the lines of a drawing from its root to its species.
import ./drawing { Drawing, Node, StrayText }
import ./grid { Grid, Piece, is_source }
import ./refusal { Place, Problem, Refusal }

pub fn read_drawing(text: Str) -> Drawing {
  claim if succeeds and Grid.new(text) returns joined {
    lists_every_stray(result.stray_text, joined.pieces)
  }

  read_grid(Grid.new(text))
}

pub fn read_grid(layout: Grid) -> Drawing {
  claim if succeeds { lists_every_stray(result.stray_text, layout.pieces) }

  refuse_loose_ends(layout)
  refuse_two_readings(layout)
  refuse_text_on_branches(layout)
  refuse_wrong_names(layout)

  nodes = connect(layout)
  Drawing.of(nodes, find_root(nodes), stray_labels(layout))
}

// Whether each label that no line leads to or from is listed, with its place.
pub spec fn lists_every_stray(listed: [StrayText], pieces: [Piece]) -> Bool {
  every at, piece in pieces {
    if piece.mark.content is :label(text) and piece.source is none and not is_source(pieces, at) {
      any stray in listed {
        stray.text == text
          and stray.place.line == piece.row + 1
          and stray.place.column == piece.mark.start + 1
      }
    }
  }
}

fn stray_labels(layout: Grid) -> List<StrayText> {
  claim lists_every_stray(result, layout.pieces)

  var strays = List<StrayText>()
  for piece in layout.pieces {
    if piece.mark.content is :label(text) and piece.is_bare() {
      strays.push(StrayText { place: place_of(piece), text })
    }
  }

  strays
}

// The one node that nothing leads to, apart from stray labels.
fn find_root(nodes: Map<Int, Node>) -> Int {
  var root: Int? = none
  for top, node in nodes {
    if node.stem is not none or (node.label is not none and node.branches.is_empty()) { continue }
    if root is not none { fail Refusal { place: node.place, problem: :detached } }
    root = top
  }

  root else fail Refusal { place: Place { line: 1, column: 1 }, problem: :no_tree }
}

fn place_of(piece: Piece) -> Place { Place { line: piece.row + 1, column: piece.mark.start + 1 } }

fn unreadable(piece: Piece, take problem: Problem) -> Refusal {
  Refusal { place: place_of(piece), problem }
}

fn connect(layout: Grid) -> Map<Int, Node> {
  var nodes = Map<Int, Node>(), tops = List<Int>()
  for at, piece in layout.pieces {
    tops.push(if piece.above is some(upper) { tops[upper] } else { at })
    label: Text? = if piece.mark.content is :label(text) { text } else { none }
    if piece.above is none { nodes[at] = Node { place: place_of(piece), label } }
  }

  for at, piece in layout.pieces {
    source = piece.source else continue
    if nodes[tops[at]].stem is not none { fail unreadable(piece, :second_stem) }
    nodes[tops[at]].stem = tops[source]
    nodes[tops[source]].branches.push(tops[at])
  }

  nodes
}

// A line that stops short means that a row is missing or has slipped sideways. What's left might
// still trace as a tree, but not as the one that was meant.
fn refuse_loose_ends(layout: Grid) {
  for at, piece in layout.pieces {
    shape = piece.shape() else continue
    source_row = if piece.source is some(source) { layout.pieces[source].row } else { piece.row }
    is_top = piece.above is none and source_row >= piece.row
    is_bottom = piece.below is none and source_row <= piece.row
    is_loose_right = shape.right == :drawn and not piece.leads_on()
    is_loose_below = is_bottom and (piece.is_bare() or shape.down == :drawn)

    // A line with no stem is the root, which may come down from nowhere.
    is_loose_above = is_top and (piece.is_bare() or shape.up == :drawn) and layout.has_stem(at)
    if is_loose_right or is_loose_below or is_loose_above { fail unreadable(piece, :loose_end) }
  }
}

fn refuse_two_readings(layout: Grid) {
  for at, piece in layout.pieces {
    is_top = piece.shape() is not none and piece.above is none
    if is_top and layout.has_two_readings(at) { fail unreadable(piece, :two_readings) }
    if layout.is_doubtful_tip(at) { fail unreadable(piece, :doubtful_tip) }
  }
}

// Text that touches a joint can take it in, along with a short branch and its species.
fn refuse_text_on_branches(layout: Grid) {
  for at in 0..layout.pieces.size {
    if layout.label_hiding_joint(at) is some(label) {
      fail unreadable(layout.pieces[label], :text_on_branch)
    }
  }
}

// Either of these would give a fork to a name that's meant as a tip.
fn refuse_wrong_names(layout: Grid) {
  for at, piece in layout.pieces {
    if layout.joint_beside_other_name(at) is some(joint) {
      fail unreadable(layout.pieces[joint], :two_names)
    }

    if piece.leads_on() and piece.mark.begins_like_fork() { fail unreadable(piece, :fork_in_name) }
  }
}
