// Follows the lines of a drawing from its root to its species.
import ./drawing { Drawing, Node, StrayText }
import ./flaws
import ./grid { Grid, Piece, is_source }
import ./refusal { Place, Refusal }

pub fn read_drawing(text: Str) -> Drawing {
  claim if succeeds and Grid.new(text) returns joined {
    lists_every_stray(result.stray_text, joined.pieces)
  }

  read_grid(Grid.new(text))
}

pub fn read_grid(layout: Grid) -> Drawing {
  claim if succeeds { lists_every_stray(result.stray_text, layout.pieces) }

  flaws.refuse_any(layout)
  nodes = connect(layout)
  Drawing.of(nodes, find_root(nodes), stray_labels(layout))
}

// Whether each label that no line leads to or from is listed, with its place.
pub spec fn lists_every_stray(listed: [StrayText], pieces: [Piece]) -> Bool {
  every at, piece in pieces {
    if piece.mark.content is :label(text) and piece.source is none and not is_source(pieces, at) {
      any stray in listed {
        stray.text == text
          and stray.place.line == piece.row + 1
          and stray.place.column == piece.mark.start + 1
      }
    }
  }
}

fn stray_labels(layout: Grid) -> List<StrayText> {
  claim lists_every_stray(result, layout.pieces)

  var strays = List<StrayText>()
  for piece in layout.pieces {
    if piece.mark.content is :label(text) and piece.is_bare() {
      strays.push(StrayText { place: piece.place(), text })
    }
  }

  strays
}

// The one node that nothing leads to, apart from stray labels.
fn find_root(nodes: Map<Int, Node>) -> Int {
  var root: Int? = none
  for top, node in nodes {
    if node.stem is not none or (node.label is not none and node.branches.is_empty()) { continue }
    if root is not none { fail Refusal { place: node.place, problem: :detached } }
    root = top
  }

  root else fail Refusal { place: Place { line: 1, column: 1 }, problem: :no_tree }
}

fn connect(layout: Grid) -> Map<Int, Node> {
  var nodes = Map<Int, Node>(), tops = List<Int>()
  for at, piece in layout.pieces {
    tops.push(if piece.above is some(upper) { tops[upper] } else { at })
    label: Text? = if piece.mark.content is :label(text) { text } else { none }
    if piece.above is none { nodes[at] = Node { place: piece.place(), label } }
  }

  for at, piece in layout.pieces {
    source = piece.source else continue
    if nodes[tops[at]].stem is not none { fail piece.refusal(:second_stem) }
    nodes[tops[at]].stem = tops[source]
    nodes[tops[source]].branches.push(tops[at])
  }

  nodes
}
