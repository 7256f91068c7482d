// Follows the lines of a drawing from its root to its species.
import unicode
import ./grid { Grid, Piece, is_source }
import ./names
import ./refusal { Place, Problem, Refusal }
import ./tree { Species, Tree, has_no_repeats, key_of, renamed_tips, tips_of }

pub data StrayText { place: Place, text: Text }

// A name that a line goes on from, or hangs from. Counting the tips in the order that they're
// drawn, those from `first_tip` up to `end_tip` are beyond it.
pub data InnerName { place: Place, species: Species, spelling: Text, first_tip: Int, end_tip: Int }

pub type Drawing {
  pub readonly tree: Tree,
  pub readonly spellings: Map<Species, Text>,
  pub readonly inner_names: List<InnerName>,  // Each comes before those that are beyond it.
  pub readonly stray_text: List<StrayText>,   // Labels that no line reaches, such as a caption.
}
  // No species is at two tips, and each has a spelling for the report.
  claim has_no_repeats(@tree)
  claim every species: Species { @spellings.has(species) == tips_of(@tree).has(species) }

// Whether the name is anywhere on the tree.
pub spec fn Drawing.shows(self, species: Species) -> Bool {
  tips_of(@tree).has(species) or any name in @inner_names { name.species == species }
}

// The spelling of each name that's anywhere on the tree. A tip's comes before an inner name's.
pub fn Drawing.names(self) -> Map<Species, Text> {
  claim every species: Species { result.has(species) == @shows(species) }

  var all = copy @spellings
  for name in @inner_names {
    if not all.has(name.species) { all[name.species] = name.spelling }
  }

  all
}

// The drawing with other keys for some of its species, which keep their spellings.
pub fn Drawing.renamed(self, keys: Map<Species, Species>) -> Drawing {
  claim tips_of(result.tree) == renamed_tips(tips_of(@tree), keys)
  claim every species: Species {
    if @shows(species) { result.shows(key_of(species, keys)) }
  }

  claim if keys.is_empty() { result == self }

  var spellings = Map<Species, Text>()
  tips = @tree.tips()
  for at, tip in tips {
    invariant every species: Species {
      Int(spellings.has(species)) == renamed_tips(tips[..at], keys).count_of(species)
    }

    invariant if keys.is_empty() {
      every species, spelling in spellings { @spellings.get(species) == some(spelling) }
    }

    key = key_of(tip, keys)
    if spellings.has(key) { panic("no two species are given the same key") }
    spellings[key] = @spellings[tip]
  }

  inner_names = @inner_names.map(name => InnerName { ..name, species: key_of(name.species, keys) })
  Drawing { tree: @tree.renamed(keys), spellings, inner_names, stray_text: @stray_text }
}

// For a drawing that's part of a longer text.
pub fn Drawing.relocate(edit self, moved: fn(Place) -> Place) {
  for edit name in @inner_names { name.place = moved(name.place) }
  for edit stray in @stray_text { stray.place = moved(stray.place) }
}

// A name, a bend or a fork. In a drawing it's a label, a level line or a whole upright line, and is
// known by the position of its top piece.
pub data Node { place: Place, label: Text? = none, stem: Int? = none, branches: List<Int> = [] }

pub fn read_drawing(text: Str) -> Drawing {
  claim if succeeds and Grid.new(text) returns joined {
    lists_every_stray(result.stray_text, joined.pieces)
  }

  read_grid(Grid.new(text))
}

pub fn read_grid(layout: Grid) -> Drawing {
  claim if succeeds { lists_every_stray(result.stray_text, layout.pieces) }

  refuse_loose_ends(layout)
  refuse_two_readings(layout)
  refuse_text_on_branches(layout)
  refuse_wrong_names(layout)

  nodes = connect(layout)
  Drawing.of(nodes, find_root(nodes), stray_labels(layout))
}

pub fn Drawing.of(nodes: Map<Int, Node>, root: Int, take stray_text: List<StrayText>) -> Drawing {
  claim if succeeds { result.stray_text == old stray_text }

  var spellings = Map<Species, Text>(), inner_names = List<InnerName>()
  traced = follow(nodes, root, edit spellings, edit inner_names)
  prove every species in tips_of(traced) { tips_of(traced).count_of(species) == 1 } by {
    tree.tip_is_species(traced, species)
  }

  Drawing { tree: traced, spellings, inner_names, stray_text }
}

// Whether each label that no line leads to or from is listed, with its place.
pub spec fn lists_every_stray(listed: [StrayText], pieces: [Piece]) -> Bool {
  every at, piece in pieces {
    if piece.mark.content is :label(text) and piece.source is none and not is_source(pieces, at) {
      any stray in listed {
        stray.text == text
          and stray.place.line == piece.row + 1
          and stray.place.column == piece.mark.start + 1
      }
    }
  }
}

fn stray_labels(layout: Grid) -> List<StrayText> {
  claim lists_every_stray(result, layout.pieces)

  sources = layout.sources()
  var strays = List<StrayText>()
  for at, piece in layout.pieces {
    if piece.mark.content is :label(text) and piece.source is none and not sources.has(at) {
      strays.push(StrayText { place: place_of(piece), text })
    }
  }

  strays
}

// The one node that nothing leads to, apart from stray labels.
fn find_root(nodes: Map<Int, Node>) -> Int {
  var root: Int? = none
  for top, node in nodes {
    if node.stem is not none or (node.label is not none and node.branches.is_empty()) { continue }
    if root is not none { fail Refusal { place: node.place, problem: :detached } }
    root = top
  }

  root else fail Refusal { place: Place { line: 1, column: 1 }, problem: :no_tree }
}

fn place_of(piece: Piece) -> Place { Place { line: piece.row + 1, column: piece.mark.start + 1 } }

fn unreadable(piece: Piece, take problem: Problem) -> Refusal {
  Refusal { place: place_of(piece), problem }
}

fn connect(layout: Grid) -> Map<Int, Node> {
  var nodes = Map<Int, Node>(), tops = List<Int>()
  for at, piece in layout.pieces {
    tops.push(if piece.above is some(upper) { tops[upper] } else { at })
    label: Text? = if piece.mark.content is :label(text) { text } else { none }
    if piece.above is none { nodes[at] = Node { place: place_of(piece), label } }
  }

  for at, piece in layout.pieces {
    source = piece.source else continue
    if nodes[tops[at]].stem is not none { fail unreadable(piece, :second_stem) }
    nodes[tops[at]].stem = tops[source]
    nodes[tops[source]].branches.push(tops[at])
  }

  nodes
}

// A line that stops short means that a row is missing or has slipped sideways. What's left might
// still trace as a tree, but not as the one that was meant.
fn refuse_loose_ends(layout: Grid) {
  sources = layout.sources()
  for at, piece in layout.pieces {
    shape = piece.shape() else continue
    source_row = if piece.source is some(source) { layout.pieces[source].row } else { piece.row }
    is_top = piece.above is none and source_row >= piece.row
    is_bottom = piece.below is none and source_row <= piece.row
    is_bare = piece.source is none and not sources.has(at)
    is_loose_right = shape.right == :drawn and not sources.has(at)
    is_loose_below = is_bottom and (is_bare or shape.down == :drawn)

    // A line with no stem is the root, which may come down from nowhere.
    is_loose_above = is_top and (is_bare or shape.up == :drawn) and layout.has_stem(at)
    if is_loose_right or is_loose_below or is_loose_above { fail unreadable(piece, :loose_end) }
  }
}

fn refuse_two_readings(layout: Grid) {
  sources = layout.sources()
  for at, piece in layout.pieces {
    is_top = piece.shape() is not none and piece.above is none
    if is_top and layout.has_two_readings(at, sources) { fail unreadable(piece, :two_readings) }
    if layout.is_doubtful_tip(at, sources) { fail unreadable(piece, :doubtful_tip) }
  }
}

// Text that touches a joint can take it in, along with a short branch and its species.
fn refuse_text_on_branches(layout: Grid) {
  sources = layout.sources()
  for at in 0..layout.pieces.size {
    if layout.label_hiding_joint(at, sources) is some(label) {
      fail unreadable(layout.pieces[label], :text_on_branch)
    }
  }
}

// Either of these would give a fork to a name that's meant as a tip.
fn refuse_wrong_names(layout: Grid) {
  sources = layout.sources()
  for at, piece in layout.pieces {
    if layout.joint_beside_other_name(at, sources) is some(joint) {
      fail unreadable(layout.pieces[joint], :two_names)
    }

    if sources.has(at) and piece.mark.begins_like_fork() { fail unreadable(piece, :fork_in_name) }
  }
}

// The tree beyond a node. It adds each species that it reaches to `spellings`, and the names that
// it passes on the way to `inner_names`.
fn follow(
  nodes: Map<Int, Node>,
  start: Int,
  edit spellings: Map<Species, Text>,
  edit inner_names: List<InnerName>,
) -> Tree {
  claim if succeeds { adds_each_once(tips_of(result), old spellings, spellings) }

  // Bends, and names along a branch, aren't forks.
  first_name = inner_names.size
  var at = start
  while nodes[at].branches is [only] {
    if inner_name(nodes[at], spellings.size) is some(name) { inner_names.push(name) }
    at = only
  }

  end_name = inner_names.size
  var branches = List<Tree>()
  for branch in nodes[at].branches {
    branches.push(follow(nodes, branch, edit spellings, edit inner_names))
  }

  beyond: Tree = if branches.is_empty() {
    :tip(add_species(nodes[at], edit spellings))
  } else {
    :fork(branches)
  }

  for edit name in inner_names[first_name..end_name] { name.end_tip = spellings.size }
  beyond
}

// It has no tips beyond it yet. A label with no letter, such as a support value, names nothing.
fn inner_name(node: Node, first_tip: Int) -> InnerName? {
  spelling = names.plain(try node.label)
  species = try names.species(spelling)
  if not species.chars.any(c => unicode.is_letter(c)) { return none }
  InnerName { place: node.place, species, spelling, first_tip, end_tip: first_tip }
}

// Whether `after` has the species of `before` and those in `added`, which are all new and
// different.
spec fn adds_each_once(
  added: [Species],
  before: Map<Species, Text>,
  after: Map<Species, Text>,
) -> Bool {
  every species: Species {
    Int(after.has(species)) == Int(before.has(species)) + added.count_of(species)
  }
}

fn add_species(tip: Node, edit spellings: Map<Species, Text>) -> Species {
  place = tip.place
  label = tip.label else fail Refusal { place, problem: :loose_end }
  name = names.plain(label)
  species = names.species(name) else fail Refusal { place, problem: :nameless_tip }
  if spellings.has(species) { fail Refusal { place, problem: :repeated_species(name) } }

  spellings[species] = name
  species
}
