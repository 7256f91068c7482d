// A tree as it was read, from a drawing or a template, with its names and their places.
import unicode
import ./names
import ./refusal { Place, Refusal }
import ./tree { Species, Tree, has_no_repeats, key_of, renamed_tips, tips_of }

pub data StrayText { place: Place, text: Text }

// A name that a line goes on from, or hangs from. Counting the tips in the order that they're
// drawn, those from `first_tip` up to `end_tip` are beyond it.
pub data InnerName { place: Place, species: Species, spelling: Text, first_tip: Int, end_tip: Int }

pub type Drawing {
  pub readonly tree: Tree,
  pub readonly spellings: Map<Species, Text>,
  pub readonly inner_names: List<InnerName>,  // Each comes before those that are beyond it.
  pub readonly stray_text: List<StrayText>,   // Labels that no line reaches, such as a caption.
}
  // No species is at two tips, and each has a spelling for the report.
  claim has_no_repeats(@tree)
  claim every species: Species { @spellings.has(species) == tips_of(@tree).has(species) }

// Whether the name is anywhere on the tree.
pub spec fn Drawing.shows(self, species: Species) -> Bool {
  tips_of(@tree).has(species) or any name in @inner_names { name.species == species }
}

// The spelling of each name that's anywhere on the tree. A tip's comes before an inner name's.
pub fn Drawing.names(self) -> Map<Species, Text> {
  claim every species: Species { result.has(species) == @shows(species) }

  var all = copy @spellings
  for name in @inner_names {
    if not all.has(name.species) { all[name.species] = name.spelling }
  }

  all
}

// The drawing with other keys for some of its species, which keep their spellings.
pub fn Drawing.renamed(self, keys: Map<Species, Species>) -> Drawing {
  claim tips_of(result.tree) == renamed_tips(tips_of(@tree), keys)
  claim every species: Species {
    if @shows(species) { result.shows(key_of(species, keys)) }
  }

  claim if keys.is_empty() { result == self }

  var spellings = Map<Species, Text>()
  tips = @tree.tips()
  for at, tip in tips {
    invariant every species: Species {
      Int(spellings.has(species)) == renamed_tips(tips[..at], keys).count_of(species)
    }

    invariant if keys.is_empty() {
      every species, spelling in spellings { @spellings.get(species) == some(spelling) }
    }

    key = key_of(tip, keys)
    if spellings.has(key) { panic("no two species are given the same key") }
    spellings[key] = @spellings[tip]
  }

  inner_names = @inner_names.map(name => InnerName { ..name, species: key_of(name.species, keys) })
  Drawing { tree: @tree.renamed(keys), spellings, inner_names, stray_text: @stray_text }
}

// For a drawing that's part of a longer text.
pub fn Drawing.relocate(edit self, moved: fn(Place) -> Place) {
  for edit name in @inner_names { name.place = moved(name.place) }
  for edit stray in @stray_text { stray.place = moved(stray.place) }
}

// A name, a bend or a fork. In a drawing it's a label, a level line or a whole upright line, and is
// known by the position of its top piece.
pub data Node { place: Place, label: Text? = none, stem: Int? = none, branches: List<Int> = [] }

pub fn Drawing.of(nodes: Map<Int, Node>, root: Int, take stray_text: List<StrayText>) -> Drawing {
  claim if succeeds { result.stray_text == old stray_text }

  var spellings = Map<Species, Text>(), inner_names = List<InnerName>()
  traced = follow(nodes, root, edit spellings, edit inner_names)
  prove every species in tips_of(traced) { tips_of(traced).count_of(species) == 1 } by {
    tree.tip_is_species(traced, species)
  }

  Drawing { tree: traced, spellings, inner_names, stray_text }
}

// The tree beyond a node. It adds each species that it reaches to `spellings`, and the names that
// it passes on the way to `inner_names`.
fn follow(
  nodes: Map<Int, Node>,
  start: Int,
  edit spellings: Map<Species, Text>,
  edit inner_names: List<InnerName>,
) -> Tree {
  claim if succeeds { adds_each_once(tips_of(result), old spellings, spellings) }

  // Bends, and names along a branch, aren't forks.
  first_name = inner_names.size
  var at = start
  while nodes[at].branches is [only] {
    if inner_name(nodes[at], spellings.size) is some(name) { inner_names.push(name) }
    at = only
  }

  end_name = inner_names.size
  var branches = List<Tree>()
  for branch in nodes[at].branches {
    branches.push(follow(nodes, branch, edit spellings, edit inner_names))
  }

  beyond: Tree = if branches.is_empty() {
    :tip(add_species(nodes[at], edit spellings))
  } else {
    :fork(branches)
  }

  for edit name in inner_names[first_name..end_name] { name.end_tip = spellings.size }
  beyond
}

// It has no tips beyond it yet. A label with no letter, such as a support value, names nothing.
fn inner_name(node: Node, first_tip: Int) -> InnerName? {
  spelling = names.plain(try node.label)
  species = try names.species(spelling)
  if not species.chars.any(c => unicode.is_letter(c)) { return none }
  InnerName { place: node.place, species, spelling, first_tip, end_tip: first_tip }
}

// Whether `after` has the species of `before` and those in `added`, which are all new and
// different.
spec fn adds_each_once(
  added: [Species],
  before: Map<Species, Text>,
  after: Map<Species, Text>,
) -> Bool {
  every species: Species {
    Int(after.has(species)) == Int(before.has(species)) + added.count_of(species)
  }
}

fn add_species(tip: Node, edit spellings: Map<Species, Text>) -> Species {
  place = tip.place
  label = tip.label else fail Refusal { place, problem: :loose_end }
  name = names.plain(label)
  species = names.species(name) else fail Refusal { place, problem: :nameless_tip }
  if spellings.has(species) { fail Refusal { place, problem: :repeated_species(name) } }

  spellings[species] = name
  species
}
