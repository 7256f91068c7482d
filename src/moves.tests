import ./samples { SpeciesCount, flipped, grafted, parse, random_tree, rerooted }
import ./tree { Tree }

fn moves_between(before: Tree, after: Tree, root: Root) -> List<Move> {
  likely_moves(comparison.compare(before, after, root))
}

// Each moved species, with a slash before each of its alternatives.
fn blamed(before: Str, after: Str, root: Root = :movable) -> Text {
  found = moves_between(parse(before), parse(after), root)
  found.map(move => ([move.species] + move.alternatives).join("/")).join(" ")
}

test "a species or a branch that crosses the tree is named" {
  expect blamed("(((((a,x),b),c),d),e)", "((((a,b),c),d),(e,x))") == "x"
  expect blamed("((((((a,(x,y)),b),c),d),e),f)", "(((((a,b),c),d),e),(f,(x,y)))") == "x y"
}

test "separate moves are all named" {
  expect blamed("((((a,x),b),(c,d)),((e,f),(g,(h,y))))", "(((a,b),((c,y),d)),(((e,x),f),(g,h)))")
    == "x y"
}

test "when neighbors trade places, each could be the one that moved" {
  expect blamed("((((a,b),c),d),e)", "((((a,c),b),d),e)") == "b/a/c"
}

test "resolving or collapsing a fork moves nobody" {
  expect blamed("((a,b,c),((d,e),f))", "(((a,b),c),(d,e,f))", each(Root.all)) == ""
}

test "a new root moves a species only if the root is fixed" {
  expect blamed("((((a,b),c),d),x)", "((((a,x),b),c),d)", :fixed) == "x"
  expect blamed("((a,b),c)", "((a,c),b)", :fixed) == "b/a/c"
  expect blamed("((a,b),c)", "((a,c),b)", :movable) == ""
}

test "when one branch moves, no more species are named than it has" (
  seed: Int,
  size: SpeciesCount,
  root: Root,
) {
  var rng = random.new(seed)
  branch = parse(each("x", "(x,y)", "((w,x),y,z)"))
  stock = random_tree(edit rng, 2 * size)
  before = grafted(edit rng, stock, branch)
  var after = grafted(edit rng, stock, branch)
  if root == :movable { after = rerooted(edit rng, after) }
  expect moves_between(before, after, root).size <= branch.tips().size
}

test "the answer doesn't depend on the order of branches" (
  seed: Int,
  size: SpeciesCount,
  root: Root,
) {
  var rng = random.new(seed)
  before = random_tree(edit rng, size)
  after = random_tree(edit rng, size)
  flipped_before = flipped(edit rng, before)
  flipped_after = flipped(edit rng, after)
  expect moves_between(flipped_before, flipped_after, root) == moves_between(before, after, root)
}

fn separates(groups: [Group], a: Species, b: Species, c: Species, d: Species) -> Bool {
  groups.any(g => g.has(a) == g.has(b) and g.has(a) != g.has(c) and g.has(c) == g.has(d))
}

// Trees contradict each other if they pair up some four species differently. A fixed root counts as
// a species that's in no group.
fn contradict(before: Tree, after: Tree, kept: [Species], root: Root) -> Bool {
  var everyone = copy kept
  if root == :fixed { everyone.push("the root") }
  groups_after = after.groups()
  before.groups().any(group => {
    inside = everyone.filter(species => group.has(species))
    outside = everyone.filter(species => not group.has(species))
    inside.any(a => inside.any(b => {
      a < b and outside.any(c => outside.any(d => separates(groups_after, a, c, b, d)))
    }))
  })
}

test "the named species explain every contradiction, and each is needed" (
  seed: Int,
  size: SpeciesCount,
  root: Root,
) {
  var rng = random.new(seed)
  before = random_tree(edit rng, size)
  after = random_tree(edit rng, size)
  found = likely_moves(comparison.compare(before, after, root), each(2, conflicts_per_batch))
  kept = before.tips().filter(species => not found.any(move => move.species == species))
  expect not contradict(before, after, kept, root)
  for move in found {
    restored = kept + [move.species]
    expect contradict(before, after, restored, root)
    expect move.alternatives == kept.sorted().filter(other => {
      not contradict(before, after, restored.filter(species => species != other), root)
    })
  }
}
