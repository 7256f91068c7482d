import random
import ./samples { SpeciesCount, flipped, grafted, group, parse, random_tree, rerooted }

fn compared(before: Str, after: Str, root: Root = :movable) -> Comparison {
  compare(parse(before), parse(after), root)
}

test "a species that changes sides loses one group and gains another" {
  found = compared("((((a,b),c),d),e)", "((((a,c),b),d),e)")
  expect found.verdict() == :changed
  expect found.lost.groups == [group("ab")] and found.gained.groups == [group("ac")]
  expect found.agreement == parse("(((a,b,c),d),e)")
}

test "resolving a fork gains a group and loses none" {
  found = compared("((a,b,c),(d,e))", "(((a,b),c),(d,e))")
  expect found.verdict() == :changed
  expect found.lost.groups.is_empty() and found.gained.groups == [group("ab")]
  expect found.agreement == parse("((a,b,c),(d,e))")
}

test "a new root is a change only if the root is fixed" {
  found = compared("(((a,b),c),d)", "(a,(b,(c,d)))")
  expect found.verdict() == :rerooted
  expect found.lost.root_groups == [group("ab"), group("abc")]
  expect found.gained.root_groups == [group("bcd"), group("cd")]
  expect found.agreement == parse("(a,b,c,d)")
  expect compared("(((a,b),c),d)", "(a,(b,(c,d)))", :fixed).verdict() == :changed
}

test "a new root can explain a collapsed fork, or a resolved one" {
  expect compared("((a,b),(c,d))", "((a,b),c,d)").verdict() == :rerooted
  expect compared("((a,b),c,d)", "((a,b),(c,d))").verdict() == :rerooted
  expect compared("((a,b),(c,d))", "((a,b),c,d)", :fixed).verdict() == :changed
}

test "a new root explains any rearrangement of three species" {
  after = each("((a,c),b)", "((b,c),a)", "(a,b,c)")
  expect compared("((a,b),c)", after).verdict() == :rerooted
}

test "each species is listed as shared, or as only in its own tree" {
  found = compared("((y,c),(a,(x,b)))", "(w,(b,(c,(z,a))))")
  expect found.shared == group("abc")
  expect found.lost.species == group("xy") and found.gained.species == group("wz")
}

test "two shared species are too few, and three are enough" {
  expect compared("((a,b),c)", "((a,b),d)") fails TooFewShared { count: 2 }
  expect compared("(a,b)", "(c,d)") fails TooFewShared { count: 0 }
  expect compared("((a,b),c)", "(c,(b,a))").verdict() == :same
}

test "swapping branches is never a change" (seed: Int, size: SpeciesCount, root: Root) {
  var rng = random.new(seed)
  drawn = random_tree(edit rng, size)
  found = compare(drawn, flipped(edit rng, drawn), root)
  expect found.verdict() == :same and found.agreement == drawn
}

test "rerooting is never a change" (seed: Int, size: SpeciesCount) {
  var rng = random.new(seed)
  drawn = random_tree(edit rng, size)
  redrawn = rerooted(edit rng, drawn)
  is_same = drawn.groups().sorted() == redrawn.groups().sorted()
  expect compare(drawn, redrawn, :movable).verdict() == if is_same { :same } else { :rerooted }
  expect compare(drawn, redrawn, :fixed).verdict() == if is_same { :same } else { :changed }
}

test "species in only one tree have no effect" (seed: Int, size: SpeciesCount, root: Root) {
  var rng = random.new(seed)
  before = random_tree(edit rng, size)
  after = random_tree(edit rng, size)
  var expected = compare(before, after, root)
  expected.lost.species = group("xy")
  expected.gained.species = group("z")
  larger_before = grafted(edit rng, before, parse("(y,x)"))
  larger_after = grafted(edit rng, after, parse("z"))
  expect compare(larger_before, larger_after, root) == expected
}

// The groups of every tree that comes from putting the root on a branch beyond `ahead`'s start.
// `behind` is the rest of the tree, as seen from there.
fn groups_of_every_rooting(ahead: Tree, behind: [Tree]) -> List<Group> {
  rest: List<Tree> = if behind.size < 2 { copy behind } else { [:fork(copy behind)] }
  var found = Tree.fork(rest + [ahead]).groups()
  :fork(branches) = ahead else return found
  for branch in branches {
    found.append(groups_of_every_rooting(branch, rest + branches.filter(other => other != branch)))
  }

  found
}

fn model_difference(own: Tree, other: Tree) -> Difference {
  missing = own.groups().filter(members => not other.groups().has(members)).sorted()
  reachable = groups_of_every_rooting(other, [])
  Difference {
    species: [],
    groups: missing.filter(members => not reachable.has(members)),
    root_groups: missing.filter(members => reachable.has(members)),
  }
}

test "matches a model that tries every root" (seed: Int, size: SpeciesCount) {
  var rng = random.new(seed)
  stock = random_tree(edit rng, size)
  before = grafted(edit rng, stock, parse("x"))
  moved = grafted(edit rng, stock, parse("x"))
  for after in [moved, rerooted(edit rng, moved)] {
    found = compare(before, after, :movable)
    expect found.lost == model_difference(before, after)
    expect found.gained == model_difference(after, before)
    in_both = before.groups().filter(members => after.groups().has(members))
    expect found.agreement.groups().sorted() == in_both.sorted()
  }
}
