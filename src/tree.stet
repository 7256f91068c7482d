// Evolutionary trees, and the groups that their forks claim.

// The key that stands for a species in both drawings.
pub type Species = Text

pub type Tree = tip(Species) | fork(List<Tree>)

// The species beyond a fork. They're sorted, so that the order of branches leaves no trace.
pub type Group = List<Species>

pub spec fn tips_of(tree: Tree) -> [Species] {
  match tree {
    :tip(species) => [species]
    :fork(branches) => branches.flat_map(branch => tips_of(branch))
  }
}

// A proof's texts can be any bytes. This says that `every species: Species` covers a tree's tips.
pub proof fn tip_is_species(tree: Tree, tip: Species) {
  require tips_of(tree).has(tip)

  claim any species: Species { species == tip }
}

pub spec fn has_no_repeats(tree: Tree) -> Bool {
  every species in tips_of(tree) { tips_of(tree).count_of(species) == 1 }
}

// Whether `group` lists these species, in sorted order.
pub spec fn is_group_of(group: [Species], species: [Species]) -> Bool {
  opaque

  claim if result { group.size == species.size }

  is_permutation(group, species) and every i in 1..group.size { group[i - 1] <= group[i] }
}

// Whether some fork of the tree has just these species beyond it.
pub spec fn has_group(tree: Tree, group: [Species]) -> Bool {
  :fork(branches) = tree else return false
  is_group_of(group, tips_of(tree)) or any branch in branches { has_group(branch, group) }
}

pub spec fn all_tips(branches: [Tree]) -> [Species] { branches.flat_map(branch => tips_of(branch)) }

spec fn any_has_group(branches: [Tree], group: [Species]) -> Bool {
  any branch in branches { has_group(branch, group) }
}

pub spec fn kept_tips(tree: Tree, kept: Set<Species>) -> [Species] {
  tips_of(tree).filter(species => kept.has(species))
}

// Whether some fork has just these species beyond it, of those in `kept`. One species is no group.
pub spec fn has_kept_group(tree: Tree, kept: Set<Species>, group: [Species]) -> Bool {
  claim if result { group.size >= 2 }

  :fork(branches) = tree else return false
  if group.size < 2 { return false }
  is_group_of(group, kept_tips(tree, kept))
    or any branch in branches { has_kept_group(branch, kept, group) }
}

// The species in the order that they're drawn.
pub fn Tree.tips(self) -> List<Species> {
  claim result == tips_of(self)

  var tips = List<Species>()
  @add_tips(edit tips)
  tips
}

// Joining a list for each branch would copy a deep tree's tips at every level.
fn Tree.add_tips(self, edit tips: List<Species>) {
  claim tips == old tips + tips_of(self)

  match self {
    :tip(species) => tips.push(species)
    :fork(branches) => for branch in branches { branch.add_tips(edit tips) }
  }
}

fn Tree.group(self) -> Group {
  claim every group: Group { (group == result) == is_group_of(group, tips_of(self)) }

  @tips().sorted()
}

// A group for each fork, including the first, whose group is every species.
pub fn Tree.groups(self) -> List<Group> {
  claim every group: Group { result.has(group) == has_group(self, group) }

  :fork(branches) = self else return []
  var groups = branches.flat_map(branch => branch.groups())
  groups.push(@group())
  groups
}

pub spec fn times_added(tips: [Species], sisters: Map<Species, Species>, species: Species) -> Int {
  tips.count(tip => sisters.get(tip) is some(sister) and sister == species)
}

// The tree with a fork of two in place of each tip that's a key of `sisters`.
pub fn Tree.with_sisters(self, sisters: Map<Species, Species>) -> Tree {
  claim every species: Species {
    tips_of(result).count_of(species)
      == tips_of(self).count_of(species) + times_added(tips_of(self), sisters, species)
  }

  match self {
    :tip(species) => if sisters.get(species) is some(sister) {
      :fork([:tip(sister), self])
    } else {
      self
    }
    :fork(branches) => {
      var grown = List<Tree>()
      for at, branch in branches {
        invariant every species: Species {
          all_tips(grown).count_of(species)
            == all_tips(branches[..at]).count_of(species)
              + times_added(all_tips(branches[..at]), sisters, species)
        }

        grown.push(branch.with_sisters(sisters))
      }

      :fork(grown)
    }
  }
}

// A species that `keys` leaves out keeps its own.
pub fn key_of(species: Species, keys: Map<Species, Species>) -> Species {
  keys.get(species) else species
}

pub spec fn renamed_tips(tips: [Species], keys: Map<Species, Species>) -> [Species] {
  tips.map(tip => keys.get(tip) else tip)
}

pub fn Tree.renamed(self, keys: Map<Species, Species>) -> Tree {
  claim tips_of(result) == renamed_tips(tips_of(self), keys)
  claim if keys.is_empty() { result == self }

  match self {
    :tip(species) => :tip(key_of(species, keys))
    :fork(branches) => {
      var done = List<Tree>()
      for at, branch in branches {
        invariant all_tips(done) == renamed_tips(all_tips(branches[..at]), keys)

        done.push(branch.renamed(keys))
      }

      :fork(done)
    }
  }
}

// The tree with only the species in `kept`, or none if it has none of them. A fork that's left with
// one branch becomes that branch.
pub fn Tree.trimmed(self, kept: Set<Species>) -> Tree? {
  claim (result is none) == (kept_tips(self, kept).size == 0)
  claim if result is some(trimmed) { tips_of(trimmed) == kept_tips(self, kept) }
  claim every group: Group {
    (result is some(trimmed) and has_group(trimmed, group)) == has_kept_group(self, kept, group)
  }

  match self {
    :tip(species) => if kept.has(species) { :tip(species) } else { none }
    :fork(branches) => {
      var remaining = List<Tree>()
      for at, branch in branches {
        invariant all_tips(remaining)
          == all_tips(branches[..at]).filter(species => kept.has(species))
        invariant every group: Group {
          any_has_group(remaining, group)
            == any done in branches[..at] { has_kept_group(done, kept, group) }
        }

        if branch.trimmed(kept) is some(trimmed) { remaining.push(trimmed) }
      }

      joined(remaining)
    }
  }
}

// It takes two branches to make a fork.
fn joined(take branches: List<Tree>) -> Tree? {
  proved require every branch in branches { tips_of(branch).size > 0 }

  claim (result is none) == (old branches).is_empty()
  claim if result is some(whole) { tips_of(whole) == all_tips(old branches) }
  claim every group: Group {
    (result is some(whole) and has_group(whole, group))
      == ((group.size >= 2 and is_group_of(group, all_tips(old branches)))
        or any_has_group(old branches, group))
  }

  if branches.size < 2 { branches.pop() } else { :fork(branches) }
}

// The tree with only its first fork and those whose groups are in `kept`.
pub fn Tree.collapsed(self, kept: Set<Group>) -> Tree {
  claim tips_of(result) == tips_of(self)
  claim every group: Group {
    has_group(result, group)
      == (has_group(self, group) and (kept.has(group) or is_group_of(group, tips_of(self))))
  }

  :fork(branches) = self else return self
  :fork(collapse_branches(branches, kept))
}

// A fork that isn't kept hands its branches to the fork before it.
fn collapse_branches(branches: [Tree], kept: Set<Group>) -> List<Tree> {
  claim all_tips(result) == all_tips(branches)
  claim every group: Group {
    any_has_group(result, group) == (any_has_group(branches, group) and kept.has(group))
  }

  var collapsed = List<Tree>()
  for at, branch in branches {
    invariant all_tips(collapsed) == all_tips(branches[..at])
    invariant every group: Group {
      any_has_group(collapsed, group) == (any_has_group(branches[..at], group) and kept.has(group))
    }

    match branch {
      :tip(_) => collapsed.push(branch)
      :fork(inner) if kept.has(branch.group()) =>
        collapsed.push(:fork(collapse_branches(inner, kept)))
      :fork(inner) => collapsed.append(collapse_branches(inner, kept))
    }
  }

  collapsed
}
