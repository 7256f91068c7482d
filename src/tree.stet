// Evolutionary trees, and the groups that their forks claim.

// The key that stands for a species in both drawings.
pub type Species = Text

pub type Tree = tip(Species) | fork(List<Tree>)

// The species beyond a fork. They're sorted, so that the order of branches leaves no trace.
pub type Group = List<Species>

// The species in the order that they're drawn.
pub fn Tree.tips(self) -> List<Species> {
  match self {
    :tip(species) => [species]
    :fork(branches) => branches.flat_map(branch => branch.tips())
  }
}

// A group for each fork, including the first, whose group is every species.
pub fn Tree.groups(self) -> List<Group> {
  :fork(branches) = self else return []
  var groups = branches.flat_map(branch => branch.groups())
  groups.push(@tips().sorted())
  groups
}

// The tree with only the species in `kept`, or none if it has none of them. A fork that's left with
// one branch becomes that branch.
pub fn Tree.trimmed(self, kept: Set<Species>) -> Tree? {
  match self {
    :tip(species) => if kept.has(species) { :tip(species) } else { none }
    :fork(branches) => {
      var remaining = branches.filter_map(branch => branch.trimmed(kept))
      if remaining.size < 2 { remaining.pop() } else { :fork(remaining) }
    }
  }
}

// The tree with only its first fork and those whose groups are in `kept`.
pub fn Tree.collapsed(self, kept: Set<Group>) -> Tree {
  :fork(branches) = self else return self
  :fork(branches.flat_map(branch => branch.collapsed_branches(kept)))
}

// What takes this branch's place: a fork that isn't kept hands its branches to the fork before it.
fn Tree.collapsed_branches(self, kept: Set<Group>) -> List<Tree> {
  :fork(branches) = self else return [self]
  inner = branches.flat_map(branch => branch.collapsed_branches(kept))
  if kept.has(@tips().sorted()) { [:fork(inner)] } else { inner }
}
