// Compares the groups of two trees, on the species that they share.
import ./tree { Group, Species, Tree }

// It takes three species to say that two of them are the closer relatives.
pub const min_shared_species = 3

// Whether the root may move without that counting as a change.
pub type Root = movable | fixed

pub type Verdict = same | rerooted | changed

// What one tree has and the other lacks. Each list is sorted.
pub data Difference {
  species: List<Species>,
  groups: List<Group>,       // The groups that count as changes.
  root_groups: List<Group>,  // The groups that the other tree would have with another root.
}

pub data Comparison {
  root: Root,
  shared: Group,
  lost: Difference,
  gained: Difference,
  agreement: Tree,
}

pub data TooFewShared { count: Int }

pub fn compare(before: Tree, after: Tree, root: Root) -> Comparison {
  shared = Set.of(before.tips()).intersection(Set.of(after.tips()))
  if shared.size < min_shared_species { fail TooFewShared { count: shared.size } }

  trimmed_before = before.trimmed(shared) else panic("the old tree has the shared species")
  trimmed_after = after.trimmed(shared) else panic("the new tree has the shared species")
  groups_before = Set.of(trimmed_before.groups())
  groups_after = Set.of(trimmed_after.groups())
  Comparison {
    root,
    shared: shared.keys().sorted(),
    lost: difference(before, shared, groups_before, groups_after, root),
    gained: difference(after, shared, groups_after, groups_before, root),
    agreement: trimmed_before.collapsed(groups_after),
  }
}

fn difference(
  drawn: Tree,
  shared: Set<Species>,
  own: Set<Group>,
  other: Set<Group>,
  root: Root,
) -> Difference {
  everyone = shared.keys().sorted()
  var groups = List<Group>(), root_groups = List<Group>()
  for group in own.difference(other).keys().sorted() {
    if root == :movable and rerooting_gives(group, everyone, other) {
      root_groups.push(group)
    } else {
      groups.push(group)
    }
  }

  species = drawn.tips().filter(tip => not shared.has(tip)).sorted()
  Difference { species, groups, root_groups }
}

// Whether a tree that has `groups` and lacks `group` would gain it from a new root. Each branch
// parts the species in two, and the root only decides which part is called the group. So the tree
// needs a branch that leads to all the other species.
fn rerooting_gives(group: Group, everyone: Group, groups: Set<Group>) -> Bool {
  members = Set.of(group)
  others = everyone.filter(species => not members.has(species))
  others.size == 1 or groups.has(others)
}

pub fn Comparison.verdict(self) -> Verdict {
  if not (@lost.groups.is_empty() and @gained.groups.is_empty()) { return :changed }
  if @lost.root_groups.is_empty() and @gained.root_groups.is_empty() { :same } else { :rerooted }
}
