// Compares the groups of two trees, on the species that they share.
part flips, roots

import ./sides { all_but, are_among, includes, is_full_roster, parts, separates, sets_apart }
import ./tree {
  Group, Species, Tree, has_group, has_kept_group, has_no_repeats, is_group_of, kept_tips, tips_of,
}

// It takes three species to say that two of them are the closer relatives.
pub const min_shared_species = 3

// Whether the root may move without that counting as a change.
pub type Root = movable | fixed

pub type Verdict = same | rerooted | changed

// What one tree has and the other lacks. Each list is sorted.
pub data Difference {
  species: List<Species>,
  groups: List<Group>,       // The groups that count as changes.
  root_groups: List<Group>,  // The groups that the other tree would have with another root.
}

pub data Comparison {
  root: Root,
  shared: Group,
  lost: Difference,
  gained: Difference,
  agreement: Tree,
}

pub data TooFewShared { count: Int }

spec fn only_in(own: Tree, other: Tree) -> [Species] {
  tips_of(own).filter(species => not tips_of(other).has(species))
}

spec fn Difference.lists(self, group: Group) -> Bool {
  @groups.has(group) or @root_groups.has(group)
}

spec fn Difference.blames_root_rightly(
  self,
  other: Tree,
  kept: Set<Species>,
  everyone: [Species],
  root: Root,
) -> Bool {
  (every group in @root_groups {
    root == :movable and is_branch(other, kept, all_but(everyone, group))
  })
    and every group in @groups {
      root == :fixed or not is_branch(other, kept, all_but(everyone, group))
    }
}

// Whether a branch of the trimmed tree leads to just these species.
spec fn is_branch(whole: Tree, kept: Set<Species>, members: [Species]) -> Bool {
  members.size == 1 or has_kept_group(whole, kept, members)
}

pub fn shared_species(before: Tree, after: Tree) -> Set<Species> {
  claim every species: Species {
    result.has(species) == (tips_of(before).has(species) and tips_of(after).has(species))
  }

  claim only_in(before, after) == tips_of(before).filter(tip => not result.has(tip))
  claim only_in(after, before) == tips_of(after).filter(tip => not result.has(tip))

  Set.of(before.tips()).intersection(Set.of(after.tips()))
}

pub fn compare(before: Tree, after: Tree, root: Root) -> Comparison {
  spec kept = shared_species(before, after)
  claim fails == (kept.size < 3)

  // Each species is listed as shared, or as only in the tree that has it.
  claim if succeeds { is_group_of(result.shared, kept.keys()) }
  claim if succeeds {
    every species: Species { result.shared.has(species) == kept.has(species) }
  }

  claim if succeeds { is_group_of(result.lost.species, only_in(before, after)) }
  claim if succeeds { is_group_of(result.gained.species, only_in(after, before)) }

  // The lost and gained groups are exactly those in just one trimmed tree.
  claim if succeeds {
    every group: Group {
      result.lost.lists(group)
        == (has_kept_group(before, kept, group) and not has_kept_group(after, kept, group))
    }
  }

  claim if succeeds {
    every group: Group {
      result.gained.lists(group)
        == (has_kept_group(after, kept, group) and not has_kept_group(before, kept, group))
    }
  }

  // Which of them are put down to the root. roots.stet proves that this excuses just a new root.
  claim if succeeds {
    result.lost.blames_root_rightly(after, kept, result.shared, root)
  }

  claim if succeeds {
    result.gained.blames_root_rightly(before, kept, result.shared, root)
  }

  claim if succeeds { result.root == root }

  // No change passes as "unchanged".
  claim if succeeds {
    (result.verdict() == :same) == every group: Group {
      has_kept_group(before, kept, group) == has_kept_group(after, kept, group)
    }
  }

  claim if succeeds and root == :fixed { result.verdict() != :rerooted }

  // The agreement tree has the shared species, and exactly the groups in both trimmed trees.
  claim if succeeds { tips_of(result.agreement) == kept_tips(before, kept) }
  claim if succeeds and has_no_repeats(before) and has_no_repeats(after) {
    every group: Group {
      has_group(result.agreement, group)
        == (has_kept_group(before, kept, group) and has_kept_group(after, kept, group))
    }
  }

  shared = shared_species(before, after)
  if shared.size < min_shared_species { fail TooFewShared { count: shared.size } }

  trimmed_before = before.trimmed(shared) else panic("the old tree has the shared species")
  trimmed_after = after.trimmed(shared) else panic("the new tree has the shared species")
  groups_before = Set.of(trimmed_before.groups())
  groups_after = Set.of(trimmed_after.groups())
  everyone = shared.keys().sorted()

  // Collapsing keeps the first fork, so both trees have to have its group.
  proof first_forks_agree(before, after, shared)

  Comparison {
    root,
    shared: everyone,
    lost: difference(before, shared, everyone, groups_before, groups_after, root),
    gained: difference(after, shared, everyone, groups_after, groups_before, root),
    agreement: trimmed_before.collapsed(groups_after),
  }
}

proof fn first_forks_agree(before: Tree, after: Tree, shared: Set<Species>) {
  require every species: Species {
    shared.has(species) == (tips_of(before).has(species) and tips_of(after).has(species))
  }

  claim if has_no_repeats(before) and has_no_repeats(after) {
    every group: Group {
      is_group_of(group, kept_tips(before, shared)) == is_group_of(group, kept_tips(after, shared))
    }
  }

  if has_no_repeats(before) and has_no_repeats(after) {
    groups_ignore_order(kept_tips(before, shared), kept_tips(after, shared))
  }
}

proof fn groups_ignore_order(species: [Species], reordered: [Species]) {
  require is_permutation(species, reordered)

  claim every group: Group { is_group_of(group, species) == is_group_of(group, reordered) }
}

fn difference(
  drawn: Tree,
  shared: Set<Species>,
  everyone: Group,
  own: Set<Group>,
  other: Set<Group>,
  root: Root,
) -> Difference {
  claim every group: Group {
    result.lists(group) == (own.has(group) and not other.has(group))
  }

  claim if result.groups.size + result.root_groups.size > 0 {
    any group: Group { own.has(group) and not other.has(group) }
  }

  claim if root == :fixed { result.root_groups.is_empty() }
  claim every group in result.root_groups { leaves_a_branch(group, everyone, other) }
  claim every group in result.groups {
    root == :fixed or not leaves_a_branch(group, everyone, other)
  }

  claim is_group_of(result.species, tips_of(drawn).filter(tip => not shared.has(tip)))

  var groups = List<Group>(), root_groups = List<Group>()
  missing = own.difference(other).keys().sorted()
  for at, group in missing {
    invariant every done: Group {
      (groups.has(done) or root_groups.has(done)) == missing[..at].has(done)
    }

    if root == :movable and rerooting_gives(group, everyone, other) {
      root_groups.push(group)
    } else {
      groups.push(group)
    }
  }

  prove if not groups.is_empty() { groups.has(groups[0]) }
  prove if not root_groups.is_empty() { root_groups.has(root_groups[0]) }
  species = drawn.tips().filter(tip => not shared.has(tip)).sorted()
  Difference { species, groups, root_groups }
}

// Whether a tree that has `groups` and lacks `group` would gain it from a new root. Each branch
// parts the species in two, and the root only decides which part is called the group. So the tree
// needs a branch that leads to all the other species.
fn rerooting_gives(group: Group, everyone: Group, groups: Set<Group>) -> Bool {
  claim result == leaves_a_branch(group, everyone, groups)

  members = Set.of(group)
  others = everyone.filter(species => not members.has(species))
  others.size == 1 or groups.has(others)
}

spec fn leaves_a_branch(group: [Species], everyone: [Species], groups: Set<Group>) -> Bool {
  all_but(everyone, group).size == 1
    or any others: Group { others == all_but(everyone, group) and groups.has(others) }
}

pub fn Comparison.verdict(self) -> Verdict {
  if not (@lost.groups.is_empty() and @gained.groups.is_empty()) { return :changed }
  if @lost.root_groups.is_empty() and @gained.root_groups.is_empty() { :same } else { :rerooted }
}
