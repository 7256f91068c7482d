// The proof that swapping the branches at a fork never counts as a change.
part of comparison

// Whether `after` is `before` with the branches of some forks in another order, where none of those
// forks is beyond another. Any reordering is a series of these.
pub spec fn is_flip(before: Tree, after: Tree) -> Bool {
  :fork(branches) = before else return after == before
  :fork(flipped) = after else return false
  if is_permutation(branches, flipped) { return true }
  branches.size == flipped.size
    and every at in 0..branches.size { is_flip(branches[at], flipped[at]) }
}

pub proof fn flips_are_no_change(versions: [Tree], root: Root) {
  require versions.size > 0
  require every at in 1..versions.size { is_flip(versions[at - 1], versions[at]) }

  spec last = versions[versions.size - 1]
  claim if compare(versions[0], last, root) returns found { found.verdict() == :same }

  prove every kept: Set<Species> {
    every group: Group {
      has_kept_group(versions[0], kept, group) == has_kept_group(last, kept, group)
    }
  } by {
    flips_keep_groups(versions, versions.size - 1, kept, group)
  }
}

proof fn flips_keep_groups(versions: [Tree], last: Int, kept: Set<Species>, group: Group) {
  require 0 <= last < versions.size
  require every at in 1..versions.size { is_flip(versions[at - 1], versions[at]) }
  decreases last

  claim has_kept_group(versions[0], kept, group) == has_kept_group(versions[last], kept, group)

  if last > 0 {
    flips_keep_groups(versions, last - 1, kept, group)
    a_flip_keeps_groups(versions[last - 1], versions[last], kept, group)
  }
}

proof fn a_flip_keeps_groups(before: Tree, after: Tree, kept: Set<Species>, group: Group) {
  require is_flip(before, after)

  claim has_kept_group(before, kept, group) == has_kept_group(after, kept, group)

  a_flip_keeps_tips(before, after)
  if before is :fork(branches) and after is :fork(flipped) {
    if not is_permutation(branches, flipped) {
      prove every at in 0..branches.size {
        has_kept_group(branches[at], kept, group) == has_kept_group(flipped[at], kept, group)
      } by {
        a_flip_keeps_groups(branches[at], flipped[at], kept, group)
      }
    }
  }
}

proof fn a_flip_keeps_tips(before: Tree, after: Tree) {
  require is_flip(before, after)

  claim is_permutation(tips_of(before), tips_of(after))

  if before is :fork(branches) and after is :fork(flipped) {
    if is_permutation(branches, flipped) {
      a_swap_keeps_tips(branches, flipped)
    } else {
      prove every at in 0..branches.size {
        is_permutation(tips_of(branches[at]), tips_of(flipped[at]))
      } by {
        a_flip_keeps_tips(branches[at], flipped[at])
      }

      permutation_flat_map(branches, flipped, branch => tips_of(branch))
    }
  }
}

proof fn a_swap_keeps_tips(branches: [Tree], swapped: [Tree]) {
  require is_permutation(branches, swapped)

  claim is_permutation(tree.all_tips(branches), tree.all_tips(swapped))

  prove every species in tree.all_tips(branches) + tree.all_tips(swapped) {
    tree.all_tips(branches).count_of(species) == tree.all_tips(swapped).count_of(species)
  } by {
    tips_add_up(branches, species)
  }
}

proof fn tips_add_up(branches: [Tree], species: Species) {
  claim tree.all_tips(branches).count_of(species)
    == branches.sum(branch => tips_of(branch).count_of(species))
}
