// The proofs of which differences are put down to the root.
part of comparison

// No real change passes for a new root. If one tree separates any shared species from any others,
// and the other tree doesn't, the verdict is "changed".
pub proof fn only_the_root_is_excused(before: Tree, after: Tree, side: Group, other_side: Group) {
  require has_no_repeats(before), has_no_repeats(after)
  require separates(before, side, other_side) != separates(after, side, other_side)

  claim if compare(before, after, :movable) returns found {
    if includes(found.shared, side + other_side) { found.verdict() == :changed }
  }

  if compare(before, after, :movable) returns found {
    if includes(found.shared, side + other_side) {
      changes_are_listed(before, after, :movable, side, other_side)
      changes_are_listed(before, after, :movable, other_side, side)
    }
  }
}

// Whether the tree sets `inside` apart from `outside`, with some root that it may have.
pub spec fn shows(whole: Tree, root: Root, inside: [Species], outside: [Species]) -> Bool {
  if root == :movable {
    separates(whole, inside, outside)
  } else {
    sets_apart(whole, inside, outside)
  }
}

pub spec fn Difference.accounts_for(
  self,
  own: Tree,
  other: Tree,
  root: Root,
  inside: [Species],
  outside: [Species],
) -> Bool {
  not sets_apart(own, inside, outside)
    or shows(other, root, inside, outside)
    or any group in @groups { parts(group, inside, outside) }
}

// Whatever one tree shows and the other doesn't, a group that counts as a change shows too.
pub proof fn changes_are_listed(
  before: Tree,
  after: Tree,
  root: Root,
  inside: [Species],
  outside: [Species],
) {
  require has_no_repeats(before), has_no_repeats(after)
  require root == :movable or inside.size > 0

  claim if compare(before, after, root) returns found {
    if includes(found.shared, inside + outside) {
      found.lost.accounts_for(before, after, root, inside, outside)
        and found.gained.accounts_for(after, before, root, inside, outside)
    }
  }

  if compare(before, after, root) returns found {
    if includes(found.shared, inside + outside) {
      kept = shared_species(before, after)
      differences_are_exact(before, after, root)
      change_is_listed(found.lost, before, after, kept, found.shared, root, inside, outside)
      change_is_listed(found.gained, after, before, kept, found.shared, root, inside, outside)
    }
  }
}

// What `compare` claims of either difference.
spec fn Difference.is_exact(
  self,
  own: Tree,
  other: Tree,
  kept: Set<Species>,
  everyone: [Species],
  root: Root,
) -> Bool {
  has_no_repeats(own)
    and has_no_repeats(other)
    and is_full_roster(everyone, kept)
    and includes(tips_of(other), everyone)
    and @blames_root_rightly(other, kept, everyone, root)
    and every group: Group {
      @lists(group) == (has_kept_group(own, kept, group) and not has_kept_group(other, kept, group))
    }
}

proof fn differences_are_exact(before: Tree, after: Tree, root: Root) {
  require has_no_repeats(before), has_no_repeats(after)

  spec kept = shared_species(before, after)
  claim if compare(before, after, root) returns found {
    found.lost.is_exact(before, after, kept, found.shared, root)
      and found.gained.is_exact(after, before, kept, found.shared, root)
  }

  if compare(before, after, root) returns found { sides.sorted_keys_are_roster(found.shared, kept) }
}

proof fn change_is_listed(
  found: Difference,
  own: Tree,
  other: Tree,
  kept: Set<Species>,
  everyone: [Species],
  root: Root,
  inside: [Species],
  outside: [Species],
) {
  require found.is_exact(own, other, kept, everyone, root)
  require includes(everyone, inside + outside)
  require root == :movable or inside.size > 0

  claim found.accounts_for(own, other, root, inside, outside)

  if sets_apart(own, inside, outside) {
    if inside.size == 0 {
      prove sets_apart(other, outside, inside)
    } else if not sides.has_two(inside) {
      sides.sides_are_disjoint(own, inside, outside)
      sides.tip_is_apart(other, inside[0], inside, outside)
    } else {
      sides.side_is_in_group(own, kept, everyone, inside, outside)
      prove every group: Group {
        if has_kept_group(own, kept, group)
            and parts(group, inside, outside)
            and not found.groups.has(group) {
          shows(other, root, inside, outside)
        }
      } by {
        if has_kept_group(other, kept, group) {
          sides.group_sets_apart(other, kept, group, inside, outside)
        } else {
          branch_sets_apart(other, kept, all_but(everyone, group), outside, inside)
        }
      }
    }
  }
}

proof fn branch_sets_apart(
  whole: Tree,
  kept: Set<Species>,
  members: [Species],
  inside: [Species],
  outside: [Species],
) {
  require is_branch(whole, kept, members), includes(tips_of(whole), members)
  require parts(members, inside, outside), are_among(outside, kept)

  claim sets_apart(whole, inside, outside)

  if members.size == 1 {
    sides.tip_is_apart(whole, members[0], inside, outside)
  } else {
    sides.group_sets_apart(whole, kept, members, inside, outside)
  }
}
