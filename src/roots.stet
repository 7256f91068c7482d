// The proofs of which differences are put down to the root.
part of comparison

// No real change passes for a new root. If one tree separates any shared species from any others,
// and the other tree doesn't, the verdict is "changed".
pub proof fn only_the_root_is_excused(before: Tree, after: Tree, side: Group, other_side: Group) {
  require has_no_repeats(before), has_no_repeats(after)
  require separates(before, side, other_side) != separates(after, side, other_side)

  claim if compare(before, after, :movable) returns found {
    if includes(found.shared, side + other_side) { found.verdict() == :changed }
  }

  if compare(before, after, :movable) returns found {
    if includes(found.shared, side + other_side) {
      // Either side could be the one that's away from the root.
      changes_are_listed(before, after, :movable, side, other_side)
      changes_are_listed(before, after, :movable, other_side, side)
    }
  }
}

// Each group that counts as a change is separated from the other shared species in just one tree.
pub proof fn changes_are_real(before: Tree, after: Tree, group: Group) {
  require has_no_repeats(before), has_no_repeats(after)

  claim if compare(before, after, :movable) returns found and found.lost.groups.has(group) {
    separates_alone(before, after, group, all_but(found.shared, group))
  }

  claim if compare(before, after, :movable) returns found and found.gained.groups.has(group) {
    separates_alone(after, before, group, all_but(found.shared, group))
  }

  if compare(before, after, :movable) returns found {
    kept = shared_species(before, after)
    differences_are_exact(before, after, :movable)
    if found.lost.groups.has(group) {
      change_is_real(found.lost, before, after, kept, found.shared, group)
    }

    if found.gained.groups.has(group) {
      change_is_real(found.gained, after, before, kept, found.shared, group)
    }
  }
}

spec fn separates_alone(own: Tree, other: Tree, side: [Species], other_side: [Species]) -> Bool {
  includes(tips_of(own), side + other_side)
    and includes(tips_of(other), side + other_side)
    and separates(own, side, other_side)
    and not separates(other, side, other_side)
}

// Whether `after` is `before` with its root slid off the first fork and onto that fork's last
// branch, as from (a, b, c) to ((a, b), c).
pub spec fn is_slide(before: Tree, after: Tree) -> Bool {
  :fork(branches) = before else return false
  :fork([:fork(behind), ahead]) = after else return false
  branches == behind + [ahead]
}

// A series of these steps can take the root to any fork or branch.
pub spec fn is_rerooting_step(before: Tree, after: Tree) -> Bool {
  is_flip(before, after) or is_slide(before, after) or is_slide(after, before)
}

pub proof fn rerooting_is_no_change(versions: [Tree]) {
  require versions.size > 0
  require every at in 1..versions.size { is_rerooting_step(versions[at - 1], versions[at]) }
  require every version in versions { has_no_repeats(version) }

  spec last = versions[versions.size - 1]
  claim if compare(versions[0], last, :movable) returns found { found.verdict() != :changed }

  if compare(versions[0], last, :movable) returns found {
    if (found.lost.groups.first() else found.gained.groups.first()) is some(group) {
      changes_are_real(versions[0], last, group)
      steps_keep_sides(versions, versions.size - 1, group, all_but(found.shared, group))
    }
  }
}

// Whether the tree sets `inside` apart from `outside`, with some root that it may have.
pub spec fn shows(whole: Tree, root: Root, inside: [Species], outside: [Species]) -> Bool {
  if root == :movable {
    separates(whole, inside, outside)
  } else {
    sets_apart(whole, inside, outside)
  }
}

pub spec fn Difference.accounts_for(
  self,
  own: Tree,
  other: Tree,
  root: Root,
  inside: [Species],
  outside: [Species],
) -> Bool {
  not sets_apart(own, inside, outside)
    or shows(other, root, inside, outside)
    or any group in @groups { parts(group, inside, outside) }
}

// Whatever one tree shows and the other doesn't, a group that counts as a change shows too.
pub proof fn changes_are_listed(
  before: Tree,
  after: Tree,
  root: Root,
  inside: [Species],
  outside: [Species],
) {
  require has_no_repeats(before), has_no_repeats(after)
  require root == :movable or inside.size > 0

  claim if compare(before, after, root) returns found {
    if includes(found.shared, inside + outside) {
      found.lost.accounts_for(before, after, root, inside, outside)
        and found.gained.accounts_for(after, before, root, inside, outside)
    }
  }

  if compare(before, after, root) returns found {
    if includes(found.shared, inside + outside) {
      kept = shared_species(before, after)
      differences_are_exact(before, after, root)
      change_is_listed(found.lost, before, after, kept, found.shared, root, inside, outside)
      change_is_listed(found.gained, after, before, kept, found.shared, root, inside, outside)
    }
  }
}

pub proof fn changes_are_drawn(before: Tree, after: Tree, root: Root) {
  claim if compare(before, after, root) returns found
      and shared_species(before, after) returns kept {
    are_among(found.shared, kept)
      and (every group in found.lost.groups { has_kept_group(before, kept, group) })
      and every group in found.gained.groups { has_kept_group(after, kept, group) }
  }
}

// What `compare` claims of either difference.
spec fn Difference.is_exact(
  self,
  own: Tree,
  other: Tree,
  kept: Set<Species>,
  everyone: [Species],
  root: Root,
) -> Bool {
  has_no_repeats(own)
    and has_no_repeats(other)
    and is_full_roster(everyone, kept)
    and includes(tips_of(own), everyone)
    and includes(tips_of(other), everyone)
    and @blames_root_rightly(other, kept, everyone, root)
    and every group: Group {
      @lists(group) == (has_kept_group(own, kept, group) and not has_kept_group(other, kept, group))
    }
}

proof fn differences_are_exact(before: Tree, after: Tree, root: Root) {
  require has_no_repeats(before), has_no_repeats(after)

  spec kept = shared_species(before, after)
  claim if compare(before, after, root) returns found {
    found.lost.is_exact(before, after, kept, found.shared, root)
      and found.gained.is_exact(after, before, kept, found.shared, root)
  }

  if compare(before, after, root) returns found { sides.sorted_keys_are_roster(found.shared, kept) }
}

proof fn change_is_listed(
  found: Difference,
  own: Tree,
  other: Tree,
  kept: Set<Species>,
  everyone: [Species],
  root: Root,
  inside: [Species],
  outside: [Species],
) {
  require found.is_exact(own, other, kept, everyone, root)
  require includes(everyone, inside + outside)
  require root == :movable or inside.size > 0

  claim found.accounts_for(own, other, root, inside, outside)

  if sets_apart(own, inside, outside) {
    if inside.size == 0 {
      prove sets_apart(other, outside, inside)
    } else if not sides.has_two(inside) {
      sides.sides_are_disjoint(own, inside, outside)
      sides.tip_is_apart(other, inside[0], inside, outside)
    } else {
      sides.side_is_in_group(own, kept, everyone, inside, outside)
      prove every group: Group {
        if has_kept_group(own, kept, group)
            and parts(group, inside, outside)
            and not found.groups.has(group) {
          shows(other, root, inside, outside)
        }
      } by {
        if has_kept_group(other, kept, group) {
          sides.group_sets_apart(other, kept, group, inside, outside)
        } else {
          branch_sets_apart(other, kept, all_but(everyone, group), outside, inside)
        }
      }
    }
  }
}

proof fn branch_sets_apart(
  whole: Tree,
  kept: Set<Species>,
  members: [Species],
  inside: [Species],
  outside: [Species],
) {
  require is_branch(whole, kept, members), includes(tips_of(whole), members)
  require parts(members, inside, outside), are_among(outside, kept)

  claim sets_apart(whole, inside, outside)

  if members.size == 1 {
    sides.tip_is_apart(whole, members[0], inside, outside)
  } else {
    sides.group_sets_apart(whole, kept, members, inside, outside)
  }
}

proof fn change_is_real(
  found: Difference,
  own: Tree,
  other: Tree,
  kept: Set<Species>,
  everyone: [Species],
  group: Group,
) {
  require found.is_exact(own, other, kept, everyone, :movable),
    found.groups.has(group),
    sides.is_real(group)

  spec others = all_but(everyone, group)
  claim separates_alone(own, other, group, others)

  sides.group_is_roster(own, kept, group)
  sides.group_sets_apart(own, kept, group, group, others)
  sides.rest_of_roster(everyone, kept, group)
  prove includes(everyone, group)
  prove includes(everyone, others)
  prove includes(everyone, group + others)
  prove includes(tips_of(own), group + others)
  prove includes(tips_of(other), group + others)
  prove includes(tips_of(other), group)
  if sets_apart(other, group, others) {
    sides.side_is_group(other, kept, group, others)
  } else if sets_apart(other, others, group) and others.size >= 2 {
    sides.side_is_group(other, kept, others, group)
  }
}

proof fn steps_keep_sides(versions: [Tree], last: Int, side: [Species], other_side: [Species]) {
  require 0 <= last < versions.size
  require every at in 1..versions.size { is_rerooting_step(versions[at - 1], versions[at]) }
  require every version in versions { has_no_repeats(version) }
  require includes(tips_of(versions[0]), side + other_side)
  decreases last

  claim is_permutation(tips_of(versions[0]), tips_of(versions[last]))
  claim separates(versions[0], side, other_side) == separates(versions[last], side, other_side)

  if last > 0 {
    steps_keep_sides(versions, last - 1, side, other_side)
    (before, after) = (versions[last - 1], versions[last])
    if is_flip(before, after) {
      a_flip_keeps_tips(before, after)

      // Either side could be the one that's away from the root.
      a_flip_keeps_sides(before, after, other_side, side)
      a_flip_keeps_sides(before, after, side, other_side)
    } else if is_slide(before, after) {
      a_slide_keeps_tips(before, after)
      a_slide_keeps_sides(before, after, side, other_side)
    } else {
      // The root slides back, from a branch to a fork.
      a_slide_keeps_tips(after, before)
      a_slide_keeps_sides(after, before, side, other_side)
    }
  }
}

proof fn a_slide_keeps_tips(before: Tree, after: Tree) {
  require is_slide(before, after)

  claim tips_of(before) == tips_of(after)
}

proof fn a_slide_keeps_sides(before: Tree, after: Tree, side: [Species], other_side: [Species]) {
  require is_slide(before, after),
    has_no_repeats(before),
    includes(tips_of(before), side + other_side)

  claim separates(before, side, other_side) == separates(after, side, other_side)

  if after is :fork([behind, ahead]) {
    a_slide_adds_one_side(before, behind, ahead, after, side, other_side)
    a_slide_adds_one_side(before, behind, ahead, after, other_side, side)
    halves_mirror(tips_of(behind), tips_of(ahead), side, other_side)
    halves_mirror(tips_of(behind), tips_of(ahead), other_side, side)
  }
}

proof fn a_slide_adds_one_side(
  before: Tree,
  behind: Tree,
  ahead: Tree,
  after: Tree,
  inside: [Species],
  outside: [Species],
) {
  require is_slide(before, after), after is :fork(halves) and halves == [behind, ahead]

  claim sets_apart(after, inside, outside)
    == (sets_apart(before, inside, outside) or parts(tips_of(behind), inside, outside))
  claim if parts(tips_of(ahead), inside, outside) { sets_apart(before, inside, outside) }
}

proof fn halves_mirror(first: [Species], second: [Species], inside: [Species], outside: [Species]) {
  require every species in first + second { (first + second).count_of(species) == 1 }
  require includes(first + second, outside)

  claim if parts(first, inside, outside) { parts(second, outside, inside) }
}

proof fn a_flip_keeps_sides(before: Tree, after: Tree, inside: [Species], outside: [Species]) {
  require is_flip(before, after)

  claim sets_apart(before, inside, outside) == sets_apart(after, inside, outside)

  a_flip_keeps_tips(before, after)
  if before is :fork(branches) and after is :fork(flipped) {
    if not is_permutation(branches, flipped) {
      prove every at in 0..branches.size {
        sets_apart(branches[at], inside, outside) == sets_apart(flipped[at], inside, outside)
      } by {
        a_flip_keeps_sides(branches[at], flipped[at], inside, outside)
      }
    }
  }
}
