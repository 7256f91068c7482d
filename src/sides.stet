// What a tree says about which species are related, in terms of its branches and not of its sorted
// groups. The claims about roots and moves are stated in these terms, which their code never uses.
import ./tree {
  Group, Species, Tree, all_tips, has_kept_group, has_no_repeats, is_group_of, kept_tips, tips_of,
}

pub spec fn includes(members: [Species], listed: [Species]) -> Bool {
  every species in listed { members.has(species) }
}

// Whether `members` has all of `inside` and none of `outside`.
pub spec fn parts(members: [Species], inside: [Species], outside: [Species]) -> Bool {
  includes(members, inside) and every species in outside { not members.has(species) }
}

// Whether some branch leads to all of `inside` and none of `outside`.
pub spec fn sets_apart(whole: Tree, inside: [Species], outside: [Species]) -> Bool {
  if parts(tips_of(whole), inside, outside) { return true }
  :fork(branches) = whole else return false
  any branch in branches { sets_apart(branch, inside, outside) }
}

// Whether cutting some branch leaves these two sets of species on opposite sides. It makes no
// difference which side has the root.
pub spec fn separates(whole: Tree, side: [Species], other_side: [Species]) -> Bool {
  sets_apart(whole, side, other_side) or sets_apart(whole, other_side, side)
}

pub spec fn all_but(everyone: [Species], members: [Species]) -> [Species] {
  everyone.filter(species => not members.has(species))
}

pub spec fn are_among(listed: [Species], kept: Set<Species>) -> Bool {
  every species in listed { kept.has(species) }
}

// Whether these are some of the species in `kept`, sorted and each listed once.
pub spec fn is_roster(listed: [Species], kept: Set<Species>) -> Bool {
  are_among(listed, kept)
    and (every species in listed { listed.count_of(species) == 1 })
    and every i in 1..listed.size { listed[i - 1] <= listed[i] }
}

pub spec fn is_full_roster(everyone: [Species], kept: Set<Species>) -> Bool {
  is_roster(everyone, kept)
    and (every species in kept.keys() { everyone.has(species) })
    and is_real(everyone)
}

// A proof's lists can be of any size. This says that `every group: Group` covers this one.
pub spec fn is_real(listed: [Species]) -> Bool {
  any group: Group { group == listed }
}

pub spec fn has_two(listed: [Species]) -> Bool {
  any species in listed { species != listed[0] }
}

proof fn branch_counts(branches: [Tree], at: Int, species: Species) {
  require 0 <= at < branches.size

  claim tips_of(branches[at]).count_of(species) <= all_tips(branches).count_of(species)
}

proof fn branch_is_part(whole: Tree, branch: Tree) {
  require whole is :fork(branches) and branches.has(branch)

  claim every species in tips_of(branch) { tips_of(whole).has(species) }
  claim if has_no_repeats(whole) { has_no_repeats(branch) }

  if whole is :fork(branches) and branches.find_where(other => other == branch) is some(at) {
    prove every species in tips_of(branch) {
      1 <= tips_of(branch).count_of(species) <= tips_of(whole).count_of(species)
    } by {
      branch_counts(branches, at, species)
    }
  }
}

pub proof fn group_sets_apart(
  whole: Tree,
  kept: Set<Species>,
  group: [Species],
  inside: [Species],
  outside: [Species],
) {
  require has_kept_group(whole, kept, group),
    parts(group, inside, outside),
    are_among(outside, kept)

  claim sets_apart(whole, inside, outside)

  if is_group_of(group, kept_tips(whole, kept)) { return }
  if whole is :fork(branches) {
    prove every branch in branches {
      if has_kept_group(branch, kept, group) { sets_apart(branch, inside, outside) }
    } by {
      group_sets_apart(branch, kept, group, inside, outside)
    }
  }
}

spec fn lists_kept_tips(group: [Species], whole: Tree, kept: Set<Species>) -> Bool {
  (every species in group { tips_of(whole).has(species) and kept.has(species) })
    and every species in tips_of(whole) { group.has(species) == kept.has(species) }
}

pub proof fn group_is_roster(whole: Tree, kept: Set<Species>, group: [Species]) {
  require has_no_repeats(whole), has_kept_group(whole, kept, group)

  claim is_roster(group, kept)

  if is_group_of(group, kept_tips(whole, kept)) { return }
  if whole is :fork(branches) {
    prove every branch in branches {
      if has_kept_group(branch, kept, group) { is_roster(group, kept) }
    } by {
      branch_is_part(whole, branch)
      group_is_roster(branch, kept, group)
    }
  }
}

proof fn roster_of_fork(whole: Tree, kept: Set<Species>, group: [Species]) {
  require has_no_repeats(whole), is_roster(group, kept), lists_kept_tips(group, whole, kept)

  claim if group.size >= 2 { has_kept_group(whole, kept, group) }

  prove is_permutation(group, kept_tips(whole, kept))
}

// A branch that sets two or more species apart from all the rest leads to a fork with that group.
pub proof fn side_is_group(whole: Tree, kept: Set<Species>, side: [Species], rest: [Species]) {
  require has_no_repeats(whole), is_roster(side, kept), side.size >= 2
  require every species in kept.keys() { side.has(species) or rest.has(species) }
  require sets_apart(whole, side, rest)

  claim has_kept_group(whole, kept, side)

  if parts(tips_of(whole), side, rest) {
    roster_of_fork(whole, kept, side)
  } else if whole is :fork(branches) {
    prove every branch in branches {
      if sets_apart(branch, side, rest) { has_kept_group(branch, kept, side) }
    } by {
      branch_is_part(whole, branch)
      side_is_group(branch, kept, side, rest)
    }
  }
}

pub proof fn sorted_keys_are_roster(everyone: Group, kept: Set<Species>) {
  require is_group_of(everyone, kept.keys()), is_real(everyone)

  claim is_full_roster(everyone, kept)

  prove kept.keys().all_distinct(species => species)
  prove every species in everyone { everyone.count_of(species) == 1 }
}

proof fn part_of_roster(everyone: [Species], kept: Set<Species>, is_chosen: fn(Species) -> Bool) {
  require is_full_roster(everyone, kept)

  claim is_roster(everyone.filter(is_chosen), kept)
  claim is_real(everyone.filter(is_chosen))
}

pub proof fn rest_of_roster(everyone: [Species], kept: Set<Species>, members: [Species]) {
  require is_full_roster(everyone, kept)

  claim is_roster(all_but(everyone, members), kept)

  part_of_roster(everyone, kept, species => not members.has(species))
}

// A branch that leads to two or more species has a group that holds them.
pub proof fn side_is_in_group(
  whole: Tree,
  kept: Set<Species>,
  everyone: [Species],
  inside: [Species],
  outside: [Species],
) {
  require has_no_repeats(whole), is_full_roster(everyone, kept)
  require sets_apart(whole, inside, outside), are_among(inside, kept), has_two(inside)

  claim any group: Group {
    has_kept_group(whole, kept, group) and parts(group, inside, outside)
  }

  if parts(tips_of(whole), inside, outside) {
    members = everyone.filter(species => tips_of(whole).has(species))
    part_of_roster(everyone, kept, species => tips_of(whole).has(species))
    prove parts(members, inside, outside)
    prove members.size >= 2
    roster_of_fork(whole, kept, members)
  } else if whole is :fork(branches) {
    if branches.first_where(branch => sets_apart(branch, inside, outside)) is some(branch) {
      branch_is_part(whole, branch)
      side_is_in_group(branch, kept, everyone, inside, outside)
    }
  }
}

// A tip's own branch sets it apart from all the others.
pub proof fn tip_is_apart(whole: Tree, tip: Species, inside: [Species], outside: [Species]) {
  require tips_of(whole).has(tip), parts([tip], inside, outside)

  claim sets_apart(whole, inside, outside)

  if whole is :fork(branches) {
    prove every branch in branches {
      if tips_of(branch).has(tip) { sets_apart(branch, inside, outside) }
    } by {
      tip_is_apart(branch, tip, inside, outside)
    }
  }
}

pub proof fn sides_are_disjoint(whole: Tree, inside: [Species], outside: [Species]) {
  require sets_apart(whole, inside, outside)

  claim every species in inside { tips_of(whole).has(species) and not outside.has(species) }

  if whole is :fork(branches) {
    if branches.first_where(branch => sets_apart(branch, inside, outside)) is some(branch) {
      branch_is_part(whole, branch)
      sides_are_disjoint(branch, inside, outside)
    }
  }
}

pub proof fn fewer_are_apart(
  whole: Tree,
  inside: [Species],
  outside: [Species],
  fewer_inside: [Species],
  fewer_outside: [Species],
) {
  require includes(inside, fewer_inside), includes(outside, fewer_outside)

  claim if sets_apart(whole, inside, outside) { sets_apart(whole, fewer_inside, fewer_outside) }

  :fork(branches) = whole else return
  branch = branches.first_where(each => sets_apart(each, inside, outside)) else return
  fewer_are_apart(branch, inside, outside, fewer_inside, fewer_outside)
}

// A tree never contradicts itself.
pub proof fn pairs_one_way(whole: Tree, a: Species, b: Species, c: Species) {
  require has_no_repeats(whole)

  claim not (sets_apart(whole, [a, b], [c]) and sets_apart(whole, [a, c], [b]))

  if not (sets_apart(whole, [a, b], [c]) and sets_apart(whole, [a, c], [b])) { return }
  sides_are_disjoint(whole, [a, b], [c])
  sides_are_disjoint(whole, [a, c], [b])
  :fork(branches) = whole else return
  with_b = branches.find_where(branch => sets_apart(branch, [a, b], [c])) else return
  with_c = branches.find_where(branch => sets_apart(branch, [a, c], [b])) else return
  if with_b == with_c {
    branch_is_part(whole, branches[with_b])
    pairs_one_way(branches[with_b], a, b, c)
  } else {
    sides_are_disjoint(branches[with_b], [a, b], [c])
    sides_are_disjoint(branches[with_c], [a, c], [b])
    two_branches_count(branches, min(with_b, with_c), max(with_b, with_c), a)
  }
}

proof fn two_branches_count(branches: [Tree], first: Int, second: Int, species: Species) {
  require 0 <= first < second < branches.size
  require tips_of(branches[first]).has(species), tips_of(branches[second]).has(species)

  claim all_tips(branches).count_of(species) >= 2

  branch_counts(branches[..second], first, species)
  branch_counts(branches[second..], 0, species)
  prove all_tips(branches) == all_tips(branches[..second]) + all_tips(branches[second..])
}
