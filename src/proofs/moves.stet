// The proof of `moves_explain_all`. Where two trees contradict each other, a lost group crosses a
// gained one. Groups cross just when their sets of positions do, and the search misses none.
part of moves

// Whether no tree of the species in `kept` could have both groups.
pub spec fn groups_cross(first: [Species], second: [Species], kept: [Species], root: Root) -> Bool {
  (any species in kept { first.has(species) and second.has(species) })
    and (any species in kept { first.has(species) and not second.has(species) })
    and (any species in kept { not first.has(species) and second.has(species) })
    and (root == :fixed
      or any species in kept { not first.has(species) and not second.has(species) })
}

pub spec fn any_groups_cross(
  firsts: [Group],
  seconds: [Group],
  kept: [Species],
  root: Root,
) -> Bool {
  any first in firsts {
    any second in seconds { groups_cross(first, second, kept, root) }
  }
}

// Whether no lost group crosses a gained one, among the species in `kept`. That takes for granted
// that each list could be one tree's.
pub spec fn settles(found: Comparison, kept: [Species]) -> Bool {
  not any_groups_cross(found.lost.groups, found.gained.groups, kept, found.root)
    or any_groups_cross(found.lost.groups, found.lost.groups, kept, found.root)
    or any_groups_cross(found.gained.groups, found.gained.groups, kept, found.root)
}

proof fn settled_trees_agree(before: Tree, after: Tree, root: Root, kept: [Species]) {
  require has_no_repeats(before), has_no_repeats(after)

  claim if compare(before, after, root) returns found
      and includes(found.shared, kept)
      and settles(found, kept) {
    not contradict(before, after, kept, root)
  }

  if compare(before, after, root) returns found and includes(found.shared, kept) {
    shared = comparison.shared_species(before, after)
    own_groups_never_cross(before, shared, found.lost.groups, kept, root)
    own_groups_never_cross(after, shared, found.gained.groups, kept, root)
    prove every a in kept {
      every b in kept {
        every c in kept {
          every d in kept {
            if pair_differently(before, after, a, b, c, if root == :fixed { [] } else { [d] }) {
              any_groups_cross(found.lost.groups, found.gained.groups, kept, root)
            }
          }
        }
      }
    } by {
      contradiction_is_listed(before, after, root, a, b, c, if root == :fixed { [] } else { [d] })
      pairs_cross(
        found.lost.groups,
        found.gained.groups,
        kept,
        root,
        a,
        b,
        c,
        if root == :fixed { [] } else { [d] },
      )
    }
  }
}

proof fn own_groups_never_cross(
  whole: Tree,
  shared: Set<Species>,
  groups: [Group],
  kept: [Species],
  root: Root,
) {
  require has_no_repeats(whole), sides.are_among(kept, shared)
  require every group in groups { tree.has_kept_group(whole, shared, group) }

  claim not any_groups_cross(groups, groups, kept, root)

  first = groups.first_where(group => any other in groups {
    groups_cross(group, other, kept, root)
  }) else return

  second = groups.first_where(group => groups_cross(first, group, kept, root)) else return
  a = kept.first_where(species => first.has(species) and second.has(species)) else return
  b = kept.first_where(species => first.has(species) and not second.has(species)) else return
  c = kept.first_where(species => not first.has(species) and second.has(species)) else return
  sides.group_sets_apart(whole, shared, first, [a, b], [c])
  sides.group_sets_apart(whole, shared, second, [a, c], [b])
  sides.pairs_one_way(whole, a, b, c)
}

proof fn contradiction_is_listed(
  before: Tree,
  after: Tree,
  root: Root,
  a: Species,
  b: Species,
  c: Species,
  outsiders: [Species],
) {
  require has_no_repeats(before), has_no_repeats(after), root == :fixed or outsiders.size > 0
  require pair_differently(before, after, a, b, c, outsiders)

  claim if compare(before, after, root) returns found
      and includes(found.shared, [a, b, c] + outsiders) {
    (any group in found.lost.groups { parts(group, [a, b], [c] + outsiders) })
      and any group in found.gained.groups { parts(group, [a, c], [b] + outsiders) }
  }

  comparison.changes_are_listed(before, after, root, [a, b], [c] + outsiders)
  comparison.changes_are_listed(before, after, root, [a, c], [b] + outsiders)
  shows_one_pairing(before, root, a, b, c, outsiders)
  shows_one_pairing(after, root, a, c, b, outsiders)
}

proof fn shows_one_pairing(
  whole: Tree,
  root: Root,
  a: Species,
  b: Species,
  c: Species,
  outsiders: [Species],
) {
  require has_no_repeats(whole), root == :fixed or outsiders.size > 0
  require sets_apart(whole, [a, b], [c] + outsiders)

  claim not comparison.shows(whole, root, [a, c], [b] + outsiders)

  sides.fewer_are_apart(whole, [a, b], [c] + outsiders, [a, b], [c])
  sides.fewer_are_apart(whole, [a, c], [b] + outsiders, [a, c], [b])
  sides.pairs_one_way(whole, a, b, c)
  d = outsiders.first() else return
  sides.fewer_are_apart(whole, [a, b], [c] + outsiders, [b, a], [d])
  sides.fewer_are_apart(whole, [b] + outsiders, [a, c], [b, d], [a])

  // Seen from the other end of its branch, the second pairing puts b with d.
  sides.pairs_one_way(whole, b, a, d)
}

proof fn pairs_cross(
  firsts: [Group],
  seconds: [Group],
  kept: [Species],
  root: Root,
  a: Species,
  b: Species,
  c: Species,
  outsiders: [Species],
) {
  require includes(kept, [a, b, c] + outsiders), root == :fixed or outsiders.size > 0
  require any group in firsts { parts(group, [a, b], [c] + outsiders) }
  require any group in seconds { parts(group, [a, c], [b] + outsiders) }

  claim any_groups_cross(firsts, seconds, kept, root)
}

proof fn settled_in_species(
  found: Comparison,
  moved: [Move],
  dispute: Dispute,
  kept: BitSet,
  shared: [Species],
) {
  require dispute.root == found.root, dispute.is_settled(kept), shared.size <= Int.max_value()
  require all_stand_for(dispute.lost, found.lost.groups, shared)
  require all_stand_for(dispute.gained, found.gained.groups, shared)
  require stands_for(dispute.everyone, found.shared, shared), is_subset(kept, dispute.everyone)
  require names_the_rest(moved, dispute.everyone, kept, shared)

  spec rest = staying(found.shared, moved)
  claim settles(found, rest)

  (lost, gained) = (found.lost.groups, found.gained.groups)
  crossings_match(dispute.lost, dispute.gained, kept, lost, gained, rest, shared, found.root)
  crossings_match(dispute.lost, dispute.lost, kept, lost, lost, rest, shared, found.root)
  crossings_match(dispute.gained, dispute.gained, kept, gained, gained, rest, shared, found.root)
}

spec fn is_subset(members: BitSet, everyone: BitSet) -> Bool {
  every at: Int { not members.has(at) or everyone.has(at) }
}

spec fn has_corner(
  first: BitSet,
  second: BitSet,
  kept: BitSet,
  in_first: Bool,
  in_second: Bool,
) -> Bool {
  any at: Int {
    kept.has(at) and first.has(at) == in_first and second.has(at) == in_second
  }
}

spec fn sets_cross(first: BitSet, second: BitSet, kept: BitSet, root: Root) -> Bool {
  opaque

  has_corner(first, second, kept, true, true)
    and has_corner(first, second, kept, true, false)
    and has_corner(first, second, kept, false, true)
    and (root == :fixed or has_corner(first, second, kept, false, false))
}

spec fn any_sets_cross(firsts: [BitSet], seconds: [BitSet], kept: BitSet, root: Root) -> Bool {
  any first in firsts {
    any second in seconds { sets_cross(first, second, kept, root) }
  }
}

spec fn Dispute.is_settled(self, kept: BitSet) -> Bool {
  opaque

  not any_sets_cross(@lost, @gained, kept, @root)
    or any_sets_cross(@lost, @lost, kept, @root)
    or any_sets_cross(@gained, @gained, kept, @root)
}

// Whether `members` has just the positions in `shared` of the group's species.
spec fn stands_for(members: BitSet, group: [Species], shared: [Species]) -> Bool {
  (every at: Int {
    members.has(at) == (0 <= at < shared.size and group.has(shared[at]))
  }) and every species in group { shared.has(species) }
}

spec fn all_stand_for(sets: [BitSet], groups: [Group], shared: [Species]) -> Bool {
  (every members in sets {
    any group in groups { stands_for(members, group, shared) }
  })
    and every group in groups {
      any members in sets { stands_for(members, group, shared) }
    }
}

spec fn names_the_rest(moved: [Move], everyone: BitSet, kept: BitSet, shared: [Species]) -> Bool {
  every at: Int {
    if 0 <= at < shared.size {
      (any move in moved { move.species == shared[at] }) == (everyone.has(at) and not kept.has(at))
    }
  }
}

proof fn crossings_match(
  first_sets: [BitSet],
  second_sets: [BitSet],
  kept_set: BitSet,
  firsts: [Group],
  seconds: [Group],
  kept: [Species],
  shared: [Species],
  root: Root,
) {
  require all_stand_for(first_sets, firsts, shared), all_stand_for(second_sets, seconds, shared)
  require stands_for(kept_set, kept, shared), shared.size <= Int.max_value()

  claim any_sets_cross(first_sets, second_sets, kept_set, root)
    == any_groups_cross(firsts, seconds, kept, root)
}

spec fn key_has(key: [u64], at: Int) -> Bool {
  0 <= at and at / 64 < key.size and has_bit(key[at / 64], at % 64)
}

spec fn has_two_kept(group: BitSet, kept: BitSet) -> Bool {
  any first: Int {
    any second: Int {
      first < second
        and group.has(first)
        and kept.has(first)
        and group.has(second)
        and kept.has(second)
    }
  }
}

spec fn is_trimmed(key: [u64], group: BitSet, kept: BitSet) -> Bool {
  opaque

  every at: Int { key_has(key, at) == (group.has(at) and kept.has(at)) }
}

spec fn is_key_of(key: [u64], members: BitSet) -> Bool {
  opaque

  every at: Int { key_has(key, at) == members.has(at) }
}

spec fn are_trimmed(keys: [List<u64>], groups: [BitSet], kept: BitSet) -> Bool {
  (every key in keys {
    any group in groups { is_trimmed(key, group, kept) }
  })
    and every group in groups {
      not has_two_kept(group, kept) or any key in keys { is_trimmed(key, group, kept) }
    }
}

spec fn has_the_difference(sets: [BitSet], own: [List<u64>], other: [List<u64>]) -> Bool {
  every key in own {
    other.has(key) or any members in sets { is_key_of(key, members) }
  }
}

// A trimmed group that both trees have can't cross anything, unless a tree's own groups cross.
proof fn no_crossing_is_dropped(
  dispute: Dispute,
  kept: BitSet,
  lost_keys: [List<u64>],
  gained_keys: [List<u64>],
  lost: [BitSet],
  gained: [BitSet],
) {
  require are_trimmed(lost_keys, dispute.lost, kept), are_trimmed(gained_keys, dispute.gained, kept)
  require has_the_difference(lost, lost_keys, gained_keys),
    has_the_difference(gained, gained_keys, lost_keys)

  claim dispute.is_settled(kept) or any_sets_cross(lost, gained, kept, dispute.root)

  root = dispute.root
  first = dispute.lost.first_where(group => any other in dispute.gained {
    sets_cross(group, other, kept, root)
  }) else return

  second = dispute.gained.first_where(group => sets_cross(first, group, kept, root)) else return
  crossing_takes_two(first, second, kept, root)
  first_key = lost_keys.first_where(key => is_trimmed(key, first, kept)) else return
  second_key = gained_keys.first_where(key => is_trimmed(key, second, kept)) else return
  if dispute.gained.first_where(group => is_trimmed(first_key, group, kept)) is some(twin) {
    twins_cross(first, second, twin, second, kept, root)
  } else if dispute.lost.first_where(group => is_trimmed(second_key, group, kept)) is some(twin) {
    twins_cross(first, second, first, twin, kept, root)
  } else {
    first_twin = lost.first_where(members => is_key_of(first_key, members)) else return
    second_twin = gained.first_where(members => is_key_of(second_key, members)) else return
    twins_cross(first, second, first_twin, second_twin, kept, root)
  }
}

proof fn crossing_takes_two(first: BitSet, second: BitSet, kept: BitSet, root: Root) {
  require sets_cross(first, second, kept, root)

  claim has_two_kept(first, kept) and has_two_kept(second, kept)
}

proof fn twins_cross(
  first: BitSet,
  second: BitSet,
  first_twin: BitSet,
  second_twin: BitSet,
  kept: BitSet,
  root: Root,
) {
  require sets_cross(first, second, kept, root)
  require every at: Int { not kept.has(at) or first.has(at) == first_twin.has(at) }
  require every at: Int { not kept.has(at) or second.has(at) == second_twin.has(at) }

  claim sets_cross(first_twin, second_twin, kept, root)
}

// The offset at which the search pairs a lost group with a gained one.
spec fn turn(lost_at: Int, gained_at: Int, gained_count: Int) -> Int {
  opaque

  claim if gained_count > 0 { 0 <= result < gained_count }

  if gained_count > 0 { (gained_at - lost_at).floor_mod(gained_count) } else { 0 }
}

spec fn are_clear_until(
  lost: [BitSet],
  gained: [BitSet],
  kept: BitSet,
  root: Root,
  offset: Int,
  at: Int,
) -> Bool {
  every lost_at in 0..lost.size {
    every gained_at in 0..gained.size {
      if (turn(lost_at, gained_at, gained.size), lost_at) < (offset, at) {
        not sets_cross(lost[lost_at], gained[gained_at], kept, root)
      }
    }
  }
}
