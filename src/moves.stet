// Finds a few species whose moves would explain every contradiction between two trees.
//
// Finding the very fewest is NP-hard when forks may be unresolved, so the search is greedy.
part proofs/moves

import bitset { BitSet }
import random
import ./comparison { Comparison, Root, compare }
import ./sides { includes, parts, sets_apart }
import ./tree { Group, Species, Tree, has_no_repeats }

// Two unrelated trees can have millions of conflicts, so they're settled in batches.
const conflicts_per_batch = 2000

pub data Move {
  species: Species,
  alternatives: List<Species>,  // Blaming any one of these instead would explain just as much.
}

// An old group and a new one that can't be in the same tree. They cut the species into corners:
// those in just the old group, in just the new one, in both, and if the root may move, in neither.
// The conflict lasts until one whole corner is left out.
type Conflict { corners: List<BitSet> }

// Which corner to leave out first. The first suits one large move, and the second many small ones.
type Strategy = most_conflicts | most_per_species

// The changed groups, with each species as its position among the shared ones.
type Dispute { everyone: BitSet, lost: List<BitSet>, gained: List<BitSet>, root: Root }

// The shared species that aren't named as moved.
pub spec fn staying(shared: [Species], moved: [Move]) -> [Species] {
  shared.filter(species => not any move in moved { move.species == species })
}

// Whether one tree puts `a` with `b` and not `c`, and the other puts it with `c` and not `b`. If
// the root may move, it takes a fourth species, `d`, outside both pairs, to make that a
// contradiction.
pub spec fn contradict(before: Tree, after: Tree, kept: [Species], root: Root) -> Bool {
  any a in kept {
    any b in kept {
      any c in kept {
        any d in kept {
          pair_differently(before, after, a, b, c, if root == :fixed { [] } else { [d] })
        }
      }
    }
  }
}

pub spec fn pair_differently(
  before: Tree,
  after: Tree,
  a: Species,
  b: Species,
  c: Species,
  outsiders: [Species],
) -> Bool {
  sets_apart(before, [a, b], [c] + outsiders) and sets_apart(after, [a, c], [b] + outsiders)
}

// Without the species that are named as moved, the two trees don't contradict each other.
pub proof fn moves_explain_all(before: Tree, after: Tree, root: Root) {
  require has_no_repeats(before), has_no_repeats(after)

  claim if compare(before, after, root) returns found and likely_moves(found) returns moved {
    not contradict(before, after, staying(found.shared, moved), root)
  }

  if compare(before, after, root) returns found and likely_moves(found) returns moved {
    settled_trees_agree(before, after, root, staying(found.shared, moved))
  }
}

// The result is sorted. A group that only resolves a fork contradicts nothing, and moves nobody.
pub fn likely_moves(found: Comparison, batch_size: Int = conflicts_per_batch) -> List<Move> {
  require batch_size > 0

  claim settles(found, staying(found.shared, result))

  shared = Set.of(found.shared)
  dispute = Dispute.new(found, shared)
  kept = dispute.most_unmoved(batch_size)
  moved = dispute.moves(kept, shared)
  proof settled_in_species(found, moved, dispute, kept, shared.keys())
  moved
}

fn Dispute.new(found: Comparison, shared: Set<Species>) -> Dispute {
  claim result.root == found.root and stands_for(result.everyone, found.shared, shared.keys())
  claim all_stand_for(result.lost, found.lost.groups, shared.keys())
  claim all_stand_for(result.gained, found.gained.groups, shared.keys())

  lost = found.lost.groups.map(group => positions(group, shared))
  var gained = found.gained.groups.map(group => positions(group, shared))

  // This makes each batch a fair sample, and the fixed seed makes the answer repeat.
  var rng = random.new(0)
  rng.shuffle(edit gained)
  Dispute { everyone: positions(found.shared, shared), lost, gained, root: found.root }
}

fn positions(group: Group, shared: Set<Species>) -> BitSet {
  claim stands_for(result, group, shared.keys())

  var members = BitSet()
  for species in group {
    members.add(shared.position(species) else panic("groups are trimmed"))
  }

  members
}

fn Dispute.most_unmoved(self, batch_size: Int) -> BitSet {
  claim is_subset(result, @everyone) and @is_settled(result)

  proposals = Strategy.all.map(strategy => @unmoved(strategy, batch_size))
  proposals.max_by(proposal => proposal.count()) else panic("there's a strategy")
}

// A move for each species that isn't kept.
fn Dispute.moves(self, kept: BitSet, shared: Set<Species>) -> List<Move> {
  claim names_the_rest(result, @everyone, kept, shared.keys())

  without(@everyone, kept).list().map(moved => Move {
    species: shared.key_at(moved),
    alternatives: @alternatives(moved, kept).map(other => copy shared.key_at(other)),
  })
}

// A set of species with no conflicts, to which no other can be added.
fn Dispute.unmoved(self, strategy: Strategy, batch_size: Int) -> BitSet {
  claim is_subset(result, @everyone) and @is_settled(result)

  var kept = copy @everyone, suspects = List<Size>()
  var open = @conflicts(kept, batch_size)
  while not open.is_empty() {
    invariant is_subset(kept, @everyone) and every suspect in suspects { @everyone.has(suspect) }

    blamed = best_corner(open, strategy)
    suspects.append(shared_by(blamed, kept).list())
    kept.remove_all(blamed)
    for edit conflict in open {
      for edit corner in conflict.corners { corner.remove_all(blamed) }
    }

    open.retain(conflict => conflict.corners.all(corner => not corner.is_empty()))
    if open.is_empty() { open = @conflicts(kept, batch_size) }
  }

  // A later choice may have settled all that an earlier suspect was blamed for.
  for suspect in suspects {
    var restored = copy kept
    restored.add(suspect)
    if not @has_conflict(restored) { kept = restored }
  }

  kept
}

fn best_corner(conflicts: [Conflict], strategy: Strategy) -> BitSet {
  var settled = Map<List<u64>, Int>()
  for conflict in conflicts {
    for corner in conflict.corners { settled.increment(corner.key()) }
  }

  candidates = settled.map((words, count) => (BitSet.of_words(words), count))
  best = candidates.max_by(((corner, count)) => match strategy {
    :most_conflicts => (F64(count), -corner.count())
    :most_per_species => (F64(count) / F64(corner.count()), -corner.count())
  })

  (best else panic("there's a conflict")).0
}

// The kept species that could be left out in place of `moved`. One of those has to be a whole
// corner of every conflict that `moved` brings, so any one conflict has them all.
fn Dispute.alternatives(self, moved: Size, kept: BitSet) -> List<Size> {
  var restored = copy kept
  restored.add(moved)
  [conflict] = @conflicts(restored, 1) else panic("a moved species can't be put back")
  settling = conflict.corners.filter(corner => {
    corner.count() == 1
      and not corner.has(moved)
      and not @has_conflict(without(copy restored, corner))
  })

  settling.flat_map(corner => corner.list()).sorted()
}

fn Dispute.has_conflict(self, kept: BitSet) -> Bool { not @conflicts(kept, 1).is_empty() }

// Up to `limit` of the conflicts that remain when both trees are trimmed to `kept`.
fn Dispute.conflicts(self, kept: BitSet, limit: Int) -> List<Conflict> {
  claim if result.is_empty() { @is_settled(kept) }

  trimmed_lost = trimmed_keys(@lost, kept)
  trimmed_gained = trimmed_keys(@gained, kept)
  lost = sets_only_in(trimmed_lost, trimmed_gained)
  gained = sets_only_in(trimmed_gained, trimmed_lost)
  proof no_crossing_is_dropped(self, kept, trimmed_lost.keys(), trimmed_gained.keys(), lost, gained)
  conflicts_between(lost, gained, kept, @root, limit)
}

fn sets_only_in(own: Set<List<u64>>, other: Set<List<u64>>) -> List<BitSet> {
  claim has_the_difference(result, own.keys(), other.keys())

  own.difference(other).map(words => BitSet.of_words(words))
}

fn conflicts_between(
  lost: [BitSet],
  gained: [BitSet],
  kept: BitSet,
  root: Root,
  limit: Int,
) -> List<Conflict> {
  claim if result.is_empty() { not any_sets_cross(lost, gained, kept, root) }

  // Each lost group gets a turn before any gets a second.
  var found = List<Conflict>()
  for offset in 0..gained.size {
    invariant if found.is_empty() { are_clear_until(lost, gained, kept, root, offset, 0) }

    for at, group in lost {
      invariant if found.is_empty() { are_clear_until(lost, gained, kept, root, offset, at) }

      conflict =
        conflict_between(group, gained[(at + offset) % gained.size], kept, root) else continue
      found.push(conflict)
      if found.size == limit { return found }
    }
  }

  found
}

fn trimmed_keys(groups: [BitSet], kept: BitSet) -> Set<List<u64>> {
  claim are_trimmed(result.keys(), groups, kept)

  var keys = Set<List<u64>>()
  for at, group in groups {
    invariant are_trimmed(keys.keys(), groups[..at], kept)

    if not group.has_any(kept) { continue }
    members = shared_by(group, kept)
    prove is_trimmed(members.key(), group, kept)
    prove has_two(members) or not has_two_kept(group, kept)
    if has_two(members) { keys.add(members.key()) }
  }

  keys
}

// Proofs don't know what a BitSet's count gives.
fn has_two(members: BitSet) -> Bool {
  members.first_from(0) is some(first) and members.first_from(first + 1) is not none
}

fn conflict_between(lost: BitSet, gained: BitSet, kept: BitSet, root: Root) -> Conflict? {
  claim if result is none { not sets_cross(lost, gained, kept, root) }

  if not lost.has_any(gained) or lost.has_all(gained) or gained.has_all(lost) { return none }

  var corners: List<BitSet> = [
    without(lost, gained),
    without(gained, lost),
    shared_by(lost, gained),
  ]
  if root == :movable {
    outside = without(without(kept, lost), gained)
    if outside.is_empty() { return none }
    corners.push(outside)
  }

  Conflict { corners }
}

fn without(take members: BitSet, others: BitSet) -> BitSet {
  members.remove_all(others)
  members
}

fn shared_by(take members: BitSet, others: BitSet) -> BitSet {
  members.retain_all(others)
  members
}
