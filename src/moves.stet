// Finds a few species whose moves would explain every contradiction between two trees.
//
// Finding the very fewest is NP-hard when forks may be unresolved, so the search is greedy.
import bitset { BitSet }
import random
import ./comparison { Comparison, Root }
import ./tree { Group, Species }

// Two unrelated trees can have millions of conflicts, so they're settled in batches.
const conflicts_per_batch = 2000

pub data Move {
  species: Species,
  alternatives: List<Species>,  // Blaming any one of these instead would explain just as much.
}

// An old group and a new one that can't be in the same tree. They cut the species into corners:
// those in just the old group, in just the new one, in both, and if the root may move, in neither.
// The conflict lasts until one whole corner is left out.
type Conflict { corners: List<BitSet> }

// Which corner to leave out first. The first suits one large move, and the second many small ones.
type Strategy = most_conflicts | most_per_species

// The changed groups, with each species as its position among the shared ones.
type Dispute { everyone: BitSet, lost: List<BitSet>, gained: List<BitSet>, root: Root }

// The result is sorted. A group that only resolves a fork contradicts nothing, and moves nobody.
pub fn likely_moves(found: Comparison, batch_size: Int = conflicts_per_batch) -> List<Move> {
  require batch_size > 0

  dispute = Dispute.new(found)
  proposals = Strategy.all.map(strategy => dispute.unmoved(strategy, batch_size))
  kept = proposals.max_by(proposal => proposal.count()) else panic("there's a strategy")
  without(dispute.everyone, kept).list().map(moved => Move {
    species: found.shared[moved],
    alternatives: dispute.alternatives(moved, kept).map(other => found.shared[other]),
  })
}

fn Dispute.new(found: Comparison) -> Dispute {
  shared = Set.of(found.shared)
  lost = found.lost.groups.map(group => positions(group, shared))
  var gained = found.gained.groups.map(group => positions(group, shared))

  // This makes each batch a fair sample, and the fixed seed makes the answer repeat.
  var rng = random.new(0)
  rng.shuffle(edit gained)
  Dispute { everyone: positions(found.shared, shared), lost, gained, root: found.root }
}

fn positions(group: Group, shared: Set<Species>) -> BitSet {
  var members = BitSet()
  for species in group {
    members.add(shared.position(species) else panic("groups are trimmed"))
  }

  members
}

// A set of species with no conflicts, to which no other can be added.
fn Dispute.unmoved(self, strategy: Strategy, batch_size: Int) -> BitSet {
  var kept = copy @everyone, suspects = List<Size>()
  var open = @conflicts(kept, batch_size)
  while not open.is_empty() {
    blamed = best_corner(open, strategy)
    kept.remove_all(blamed)
    suspects.append(blamed.list())
    for edit conflict in open {
      for edit corner in conflict.corners { corner.remove_all(blamed) }
    }

    open.retain(conflict => conflict.corners.all(corner => not corner.is_empty()))
    if open.is_empty() { open = @conflicts(kept, batch_size) }
  }

  // A later choice may have settled all that an earlier suspect was blamed for.
  for suspect in suspects {
    kept.add(suspect)
    if @has_conflict(kept) { kept.remove(suspect) }
  }

  kept
}

fn best_corner(conflicts: [Conflict], strategy: Strategy) -> BitSet {
  var settled = Map<List<u64>, Int>()
  for conflict in conflicts {
    for corner in conflict.corners { settled.increment(corner.key()) }
  }

  candidates = settled.map((words, count) => (BitSet.of_words(words), count))
  best = candidates.max_by(((corner, count)) => match strategy {
    :most_conflicts => (F64(count), -corner.count())
    :most_per_species => (F64(count) / F64(corner.count()), -corner.count())
  })

  (best else panic("there's a conflict")).0
}

// The kept species that could be left out in place of `moved`. One of those has to be a whole
// corner of every conflict that `moved` brings, so any one conflict has them all.
fn Dispute.alternatives(self, moved: Size, kept: BitSet) -> List<Size> {
  var restored = copy kept
  restored.add(moved)
  [conflict] = @conflicts(restored, 1) else panic("a moved species can't be put back")
  settling = conflict.corners.filter(corner => {
    corner.count() == 1
      and not corner.has(moved)
      and not @has_conflict(without(copy restored, corner))
  })

  settling.flat_map(corner => corner.list()).sorted()
}

fn Dispute.has_conflict(self, kept: BitSet) -> Bool { not @conflicts(kept, 1).is_empty() }

// Up to `limit` of the conflicts that remain when both trees are trimmed to `kept`.
fn Dispute.conflicts(self, kept: BitSet, limit: Int) -> List<Conflict> {
  trimmed_lost = trimmed_keys(@lost, kept)
  trimmed_gained = trimmed_keys(@gained, kept)
  lost = trimmed_lost.difference(trimmed_gained).map(words => BitSet.of_words(words))
  gained = trimmed_gained.difference(trimmed_lost).map(words => BitSet.of_words(words))

  // Each lost group gets a turn before any gets a second.
  var found = List<Conflict>()
  for offset in 0..gained.size {
    for at, group in lost {
      conflict =
        conflict_between(group, gained[(at + offset) % gained.size], kept, @root) else continue
      found.push(conflict)
      if found.size == limit { return found }
    }
  }

  found
}

fn trimmed_keys(groups: [BitSet], kept: BitSet) -> Set<List<u64>> {
  var keys = Set<List<u64>>()
  for group in groups {
    if group.count_shared(kept) >= 2 { keys.add(shared_by(group, kept).key()) }
  }

  keys
}

fn conflict_between(lost: BitSet, gained: BitSet, kept: BitSet, root: Root) -> Conflict? {
  if not lost.has_any(gained) or lost.has_all(gained) or gained.has_all(lost) { return none }

  var corners: List<BitSet> = [
    without(lost, gained),
    without(gained, lost),
    shared_by(lost, gained),
  ]
  if root == :movable {
    outside = without(without(kept, lost), gained)
    if outside.is_empty() { return none }
    corners.push(outside)
  }

  Conflict { corners }
}

fn without(take members: BitSet, others: BitSet) -> BitSet {
  members.remove_all(others)
  members
}

fn shared_by(take members: BitSet, others: BitSet) -> BitSet {
  members.retain_all(others)
  members
}
