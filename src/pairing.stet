// Decides which tree of the new article is a version of which tree of the old one.
import ./tree { Group, Species, Tree }

// Positions in the old and the new article's trees.
pub data Pair { before: Int, after: Int }

// Each list is in its article's order, and the pairs are in the old one's.
pub data Pairing { pairs: List<Pair>, old_only: List<Int>, new_only: List<Int> }

// Two trees have the same outline if they have the same tips and groups.
pub data Outline { tips: List<Species>, groups: List<Group> }

pub fn outline(whole: Tree) -> Outline {
  Outline { tips: whole.tips().sorted(), groups: whole.groups().sorted() }
}

pub fn pair_up(older: [Tree], newer: [Tree]) -> Pairing {
  var pairing = Pairing {
    pairs: [],
    old_only: List.filled_by(older.size, at => at),
    new_only: List.filled_by(newer.size, at => at),
  }

  pairing.accept(twins(older, newer))
  pairing.accept(overlaps(older, newer, pairing))

  // The rest have no tips in common, so they all tie.
  count = min(pairing.old_only.size, pairing.new_only.size)
  pairing.accept(List.filled_by(count, at => Pair {
    before: pairing.old_only[at],
    after: pairing.new_only[at],
  }))

  pairing.pairs.sort_by(pair => pair.before)
  pairing
}

// Takes each offer in turn, if both of its trees are still free.
fn Pairing.accept(edit self, offers: [Pair]) {
  var free_old = Set.of(@old_only), free_new = Set.of(@new_only)
  for offer in offers {
    if not (free_old.has(offer.before) and free_new.has(offer.after)) { continue }
    _ = free_old.swap_remove(offer.before)
    _ = free_new.swap_remove(offer.after)
    @pairs.push(offer)
  }

  @old_only.retain(at => free_old.has(at))
  @new_only.retain(at => free_new.has(at))
}

// The first old tree with each outline goes with the first new one, and so on.
fn twins(older: [Tree], newer: [Tree]) -> List<Pair> {
  var waiting = Map<Outline, List<Int>>(), pairs = List<Pair>()
  for after, whole in reverse newer { waiting.get_or_insert(outline(whole), []).push(after) }
  for before, whole in older {
    edit alike = waiting.get(outline(whole)) else continue
    if alike.pop() is some(after) { pairs.push(Pair { before, after }) }
  }

  pairs
}

// Every two free trees with a tip in common, from the most tips to the fewest.
fn overlaps(older: [Tree], newer: [Tree], pairing: Pairing) -> List<Pair> {
  var holders = Map<Species, List<Int>>(), counted = List<(Int, Pair)>()
  for after in pairing.new_only {
    for tip in newer[after].tips() { holders.get_or_insert(tip, []).push(after) }
  }

  for before in pairing.old_only {
    var common = Map<Int, Int>()
    for tip in older[before].tips() {
      for after in holders.get(tip) else continue { common.increment(after) }
    }

    for after, count in common { counted.push((count, Pair { before, after })) }
  }

  counted.sort_by(((count, pair)) => (-count, pair.before, pair.after))
  counted.map(((_, pair)) => pair)
}
