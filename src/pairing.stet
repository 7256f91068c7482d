// Decides which tree of the new article is a version of which tree of the old one.
import ./renames
import ./tree { Group, Species, Tree }

// Positions in the old and the new article's trees.
pub data Pair { before: Int, after: Int }

// Each list is in its article's order, and the pairs are in the old one's.
pub data Pairing { pairs: List<Pair>, old_only: List<Int>, new_only: List<Int> }

// Two trees have the same outline if they have the same tips and groups.
data Outline { tips: List<Species>, groups: List<Group> }

fn outline(whole: Tree) -> Outline {
  Outline { tips: whole.tips().sorted(), groups: whole.groups().sorted() }
}

pub fn are_alike(before: Tree, after: Tree) -> Bool { outline(before) == outline(after) }

// How often a tree is listed, in a pair or as a leftover.
spec fn Pairing.old_count(self, at: Int) -> Int {
  @pairs.count(pair => pair.before == at) + @old_only.count_of(at)
}

spec fn Pairing.new_count(self, at: Int) -> Int {
  @pairs.count(pair => pair.after == at) + @new_only.count_of(at)
}

// Trees that are alike without renaming are paired first. After that, an old tip counts as its name
// in `new_names`, against each new tree that has that tip, unless the rename is withheld there.
pub fn pair_up(older: [Tree], newer: [Tree], new_names: Map<Species, Species>) -> Pairing {
  // Each tree is listed exactly once, and nothing else is.
  claim every at: Int { result.old_count(at) == Int(0 <= at < older.size) }
  claim every at: Int { result.new_count(at) == Int(0 <= at < newer.size) }

  // No tree is left over while the other article has one to compare it with.
  claim result.old_only.is_empty() or result.new_only.is_empty()

  var pairing = Pairing {
    pairs: [],
    old_only: List.filled_by(older.size, at => at),
    new_only: List.filled_by(newer.size, at => at),
  }

  pairing.accept(twins(older, newer, Map(), pairing))
  if not new_names.is_empty() { pairing.accept(twins(older, newer, new_names, pairing)) }
  prove every at: Int { pairing.old_count(at) == Int(0 <= at < older.size) }
  prove every at: Int { pairing.new_count(at) == Int(0 <= at < newer.size) }
  pairing.accept(overlaps(older, newer, new_names, pairing))

  // The rest have no tips in common, so they all tie.
  while not pairing.old_only.is_empty() and not pairing.new_only.is_empty() {
    invariant every at: Int { pairing.old_count(at) == Int(0 <= at < older.size) }
    invariant every at: Int { pairing.new_count(at) == Int(0 <= at < newer.size) }

    pairing.pairs.push(Pair {
      before: pairing.old_only.remove(0),
      after: pairing.new_only.remove(0),
    })
  }

  pairing.pairs.sort_by(pair => pair.before)
  pairing
}

// Takes each offer in turn, if both of its trees are still free.
fn Pairing.accept(edit self, offers: [Pair]) {
  proved require every at: Int { @old_only.count_of(at) <= 1 and @new_only.count_of(at) <= 1 }

  claim every at: Int { @old_count(at) == (old self).old_count(at) }
  claim every at: Int { @new_count(at) == (old self).new_count(at) }

  var free_old = Set.of(@old_only), free_new = Set.of(@new_only)
  for offer in offers {
    invariant @old_only == (old self).old_only and @new_only == (old self).new_only
    invariant every at: Int {
      if free_old.has(at) { @old_only.has(at) }
    }

    invariant every at: Int {
      if free_new.has(at) { @new_only.has(at) }
    }

    invariant every at: Int {
      @pairs.count(pair => pair.before == at) + Int(free_old.has(at)) == (old self).old_count(at)
    }

    invariant every at: Int {
      @pairs.count(pair => pair.after == at) + Int(free_new.has(at)) == (old self).new_count(at)
    }

    if not (free_old.has(offer.before) and free_new.has(offer.after)) { continue }
    _ = free_old.swap_remove(offer.before)
    _ = free_new.swap_remove(offer.after)
    @pairs.push(offer)
  }

  @old_only.retain(at => free_old.has(at))
  @new_only.retain(at => free_new.has(at))
}

// Each free old tree goes with the first free new one that has its tips and groups.
fn twins(
  older: [Tree],
  newer: [Tree],
  new_names: Map<Species, Species>,
  pairing: Pairing,
) -> List<Pair> {
  // Which renames apply depends on the pair, so trees are looked up with those names left blank.
  blanks = Map.of(new_names.keys() + new_names.values(), name => (name, Species("")))
  var waiting = Map<Outline, List<Int>>(), pairs = List<Pair>()
  for after in reverse pairing.new_only {
    waiting.get_or_insert(outline(newer[after].renamed(blanks)), []).push(after)
  }

  // A tree with more old names has more renamed forms to take, so it waits for those with fewer.
  old_name_counts = older.map(whole => whole.tips().count(tip => new_names.has(tip)))
  for before in pairing.old_only.sorted_by(at => old_name_counts[at]) {
    whole = older[before]
    edit alike = waiting.get(outline(whole.renamed(blanks))) else continue
    at = alike.find_last_where(
      after => blanks.is_empty() or are_twins(whole, newer[after], new_names)
    ) else continue
    pairs.push(Pair { before, after: alike.remove(at) })
  }

  pairs
}

fn are_twins(before: Tree, after: Tree, new_names: Map<Species, Species>) -> Bool {
  (old_tips, new_tips) = (Set.of(before.tips()), Set.of(after.tips()))
  var offered = Map<Species, Species>()
  for tip in old_tips {
    if new_names.get(tip) is some(name) and new_tips.has(name) { offered[tip] = name }
  }

  renamed = before.renamed(renames.without_clashes(offered, old_tips, new_tips))
  renamed.tips().all(tip => new_tips.has(tip)) and are_alike(renamed, after)
}

// Every two free trees with a tip in common, from the most tips to the fewest.
fn overlaps(
  older: [Tree],
  newer: [Tree],
  new_names: Map<Species, Species>,
  pairing: Pairing,
) -> List<Pair> {
  var holders = Map<Species, List<Int>>(), counted = List<(Int, Pair)>()
  new_tips = newer.map(whole => Set.of(whole.tips()))
  for after in pairing.new_only {
    for tip in new_tips[after] { holders.get_or_insert(tip, []).push(after) }
  }

  for before in pairing.old_only {
    var common = Map<Int, Int>(), offers = Map<Int, Map<Species, Species>>()
    old_tips = Set.of(older[before].tips())
    for tip in old_tips {
      for after in holders.get(tip) else continue { common.increment(after) }
    }

    for tip in old_tips {
      name = new_names.get(tip) else continue
      for after in holders.get(name) else continue {
        offers.get_or_insert(after, Map())[tip] = name
      }
    }

    // A renamed tip has been counted already if the new tree has its old name too.
    for after, offered in offers {
      for tip, _ in renames.without_clashes(offered, old_tips, new_tips[after]) {
        if not new_tips[after].has(tip) { common.increment(after) }
      }
    }

    for after, count in common { counted.push((count, Pair { before, after })) }
  }

  counted.sort_by(((count, pair)) => (-count, pair.before, pair.after))
  counted.map(((_, pair)) => pair)
}
