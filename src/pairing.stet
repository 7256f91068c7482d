// Decides which tree of the new article is a version of which tree of the old one.
import ./renames { Names, NewNames, Renames }
import ./tree { Group, Species, Tree }

pub data Pair {
  before: Int,             // A position in the old article's trees.
  after: Int,              // One in the new article's.
  is_alike: Bool = false,  // Whether the two are alike without any renaming.
}

// Trees that are already alike get no rename, so that none can make an unedited tree Changed.
pub fn Pair.renames_from(self, same: Renames) -> read Renames {
  if @is_alike { renames.no_renames } else { same }
}

// Each list is in its article's order, and the pairs are in the old one's.
pub data Pairing { pairs: List<Pair>, old_only: List<Int>, new_only: List<Int> }

// Two trees are alike if they have the same tips and groups.
data Likeness { tips: List<Species>, groups: List<Group> }

fn likeness(whole: Tree) -> Likeness {
  Likeness { tips: whole.tips().sorted(), groups: whole.groups().sorted() }
}

pub fn are_alike(before: Tree, after: Tree) -> Bool { likeness(before) == likeness(after) }

// How often a tree is listed, in a pair or as a leftover.
spec fn Pairing.old_count(self, at: Int) -> Int {
  @pairs.count(pair => pair.before == at) + @old_only.count_of(at)
}

spec fn Pairing.new_count(self, at: Int) -> Int {
  @pairs.count(pair => pair.after == at) + @new_only.count_of(at)
}

// Trees that are alike without renaming are paired first. After that, an old tip counts as its name
// in `new_names`, against each new tree that has that tip, unless the rename is withheld there.
pub fn pair_up(older: [Tree], newer: [Tree], new_names: NewNames) -> Pairing {
  // Each tree is listed exactly once, and nothing else is.
  claim every at: Int { result.old_count(at) == Int(0 <= at < older.size) }
  claim every at: Int { result.new_count(at) == Int(0 <= at < newer.size) }

  // No tree is left over while the other article has one to compare it with.
  claim result.old_only.is_empty() or result.new_only.is_empty()

  var pairing = Pairing {
    pairs: [],
    old_only: List.filled_by(older.size, at => at),
    new_only: List.filled_by(newer.size, at => at),
  }

  pairing.accept(alike_pairs(older, newer, pairing))
  if not new_names.is_empty() {
    pairing.accept(pairs_alike_once_renamed(older, newer, new_names, pairing))
  }

  prove every at: Int { pairing.old_count(at) == Int(0 <= at < older.size) }
  prove every at: Int { pairing.new_count(at) == Int(0 <= at < newer.size) }
  pairing.accept(overlapping_pairs(older, newer, new_names, pairing))

  // The rest have no tips in common, so they all tie.
  while not pairing.old_only.is_empty() and not pairing.new_only.is_empty() {
    invariant every at: Int { pairing.old_count(at) == Int(0 <= at < older.size) }
    invariant every at: Int { pairing.new_count(at) == Int(0 <= at < newer.size) }

    pairing.pairs.push(Pair {
      before: pairing.old_only.remove(0),
      after: pairing.new_only.remove(0),
    })
  }

  pairing.pairs.sort_by(pair => pair.before)
  pairing
}

// Takes each offer in turn, if both of its trees are still free.
fn Pairing.accept(edit self, offers: [Pair]) {
  proved require every at: Int { @old_only.count_of(at) <= 1 and @new_only.count_of(at) <= 1 }

  claim every at: Int { @old_count(at) == (old self).old_count(at) }
  claim every at: Int { @new_count(at) == (old self).new_count(at) }

  var free_old = Set.of(@old_only), free_new = Set.of(@new_only)
  for offer in offers {
    invariant @old_only == (old self).old_only and @new_only == (old self).new_only
    invariant every at: Int {
      if free_old.has(at) { @old_only.has(at) }
    }

    invariant every at: Int {
      if free_new.has(at) { @new_only.has(at) }
    }

    invariant every at: Int {
      @pairs.count(pair => pair.before == at) + Int(free_old.has(at)) == (old self).old_count(at)
    }

    invariant every at: Int {
      @pairs.count(pair => pair.after == at) + Int(free_new.has(at)) == (old self).new_count(at)
    }

    if not (free_old.has(offer.before) and free_new.has(offer.after)) { continue }
    _ = free_old.swap_remove(offer.before)
    _ = free_new.swap_remove(offer.after)
    @pairs.push(offer)
  }

  @old_only.retain(at => free_old.has(at))
  @new_only.retain(at => free_new.has(at))
}

// Each free old tree goes with the first free new one that it's like.
fn alike_pairs(older: [Tree], newer: [Tree], pairing: Pairing) -> List<Pair> {
  // Each list has its earliest tree at the end.
  var waiting = pairing.new_only.reversed().group_by(after => likeness(newer[after]))
  var pairs = List<Pair>()
  for before in pairing.old_only {
    edit alike = waiting.get(likeness(older[before])) else continue
    after = alike.pop() else continue
    pairs.push(Pair { before, after, is_alike: true })
  }

  pairs
}

// Each free old tree goes with the first free new one that it's like under that pair's renames.
fn pairs_alike_once_renamed(
  older: [Tree],
  newer: [Tree],
  new_names: NewNames,
  pairing: Pairing,
) -> List<Pair> {
  // Which renames apply depends on the pair, so trees are looked up with those names left blank.
  blanks = Map.of(new_names.keys() + new_names.values(), name => (name, Species("")))
  var waiting =
    pairing.new_only.reversed().group_by(after => likeness(newer[after].renamed(blanks)))
  var pairs = List<Pair>()

  // A tree with more old names has more renamed forms to take, so it waits for those with fewer.
  own_renames = older.map(whole => renames_of_tips(whole, new_names))
  for before in pairing.old_only.sorted_by(at => own_renames[at].size) {
    whole = older[before]
    edit candidates = waiting.get(likeness(whole.renamed(blanks))) else continue
    on_old = tips_only(whole)
    at = candidates.find_last_where(after => {
      on_new = tips_only(newer[after])
      renamed = whole.renamed(renames.applied_to(on_old, on_new, own_renames[before]))
      renamed.tips().all(tip => on_new.tips.has(tip)) and are_alike(renamed, newer[after])
    }) else continue

    pairs.push(Pair { before, after: candidates.remove(at) })
  }

  pairs
}

// Every two free trees with a tip in common, from the most tips to the fewest.
fn overlapping_pairs(
  older: [Tree],
  newer: [Tree],
  new_names: NewNames,
  pairing: Pairing,
) -> List<Pair> {
  var holders = Map<Species, List<Int>>(), counted = List<(Int, Int, Int)>()
  on_new = newer.map(whole => tips_only(whole))
  for after in pairing.new_only {
    for tip in on_new[after].tips { holders.get_or_insert(tip, []).push(after) }
  }

  for before in pairing.old_only {
    var common = Map<Int, Int>()
    on_old = tips_only(older[before])
    for tip in on_old.tips {
      for after in holders.get(tip) else continue { common.increment(after) }
    }

    // A renamed tip has been counted already if the new tree has its old name too.
    for after, relevant in by_holder(renames_of_tips(older[before], new_names), holders) {
      for tip, _ in renames.applied_to(on_old, on_new[after], relevant) {
        if not on_new[after].tips.has(tip) { common.increment(after) }
      }
    }

    for after, count in common { counted.push((count, before, after)) }
  }

  counted.sort_by(((count, before, after)) => (-count, before, after))
  counted.map(((_, before, after)) => Pair { before, after })
}

// Inner names play no part in pairing.
fn tips_only(whole: Tree) -> Names { Names { tips: Set.of(whole.tips()) } }

// A tree may be tried against every other, and it would be slow to ask about every rename each
// time. So those that name none of its tips are left out.
fn renames_of_tips(whole: Tree, new_names: NewNames) -> NewNames {
  Map.of_pairs(whole.tips().filter_map(tip => (tip, try new_names.get(tip))))
}

// For each new tree, the renames whose new names are at its tips.
fn by_holder(new_names: NewNames, holders: Map<Species, List<Int>>) -> Map<Int, NewNames> {
  var held = Map<Int, NewNames>()
  for old_name, new_name in new_names {
    for after in holders.get(new_name) else continue {
      held.get_or_insert(after, Map())[old_name] = new_name
    }
  }

  held
}
