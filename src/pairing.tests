import random
import ./samples { flipped, one_of, parse, random_tree }

fn paired(older: Str, newer: Str, same: [Text] = []) -> List<(Int, Int)> {
  trees = [older, newer].map(article => article.words().map(word => parse(word)))
  pairing = pair_up(trees[0], trees[1], renames.Renames(same).new_names)
  pairing.pairs.map(pair => (pair.before, pair.after))
}

test "the same tips and groups come before more tips in common" {
  expect paired("(a,b,c,d,e) ((a,b),c)", "(a,b,c,d) (c,(b,a))") == [(0, 0), (1, 1)]
  expect paired("((a,b),c)", "(a,(b,c)) (c,(b,a))") == [(0, 1)]
}

test "the most tips in common come first, and then the earliest trees" {
  expect paired("(a,b,c) (a,b,c,d)", "(a,b,c,d,e)") == [(1, 0)]
  expect paired("(a,b,c) (a,b,d)", "(a,b,x) (a,b,y) (a,b,z)") == [(0, 0), (1, 1)]
  expect paired("(a,b) (c,d)", "(x,y)") == [(0, 0)]
}

test "a renamed tip counts as the same tip" {
  expect paired("((a,b),c)", "((y,b),c) (a,(b,c)) ((x,b),c)", ["a=x"]) == [(0, 2)]
  expect paired("(a,b,c,d)", "(y,b,c) (x,b,c)", ["a=x"]) == [(0, 1)]
  expect paired("((a,c),b)", "((a,b),c) ((b,c),a)", ["a=b", "b=a"]) == [(0, 1)]
}

test "trees that are alike without renaming are paired first" {
  expect paired("((a,c),b) ((b,c),a)", "((a,c),b) ((b,c),a)", ["a=b", "b=a"]) == [(0, 0), (1, 1)]
  expect paired("(a,b,c) (a,b,c)", "(x,b,c) (a,b,c)", ["a=x"]) == [(0, 1), (1, 0)]
}

test "a rename doesn't part trees that were only reordered" {
  older = "((a,b),c,d) ((a,c),b,d) ((x,b),c,d) ((x,c),b,d)"
  newer = "((x,c),b,d) ((x,b),c,d) ((a,c),b,d) ((a,b),c,d)"
  expect paired(older, newer, ["a=x"]) == [(0, 3), (1, 2), (2, 1), (3, 0)]
}

test "a rename that's withheld plays no part in pairing" {
  expect paired("(a,b,c,x)", "(b,c,x) ((a,b),c,x)", ["a=x"]) == [(0, 1)]
  expect paired("((a,b),c,x)", "((a,c),y,x) ((a,y),c,x)", ["a=x", "b=y"]) == [(0, 1)]
}

// The tip of `second` that's the same as this tip of `first`, or "" if there's none.
fn counterpart(tip: Species, first: Tree, second: Tree, same: Map<Species, Species>) -> Species {
  (old_tips, new_tips) = (first.tips(), second.tips())
  offered = same.filter((old_name, new_name) => old_tips.has(old_name) and new_tips.has(new_name))

  // Renames that hand names on to each other are applied together, or withheld together.
  var linked = Set.of([tip])
  for _ in 0..offered.size {
    for old_name, new_name in offered {
      if linked.has(old_name) or linked.has(new_name) { linked.extend([old_name, new_name]) }
    }
  }

  leaves_no_tip = linked.all(name => {
    old_tips.has(name) == offered.has(name) and new_tips.has(name) == offered.values().has(name)
  })

  if leaves_no_tip { offered[tip] } else if new_tips.has(tip) { tip } else { "" }
}

// Chooses one pair at a time: two trees that are alike, or else two that are alike once renamed, or
// else the two with the most tips in common.
fn model(older: [Tree], newer: [Tree], new_names: Map<Species, Species>) -> Pairing {
  var pairs = List<Pair>()
  var old_only = List.filled_by(older.size, at => at)
  var new_only = List.filled_by(newer.size, at => at)
  loop {
    free = old_only.flat_map(before => new_only.map(after => Pair { before, after }))
    unedited = free.first_where(pair => {
      (first, second) = (older[pair.before], newer[pair.after])
      Set.of(first.tips()) == Set.of(second.tips())
        and Set.of(first.groups()) == Set.of(second.groups())
    })

    alike = free.filter(pair => {
      (first, second) = (older[pair.before], newer[pair.after])
      lists = ([first.tips()] + first.groups()).map(
        tips => tips.map(tip => counterpart(tip, first, second, new_names)).sorted()
      )
      Set.of(lists) == Set.of([second.tips().sorted()] + second.groups())
    })

    same = alike.min_by(pair => {
      (older[pair.before].tips().count(tip => new_names.has(tip)), pair.before, pair.after)
    })

    closest = free.min_by(pair => {
      (first, second) = (older[pair.before], newer[pair.after])
      common = first.tips().count(tip => counterpart(tip, first, second, new_names) != "")
      (-common, pair.before, pair.after)
    })

    chosen = unedited else same else closest else break
    pairs.push(Pair { ..chosen, is_alike: unedited is not none })
    old_only.retain(at => at != chosen.before)
    new_only.retain(at => at != chosen.after)
  }

  Pairing { pairs: pairs.sorted_by(pair => pair.before), old_only, new_only }
}

test "trees are paired as the model says" (seed: Int) {
  var rng = random.new(seed)
  stock = List.filled_by(5, _ => {
    kept = Set.of(List.filled_by(1 + rng.below(8), _ => "s{rng.below(6)}"))
    random_tree(edit rng, 6).trimmed(kept) else panic("some species is kept")
  })

  articles = List.filled_by(2, _ => {
    List.filled_by(rng.below(7), _ => flipped(edit rng, one_of(edit rng, stock)))
  })

  expect pair_up(articles[0], articles[1], Map()) == model(articles[0], articles[1], Map())

  // These may swap names or hand them on, and only some of the new trees follow them.
  var names = List.filled_by(8, at => "s{at}")
  rng.shuffle(edit names)
  all = Map.of(List.filled_by(8, at => at), at => ("s{at}", names[at]))
  same = all.filter((old_name, new_name) => old_name != new_name and rng.below(3) > 0)
  newer = articles[1].map(whole => if rng.below(2) == 0 { whole } else { whole.renamed(all) })
  expect pair_up(articles[0], newer, same) == model(articles[0], newer, same)
}
