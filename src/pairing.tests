import random
import ./samples { flipped, parse, random_tree }

fn paired(older: Str, newer: Str) -> List<(Int, Int)> {
  pairing = pair_up(older.words().map(word => parse(word)), newer.words().map(word => parse(word)))
  pairing.pairs.map(pair => (pair.before, pair.after))
}

test "the same tips and groups come before more tips in common" {
  expect paired("(a,b,c,d,e) ((a,b),c)", "(a,b,c,d) (c,(b,a))") == [(0, 0), (1, 1)]
  expect paired("((a,b),c)", "(a,(b,c)) (c,(b,a))") == [(0, 1)]
}

test "the most tips in common come first, and then the earliest trees" {
  expect paired("(a,b,c) (a,b,c,d)", "(a,b,c,d,e)") == [(1, 0)]
  expect paired("(a,b,c) (a,b,d)", "(a,b,x) (a,b,y) (a,b,z)") == [(0, 0), (1, 1)]
  expect paired("(a,b) (c,d)", "(x,y)") == [(0, 0)]
}

// The ticket's rule, one pair at a time.
fn model(older: [Tree], newer: [Tree]) -> Pairing {
  var pairs = List<Pair>()
  var old_only = List.filled_by(older.size, at => at)
  var new_only = List.filled_by(newer.size, at => at)
  loop {
    free = old_only.flat_map(before => new_only.map(after => Pair { before, after }))
    same = free.first_where(pair => {
      (first, second) = (older[pair.before], newer[pair.after])
      Set.of(first.tips()) == Set.of(second.tips())
        and Set.of(first.groups()) == Set.of(second.groups())
    })

    closest = free.min_by(pair => {
      common = older[pair.before].tips().count(tip => newer[pair.after].tips().has(tip))
      (-common, pair.before, pair.after)
    })

    chosen = same else closest else break
    pairs.push(chosen)
    old_only.retain(at => at != chosen.before)
    new_only.retain(at => at != chosen.after)
  }

  Pairing { pairs: pairs.sorted_by(pair => pair.before), old_only, new_only }
}

test "trees are paired as the model says" (seed: Int) {
  var rng = random.new(seed)
  stock = List.filled_by(5, _ => {
    kept = Set.of(List.filled_by(1 + rng.below(8), _ => "s{rng.below(6)}"))
    random_tree(edit rng, 6).trimmed(kept) else panic("some species is kept")
  })

  articles = List.filled_by(2, _ => {
    List.filled_by(rng.below(7), _ => flipped(edit rng, stock[rng.below(stock.size)]))
  })

  expect pair_up(articles[0], articles[1]) == model(articles[0], articles[1])
}
