// Trees for tests: a short way to write them, and random ones.
import random
import scan
import ./tree { Tree }

const name_bytes = ascii_set_where(c => c is not '(' | ')' | ',')

// Reads a tree that's written as "((a,b),c)".
pub fn parse(text: Str) -> Tree {
  var input = scan.new(text)
  whole = parse_branch(edit input)
  input.expect_end()
  whole
}

fn parse_branch(edit input: scan.Scanner) -> Tree {
  if not input.eat_token("(") { return :tip(input.eat_word(name_bytes)) }
  var branches = List<Tree>()
  while not input.eat_token(")") {
    _ = input.eat_token(",")
    branches.push(parse_branch(edit input))
  }

  :fork(branches)
}

// Writes a tree as `parse` reads it.
pub fn written(branch: Tree) -> Text {
  match branch {
    :tip(species) => species
    :fork(branches) => "({branches.map(inner => written(inner)).join(",")})"
  }
}

pub type SpeciesCount = Int where 3 <= it <= 12

// A tree of the species s0, s1 and so on, whose forks have from two to `widest` branches.
pub fn random_tree(edit rng: random.Rng, size: Size, widest: Int = 4) -> Tree {
  var loose = List.filled_by(size, number => Tree.tip("s{number}"))
  while loose.size > 1 {
    rng.shuffle(edit loose)
    width = 2 + rng.below(min(widest, loose.size) - 1)
    branches = loose.split_off(loose.size - width)
    loose.push(:fork(branches))
  }

  loose[0]
}

// The same tree with the branches of each fork in a random order.
pub fn flipped(edit rng: random.Rng, branch: Tree) -> Tree {
  :fork(branches) = branch else return branch
  var shuffled = branches.map(inner => flipped(edit rng, inner))
  rng.shuffle(edit shuffled)
  :fork(shuffled)
}
