// Trees for tests: a short way to write them, and random ones.
import random
import scan
import ./picture
import ./tree { Group, Tree }

const name_bytes = ascii_set_where(c => c is not '(' | ')' | ',')

// Reads a tree that's written as "((a,b),c)".
pub fn parse(text: Str) -> Tree {
  var input = scan.new(text)
  whole = parse_branch(edit input)
  input.expect_end()
  whole
}

fn parse_branch(edit input: scan.Scanner) -> Tree {
  if not input.eat_token("(") { return :tip(input.eat_word(name_bytes)) }
  var branches = List<Tree>()
  while not input.eat_token(")") {
    _ = input.eat_token(",")
    branches.push(parse_branch(edit input))
  }

  :fork(branches)
}

// Writes a tree as `parse` reads it.
pub fn written(branch: Tree) -> Text {
  match branch {
    :tip(species) => species
    :fork(branches) => "({branches.map(inner => written(inner)).join(",")})"
  }
}

pub fn drawn(whole: Tree) -> Text {
  picture.draw(whole, Map.of(whole.tips(), species => (species, species)))
}

pub fn picture_of(notation: Str) -> Text { drawn(parse(notation)) }

// The group whose species are these letters.
pub fn group(letters: Str) -> Group { letters.char_list().map(letter => "{letter}") }

pub fn one_of<T: Copy>(edit rng: random.Rng, choices: [T]) -> T {
  rng.choice(choices) else panic("there's something to choose")
}

pub type SpeciesCount = Int where 3 <= it <= 12

// A tree of the species s0, s1 and so on, whose forks have from two to `widest` branches.
pub fn random_tree(edit rng: random.Rng, size: Size, widest: Int = 4) -> Tree {
  var loose = List.filled_by(size, number => Tree.tip("s{number}"))
  while loose.size > 1 {
    rng.shuffle(edit loose)
    width = 2 + rng.below(min(widest, loose.size) - 1)
    branches = loose.split_off(loose.size - width)
    loose.push(:fork(branches))
  }

  loose[0]
}

// The same tree with the branches of each fork in a random order.
pub fn flipped(edit rng: random.Rng, branch: Tree) -> Tree {
  :fork(branches) = branch else return branch
  var shuffled = branches.map(inner => flipped(edit rng, inner))
  rng.shuffle(edit shuffled)
  :fork(shuffled)
}

// The same tree after its root has wandered to another fork, or onto a branch.
pub fn rerooted(edit rng: random.Rng, whole: Tree) -> Tree {
  :fork(branches) = whole else return whole
  var others = copy branches
  ahead = others.remove(rng.below(others.size))
  behind = if others.size == 1 { others[0] } else { Tree.fork(others) }
  :fork(onward) = ahead else return :fork([ahead, behind])
  match rng.below(4) {
    0 => :fork([ahead, behind])
    1 => :fork(onward + [behind])
    else => rerooted(edit rng, :fork(onward + [behind]))
  }
}

// The tree with `graft` joined to a random fork or branch.
pub fn grafted(edit rng: random.Rng, stock: Tree, graft: Tree) -> Tree {
  :fork(branches) = stock else return :fork([stock, graft])
  match rng.below(8) {
    0 => :fork([stock, graft])
    1 => :fork(branches + [graft])
    else => {
      var changed = copy branches
      at = rng.below(branches.size)
      changed[at] = grafted(edit rng, branches[at], graft)
      :fork(changed)
    }
  }
}

const tags: List<Text> = ["<i>", "</i>", "<b>", "</b>", "<I>", "</I>", "<B>", "</B>"]

fn footnote_or_tag(edit rng: random.Rng) -> Text {
  if rng.below(2) == 0 { "[{rng.below(120)}]" } else { one_of(edit rng, tags) }
}

fn branch_length(edit rng: random.Rng) -> Text {
  (whole, fraction) = (":{rng.below(20)}", ".{rng.below(200)}")
  exponent =
    one_of(edit rng, ["e", "E"]) + one_of(edit rng, ["", "+", "-"]) + rng.below(12).zero_pad(2)
  whole + one_of(edit rng, [fraction, fraction, exponent, fraction + exponent])
}

// A footnote mark, a tag or a branch length, to go after a name.
pub fn annotation(edit rng: random.Rng) -> Text {
  gap = " ".repeat(rng.below(2))
  gap + if rng.below(2) == 0 { footnote_or_tag(edit rng) } else { branch_length(edit rng) }
}

// The name with a few annotations after it, and then footnote marks and tags anywhere.
pub fn annotated(edit rng: random.Rng, name: Str) -> Text {
  var text: Text = name
  for _ in 0..rng.below(3) { text.add(annotation(edit rng)) }
  for _ in 0..rng.below(3) {
    at = text.first_bytes(rng.below(text.size + 1)).size

    // `[[9][1]]` could be a link to 9 with the mark [1], or a link to 1 with the mark [9].
    parts_brackets = text[..at].ends_with("]") and text[at..].starts_with("]")
    if parts_brackets and name.contains("[[9]]") { continue }
    text.insert(at, footnote_or_tag(edit rng))
  }

  text
}
