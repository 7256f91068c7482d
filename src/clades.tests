// Outlines whose names fall anywhere, and a slow model of which of them are compared.
import random { Rng }
import ./samples { one_of, random_tree }
import ./tree { Tree }

// It's a tip if it has no branches.
pub data Clade { name: Text, depth: Int, branches: List<Clade> = [] }

// Its tips are s0, s1 and so on, but a few have `prefix` added. Those few are the likeliest inner
// names, above all on the way to each other's tips, where nothing that's shared is beyond them.
pub fn random_clade(edit rng: Rng, size: Size, prefix: Str) -> Clade {
  whole = random_tree(edit rng, size)
  renamed = List.filled_by(2, _ => "s{rng.below(size)}")
  named(edit rng, whole, renamed, prefix, 0)
}

fn named(edit rng: Rng, branch: Tree, renamed: [Text], prefix: Str, depth: Int) -> Clade {
  is_renamed = branch.tips().all(species => renamed.has(species))
  onward: List<Tree> = match branch {
    :tip(_) if rng.below(2) == 0 => [branch]
    :tip(species) => return Clade { name: prefix.repeat(Int(is_renamed)) + species, depth }
    :fork(branches) => branches
  }

  choices = renamed + ["s0"]
  name: Text = if is_renamed or rng.below(12) == 0 { one_of(edit rng, choices) } else { "clade" }

  branches = onward.map(inner => named(edit rng, inner, renamed, prefix, depth + 1))
  Clade { name, depth, branches }
}

pub fn Clade.rows(self) -> List<Text> {
  var rows: List<Text> = [@name]
  for at, branch in @branches {
    (joint, margin) = if at == @branches.size - 1 { ("└─", "  ") } else { ("├─", "│ ") }
    for line, row in branch.rows() {
      rows.push((if line == 0 { joint } else { margin }) + row)
    }
  }

  rows
}

// This clade and those beyond it, in the order of their rows.
pub fn Clade.all(self) -> List<Clade> { [self] + @branches.flat_map(branch => branch.all()) }

pub fn Clade.has_tip(self, name: Str) -> Bool {
  @all().any(clade => clade.name == name and clade.branches.is_empty())
}

fn Clade.count_named(self, name: Str) -> Int { @all().count(clade => clade.name == name) }

// Whether this part of `own` is where it has a shared species.
fn Clade.is_shared(self, own: Clade, other: Clade) -> Bool {
  if @branches.is_empty() { return other.count_named(@name) > 0 }
  other.has_tip(@name) and not own.has_tip(@name)
}

// The place and name of each inner name that rules out a verdict, as a message begins.
pub fn obstacles(file: Str, own: Clade, other: Clade) -> List<Text> {
  var found = List<Text>()
  for row, clade in own.all() {
    if clade.branches.is_empty() or not clade.is_shared(own, other) { continue }
    holds_shared = clade.all()[1..].any(beyond => beyond.is_shared(own, other))
    if holds_shared or own.count_named(clade.name) > 1 {
      found.push("{file}:{row + 1}:{2 * clade.depth + 1}: \"{clade.name}\"")
    }
  }

  found
}

// This part of `own`, cut off at each shared species.
pub fn Clade.cut_back(self, own: Clade, other: Clade) -> Tree {
  if @branches.is_empty() or @is_shared(own, other) { return :tip(@name) }
  branches = @branches.map(branch => branch.cut_back(own, other))
  if branches is [only] { only } else { :fork(branches) }
}
