import random
import ./samples { SpeciesCount, flipped, group, parse, random_tree }

test "each fork claims one group, however many branches it has" {
  expect parse("(d,(c,a,b))").groups() == [group("abc"), group("abcd")]
  expect parse("a").groups().is_empty()
}

test "swapping branches leaves the groups alone" (seed: Int, size: SpeciesCount) {
  var rng = random.new(seed)
  drawn = random_tree(edit rng, size)
  expect flipped(edit rng, drawn).groups().sorted() == drawn.groups().sorted()
}

test "trimming drops species, and the forks that no longer branch" {
  drawn = parse("((a,b),(c,(d,e,f)))")
  expect drawn.trimmed(Set.of(group("adef"))) == parse("(a,(d,e,f))")
  expect drawn.trimmed(Set.of(group("cde"))) == parse("(c,(d,e))")
  expect drawn.trimmed(Set.of(group("e"))) == parse("e")
  expect drawn.trimmed(Set.of(group("z"))) is none
}

test "a trimmed tree's groups are what's left of the original's" (seed: Int, size: SpeciesCount) {
  var rng = random.new(seed)
  drawn = random_tree(edit rng, size)
  kept = Set.of(drawn.tips().filter(_ => rng.below(3) > 0))
  left = drawn.groups().map(members => members.filter(species => kept.has(species)))
  expected = Set.of(left.filter(members => members.size >= 2)).keys().sorted()
  expect (drawn.trimmed(kept)?.groups() else []).sorted() == expected
}

test "collapsing a fork hands its branches to the fork before it" {
  drawn = parse("(((a,b),c),(d,e))")
  expect drawn.collapsed(Set.of([group("ab")])) == parse("((a,b),c,d,e)")
  expect drawn.collapsed(Set()) == parse("(a,b,c,d,e)")
  expect drawn.collapsed(Set.of(drawn.groups())) == drawn
}
