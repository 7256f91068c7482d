import random
import ./samples { SpeciesCount, drawn, parse, random_tree }
import ./tracing

test "a fork of three is drawn as one line" {
  expect drawn(parse("((a,b,c),(d,e))")) == """
    ──┬──┬── a
      │  ├── b
      │  └── c
      └──┬── d
         └── e

    """
}

test "a picture traces back to its tree, in ASCII too" (seed: Int, size: SpeciesCount) {
  var rng = random.new(seed)
  whole = random_tree(edit rng, size)
  boxed = drawn(whole)
  ascii =
    boxed.replace("─", "-").replace("┬", "+").replace("├", "|").replace("│", "|").replace("└", "`")
  expect tracing.read_drawing(boxed).tree == whole
  expect tracing.read_drawing(ascii).tree == whole
}
