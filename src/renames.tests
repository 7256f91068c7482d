import ./samples { drawn, parse, written }
import ./tracing

test "a value's names are matched like any others" {
  value = each("Pan=Homo sp.", " ''PAN''[3] = †[[Man|homo_sp.]]:0.1", "<i>Pa\u{ad}n</i>=Homo  sp.?")
  expect Renames([value]).new_names == Map.of_pairs([("pan", "homo sp.")])
}

test "a value is two different names with one = between them" {
  value = each("", "=", "a", "a:b", "a=", "=b", "a==b", "a=b=c", "a=[1]", "-=b", "a=a", "a=[[A]]")
  expect Renames([value]) fails Refused { problem: :malformed, .. }
}

test "a name may be given once on each side" {
  expect Renames(["a=b", "b=a", "c=d", "d=e"]).new_names.size == 4
  expect Renames(["a=b", "A=c"]) fails Refused { value: "A=c", problem: :old_name_twice }
  expect Renames(["a=b", "c=B"]) fails Refused { value: "c=B", problem: :new_name_twice }
  expect Renames(["a=b", "a=b"]) fails Refused { value: "a=b", problem: :old_name_twice }
}

test "each name has to be in its own file" {
  (in_old, in_new) = (Set.of(samples.group("ab")), Set.of(samples.group("bc")))
  Renames(["a=b", "b=c"]).refuse_missing(in_old, in_new)
  expect Renames(["a=b", "C=a"]).refuse_missing(in_old, in_new) fails Refused {
    value: "C=a",
    problem: :not_in_old,
  }

  expect Renames(["b=A"]).refuse_missing(in_old, in_new) fails Refused {
    value: "b=A",
    problem: :not_in_new,
  }
}

// The old tree as it's compared, and then the old name of each rename that's withheld.
fn matched(values: Str, before: Str, after: Str) -> Text {
  older = tracing.read_drawing(drawn(parse(before)))
  newer = tracing.read_drawing(drawn(parse(after)))
  same = Renames(values.words().map(word => "{word}"))
  found = same.matched(older, newer)
  written(found.drawing.tree) + found.withheld.map((old_name, _) => " not {old_name}").join("")
}

test "renames apply all at once, and never give two tips one key" {
  expect matched("a=x", "((a,b),c)", "(x,b,c)") == "((x,b),c)"
  expect matched("a=b b=a", "((a,c),b)", "(a,b,c)") == "((b,c),a)"
  expect matched("a=b b=c", "((a,b),d)", "(b,c,d)") == "((b,c),d)"
}

test "a rename is withheld if a tip with one of its names would be left over" {
  expect matched("a=b", "((a,b),c)", "(b,c)") == "((a,b),c) not a"
  expect matched("a=b c=d", "(a,c)", "(a,b,d)") == "(a,d) not a"
  expect matched("a=b", "(a -- x,c)", "(a,b)") == "(x,c) not a"

  // An inner name is no obstacle.
  expect matched("a=b", "(a,b -- x)", "(b,a -- y)") == "(b,x)"
}

test "only a rename that's applied takes a tip" {
  expect matched("a=b b=c", "(a,b)", "(b,d)") == "(a,b) not a"
  expect matched("a=b b=c c=d", "(a,b,c)", "(a,b,c,d)") == "(a,b,c) not a not b not c"
  expect matched("a=b b=c c=d", "(a,b,c,d)", "(b,c,d)") == "(a,b,c,d) not a not b not c"
  expect matched("a=b b=c c=a", "(a,b,c)", "(a,b,c)") == "(b,c,a)"
}

test "a rename applies only between its two names, with one at a tip" {
  expect matched("a=x", "(a,b)", "(x -- y,b)") == "(x,b)"
  expect matched("a=x", "(a,b)", "(a,b)") == "(a,b)"
  expect matched("a=x", "(x,b)", "(x,b)") == "(x,b)"
  expect matched("a=x", "(a -- x,b)", "(x -- y,b)") == "(x,b)"
}
