import ./samples { drawn, parse, written }

test "a value's names are matched like any others" {
  value = each("Pan=Homo sp.", " ''PAN''[3] = †[[Man|homo_sp.]]:0.1", "<i>Pa\u{ad}n</i>=Homo  sp.?")
  expect Renames([value]).new_names == Map.of_pairs([("pan", "homo sp.")])
}

test "a value is two different names with one = between them" {
  value = each("", "=", "a", "a:b", "a=", "=b", "a==b", "a=b=c", "a=[1]", "-=b", "a=a", "a=[[A]]")
  expect Renames([value]) fails Refused { problem: :malformed, .. }
}

test "a name may be given once on each side" {
  expect Renames(["a=b", "b=a", "c=d", "d=e"]).new_names.size == 4
  expect Renames(["a=b", "A=c"]) fails Refused { value: "A=c", problem: :old_name_twice }
  expect Renames(["a=b", "c=B"]) fails Refused { value: "c=B", problem: :new_name_twice }
  expect Renames(["a=b", "a=b"]) fails Refused { value: "a=b", problem: :old_name_twice }
}

test "each name has to be in its own file" {
  (in_old, in_new) = (Set.of(samples.group("ab")), Set.of(samples.group("bc")))
  Renames(["a=b", "b=c"]).refuse_missing(in_old, in_new)
  expect Renames(["a=b", "C=a"]).refuse_missing(in_old, in_new) fails Refused {
    value: "C=a",
    problem: :not_in_old,
  }

  expect Renames(["b=A"]).refuse_missing(in_old, in_new) fails Refused {
    value: "b=A",
    problem: :not_in_new,
  }
}

// The old tree as it's compared. A ! marks a species whose name has gone to another.
fn matched(values: Str, before: Str, after: Str) -> Text {
  older = tracing.read_drawing(drawn(parse(before)))
  newer = tracing.read_drawing(drawn(parse(after)))
  same = Renames(values.words().map(word => "{word}"))
  written(same.matched(older, newer).drawing.tree).replace("\n", "!")
}

test "renames apply all at once, and never give two tips one key" {
  expect matched("a=x", "((a,b),c)", "(x,b,c)") == "((x,b),c)"
  expect matched("a=b b=a", "((a,c),b)", "(a,b,c)") == "((b,c),a)"
  expect matched("a=b b=c", "((a,b),d)", "(b,c,d)") == "((b,c),d)"
  expect matched("a=b", "((a,b),c)", "(b,c)") == "((b,b!),c)"
}

test "a rename applies only between its two names, with one at a tip" {
  expect matched("a=x", "(a,b)", "(x -- y,b)") == "(x,b)"
  expect matched("a=x", "(a,b)", "(a,b)") == "(a,b)"
  expect matched("a=x", "(x,b)", "(x,b)") == "(x,b)"
  expect matched("a=x", "(a -- x,b)", "(x -- y,b)") == "(x,b)"
}
