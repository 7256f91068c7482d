test "markup is no part of a name" {
  expect plain("''[[Homo  sapiens]]''") == "Homo sapiens"
  expect plain("'''''[[Panthera leo|Lion]]s''''' and [[tiger]]s") == "Lions and tigers"
  expect plain("Grévy's_zebra") == "Grévy's zebra"
  expect plain("[[unclosed") == "[[unclosed"
}

test "case, daggers and question marks don't make another species" {
  expect species(each("Homo erectus", "†Homo Erectus", "? homo erectus †")) == "homo erectus"
  expect species("Gre\u{301}vy") == species("Grévy")
  expect species("H. erectus") != species("Homo erectus")
}

test "a name needs a letter or a digit" {
  expect species(each("", "?", "†", "...")) is none
  expect species("鳥") == "鳥" and species("7") == "7"
}

test "the end of a line is no part of a name" {
  expect plain(each("> Pan", "\\ Pan", "`Pan")) == "Pan"
}

test "a sign beside punctuation doesn't make another species" {
  expect species("Homo (Pithecanthropus?) erectus") == species("Homo (Pithecanthropus) erectus")
  expect species(each("Dodo (†)", "Dodo (?)")) == "dodo"
}

test "a sign anywhere in a name leaves it the same species" (picks: List<u8>, place: u8) {
  alphabet = "ab ().,/-'\"".char_list()
  var name = picks.map(pick => "{alphabet[Int(pick) % alphabet.size]}")
  unmarked = species(name.join(""))
  name.insert(Int(place) % (name.size + 1), each("†", "?"))
  expect species(name.join("")) == unmarked
}

test "dots or an arrow that lead to a name are no part of it" {
  expect plain(each("...... Pan", "► Pan")) == "Pan"
}

test "any apostrophe may be curly" (picks: List<u8>) {
  alphabet = "ab '’".char_list()
  name = picks.map(pick => "{alphabet[Int(pick) % alphabet.size]}").join("")
  expect species(name) == species(name.replace("’", "'"))
}
