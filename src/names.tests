test "markup is no part of a name" {
  expect plain("''[[Homo  sapiens]]''") == "Homo sapiens"
  expect plain("'''''[[Panthera leo|Lion]]s''''' and [[tiger]]s") == "Lions and tigers"
  expect plain(each("[[:Pan]]", "[[ : Pan]]", "[[:Chimp|Pan]]")) == "Pan"
  expect plain("[[:en:Pan]] [[a|:b]]") == "en:Pan :b"
  expect plain("Grévy's_zebra") == "Grévy's zebra"
  expect plain("[[unclosed") == "[[unclosed"
}

test "case, daggers and question marks don't make another species" {
  expect species(each("Homo erectus", "†Homo Erectus", "? homo erectus †")) == "homo erectus"
  expect species("Gre\u{301}vy") == species("Grévy")
  expect species("H. erectus") != species("Homo erectus")
}

test "a name needs a letter or a digit" {
  expect species(each("", "?", "†", "...")) is none
  expect species("鳥") == "鳥" and species("7") == "7"
}

test "the end of a line is no part of a name" {
  expect plain(each("> Pan", "\\ Pan", "`Pan")) == "Pan"
}

test "a sign beside punctuation doesn't make another species" {
  expect species("Homo (Pithecanthropus?) erectus") == species("Homo (Pithecanthropus) erectus")
  expect species(each("Dodo (†)", "Dodo (?)")) == "dodo"
}

test "a sign anywhere in a name leaves it the same species" (picks: List<u8>, place: u8) {
  alphabet = "ab ().,/-'\"".char_list()
  var name = picks.map(pick => "{alphabet[Int(pick) % alphabet.size]}")
  unmarked = species(name.join(""))
  name.insert(Int(place) % (name.size + 1), each("†", "?"))
  expect species(name.join("")) == unmarked
}

test "dots or an arrow that lead to a name are no part of it" {
  expect plain(each("...... Pan", "► Pan")) == "Pan"
}

test "any apostrophe may be curly" (picks: List<u8>) {
  alphabet = "ab '’".char_list()
  name = picks.map(pick => "{alphabet[Int(pick) % alphabet.size]}").join("")
  expect species(name) == species(name.replace("’", "'"))
}

test "footnote marks, tags and branch lengths are no part of a name" {
  expect plain(each("Pan [1][12]", "[3] P[4]an", "<B><i>Pan</I></b>", "Pan[<b>1</b>]")) == "Pan"
  expect plain(each("Pan:0.12", "Pan :10.0 [2]", "''Pan:0.1''", "Pan:0.1:0.2")) == "Pan"
  expect plain(each("[[Pan]][1]", "[[Pan[1]]]", "[[Chimp|Pan]]:0.5")) == "Pan"
  expect plain(each("Pan:1e-05", "Pan:2.5E-6", "Pan :1e5", "Pan:0.1e+10:1E0")) == "Pan"
  expect plain("Homo [1] erectus") == "Homo erectus"
  expect plain("Coli:7:0.12") == "Coli:7" and plain("Coli [[7]]") == "Coli 7"
  expect species(plain("Dodo:0.12 †")) == "dodo"
}

test "other text stays in a name" {
  ending = each(
    ":7",
    ":.7",
    ":7.",
    " 0.7",
    ":0.7a",
    ":0.7.1",
    ":0,7",
    ":7e",
    ":7e-",
    ":e7",
    ":7.e1",
    ":7e--1",
    ":7e1.5",
    " 7e1",
    ":0.7 west",
    " [west]",
    "[]",
    "[1a]",
    "[1, 2]",
    " (west)",
    " (1)",
    " ... Africa",
    "<u>",
    "<i/>",
  )
  expect plain("Pan{ending}") == "Pan{ending}"
    and species("Pan{ending}") == "pan{ending.lower_ascii()}"
}
