test "a tag has a name, a role and an end" {
  expect tag_at("a<B>c", 1) == Tag { name: "b", role: :opens, end: 4 }
  expect tag_at("</ref >", 0) == Tag { name: "ref", role: :closes, end: 7 }
  expect tag_at(each("<br/>", "<br />", "<ref name=a/>", "<ref name=\"a>b\" />"), 0)?.role
    == :stands_alone
}

test "a tag's values may hold almost anything" {
  tag = each(
    "<span title=\"a|b=c\">",
    "<span style='color:\{\{red}}'>",
    "<span style=\"color:red>",
    "<ref name=Müller & Smith>",
    "<ref name=\"a/\">",
    "<div\n  class = \"a\"\n>",
  )
  expect tag_at("{tag}x<i title=\"\">", 0) is some(found)
    and found.end == tag.size
    and found.role == :opens
}

test "arrows and comparisons aren't tags" {
  expect tag_at(each("<-- a -->", "< b>", "<1>", "<b", "<a <b>", "<a,b>"), 0) is none
  expect tag_at(each("<y \{\{clade|a|b}} z>", "<y\n --+--> a", "<y\n ─┬─> a"), 0) is none
}
