# Notes

## Rules that must always hold
1. Swapping the branches at a fork never counts as a change.
2. A tree that was only rerooted is never called changed, unless I ask for that, and any other
   difference in the groups always is.
3. A fork with three or more branches is never split: no group is reported that nobody drew.
4. The agreement tree has exactly the groups that are in both trimmed trees.
5. A species that's in only one drawing has no effect on how the others compare.
6. A drawing is read as it's drawn, or refused with the place of the trouble, apart from README.md's
   limit on a word in place of a `+`. Text that no line leads to is never dropped in silence.
7. Without the species that are named as moved, the two trees don't contradict each other.
8. Adding a footnote mark, an italics or bold tag, or a branch length to a tip never changes the report,
   though it may get a crowded drawing refused.
9. When there's a verdict, every tip whose name has a letter, and is anywhere on the other tree, has
   itself been compared, whatever is renamed.

With `--wiki`, those hold for each pair of trees, and so do these:

10. Every tree of each article is in exactly one pair, listed as a leftover or warned about, or else
    there's no verdict.
11. A tree gives the same report whether it is a template or a drawing.
12. Editing only prose, comments or citations, or reordering whole trees, never gives Changed or Rerooted,
    whatever is renamed.

With `--same`, in either mode:

13. A renamed species compares as if both trees used its new name, which may change the moved species.

## Other rules
- Rerooted is a verdict of its own, with exit code 0, and `--rooted` is an option. The groups that a
  new root alters are listed, and are left out of the agreement tree.
- Resolving a fork, or collapsing one, is a change, except where a new root explains it, as from
  ((a, b), (c, d)) to ((a, b), c, d). It names no moved species.
- Adding or removing a species is no change. Such species are listed.
- The moved species needn't be the very fewest.
- When several species could equally be the one that moved, one is named, with the others beside it.
- A species is shown as the new drawing spells it. A group's species are sorted, and smaller groups
  come first. The agreement tree keeps the old drawing's order.
- A name that's both a tip and an inner name of one drawing is compared at its tip.
- A name that's an inner name in both trees isn't compared.
- A heading's colon is part of its name, so the inner name `Aves:` doesn't match the tip `Aves`.
- Of several inner names that would stop the comparison, one is reported, from the old drawing first.
- A fork with no line into it belongs to the name just left of it, or else just above it, as in an
  outline. So a name or a number can't stand in place of a `+` in the middle of a fork's line.
  A number there, such as `7`, `0.95` or `95%`, is refused even right under a tip, unless that tip is
  a number too and has several rows of the fork under it.
- A tip's name within one space of another fork's `+`, `|` or first `_` could be that fork's name, so
  the drawing is refused. Beside a fork of just two rows and two branches, it's a tip.
- A fork that would hang from a name above is refused for a name on its left only if that's beside its first branch.
  A name beside a later branch is a tip, which is one of README.md's limits. Text that no line leads to is no name.
- In an inner name such as `o- Pan`, the dash may be `=` or any other that lines are drawn with, except `?`. A
  template's label may begin that way, since it has no lines.
- Text that takes in an ASCII joint gets the drawing refused, as `95,- Pan` does, or `Aves +` where no
  branch leaves that `+`.
- A tab or a gap of three spaces ends a name. Two dashes or two underscores are a line, so
  `Homo -- humans` has the inner name "Homo" and the tip "humans". An arrow back at a tip, as in
  `Homo <-- us`, is refused.
- Several branch lengths at the end of a name are all dropped. One that only `†` or `?` follows is
  shown, but doesn't make another species. `[[1]]` is a link, and no footnote mark.
- A tip that's nothing but a footnote mark is refused, since it has no name.
- Dots or an arrowhead between a branch and its name are no part of the name.
- Columns are counted by each character's width in a terminal, with a tab stop every eight. So an
  emoji that's made of several characters counts as their sum. Invisible characters are dropped.
- A lone CR, a vertical tab, NEL and Unicode's line and paragraph separators each end a row.

### With `--same`
- All the renames apply at once, so `A=B` and `B=C` don't make A into C.
- Renames that hand a name on, as those two do, are withheld together if either leaves a tip over. One message
  quotes all that are withheld from a pair.
- `A=B` can only apply to a pair whose old tree has A and whose new tree has B, one of them at a tip. In any other
  pair, such as two trees that both still say A or both say B, names match as they do without it.
- An inner name never gets a rename withheld. An inner A in the new tree, or B in the old, is another species.
- A renamed species is sorted by its new name.
- Two names that match, as in `Pan=pan`, aren't different, and text with no letter or digit is no name.
- A rename between two inner names is allowed, but isn't compared or listed.
- Its names are read like a plain drawing's, even with `--wiki`. So leave out templates, and write
  each entity as its character.

### With `--wiki`
- A block is prose unless at least two lines leave joints or corners in it, and some line leads to a name.
  So `a -- b`, a list with dashes and a ruled table are prose.
- A drawing that's only partly indented is one unreadable tree, made of all the rows that its lines and names join.
  If just its root's name or stem is in an unindented row, it's read without that row.
- A branch with only spaces, comments and `<ref>`s is empty. One with only dropped markup, such as
  `|1={{color|red|Homo}}`, is refused as a tip with no name.
- Comments and `<ref>`s keep their columns in a drawing, like other markup and the `<pre>` tag. Two drawings
  that differ only in markup, but trace as different trees, get no verdict.
- "Character for character" counts comments and `<ref>`s, but not line endings or invisible characters.
- A tree with fewer than three tips that both articles have, character for character, is skipped like an
  unreadable one, and doesn't count as readable. So a `--same` name that's only on such a tree gives exit code 2,
  and so does an article with no other tree. Renaming one of its tips is an edit, even with `--same`.
- A row with nothing but comments, `<ref>`s and spaces is no row, so it doesn't cut a drawing in two.
  Markup that runs over several lines is all in the row where it begins.
- A comment hides a `</ref>`. A `<ref>` within another needs its own `</ref>`.
- A `<pre>` block may be within a template, and a template within a `<pre>` block. `<nowiki>` hides nothing.
- What's said here of `<pre>` goes for `<syntaxhighlight>` and `<source>`. Only its own closing tag ends each.
- An unclosed tree or `<pre>` runs to the end of the article, or a tree to the end of the `<pre>` that it's
  in. Any other unclosed template, link or tag is text.
- A formula's square brackets and `=` are plain text too, and in a drawing its `|` and `=` are never a line.
  A `<math>` is no formula unless its `</math>` comes before the next `<math>`, `<pre>` or `</pre>`.
- An entity is read once, so `&amp;dagger;` is the text `&dagger;`. It's never a line, a bar or a template's brace,
  and keeps its columns. One for a space or a line break is like `&nbsp;`, one for an invisible character is dropped,
  and one whose number is no character is text.
- Parameters' names are in lower case, and their numbers have no leading zero. So `Label1=`, `0=` and
  `01=` are ignored.
- A template with one branch is no fork, and one with none is refused. An empty branch or label still
  counts as given.
- A tree in a label, in an ignored parameter or inside dropped markup is a nested tree that isn't a whole
  branch. So is a drawing within a `{{clade}}`.
- In a drawing, markup neither ends a name nor breaks a line, and `<br>` and `&nbsp;` add nothing to a gap.
  The page of `[[page|words]]` is markup too.
- Inner names play no part in pairing. A renamed tip counts as the same tip, except against a tree where its
  rename would be withheld.
- Among trees that have the same tips and groups once renamed, old trees with fewer OLDNAMEs at their tips
  choose first.
