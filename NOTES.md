# Notes

## Rules that must always hold
1. Swapping the branches at a fork never counts as a change.
2. A tree that was only rerooted is never called changed without `--rooted`, and any other difference in the
   groups always is, apart from [README.md's limits] on species that move unseen.
3. A fork with three or more branches is never split: no group is reported that nobody drew.
4. The agreement tree has exactly the groups that are in both trimmed trees.
5. A species that's in only one drawing has no effect on how the others compare.
6. A drawing is read as it's drawn, or refused with the place of the trouble, and text that no line leads to is never
   dropped in silence. The exceptions are in [README.md's limits] on forks, on cut names and on parts that are
   passed over.
7. Without the species that are named as moved, the two trees don't contradict each other.
8. Adding a footnote mark, an italics or bold tag, or a branch length to a tip never changes the report,
   though it may get a crowded drawing refused.
9. When there's a verdict, every tip whose name has a letter, and is anywhere on the other tree, has
   itself been compared, whatever is renamed.

With `--wiki`, those hold for each pair of trees, and so do these:

10. Every tree of each article is in exactly one pair, listed as a leftover or warned about, or else there's no
    verdict, apart from [README.md's limits] on trees that are passed over.
11. A tree gives the same report whether it is a template or a drawing, apart from [README.md's limits] on drawings
    that are misread.
12. Editing only prose, comments or citations, or reordering whole trees, never gives Changed or Rerooted, whatever
    is renamed, apart from [README.md's limits] on a comment that pushes a branch.

With `--same`, in either mode:

13. A renamed species compares as if both trees used its new name, which may change the moved species. One of
    [README.md's limits] is a rename between two inner names.

## Other rules

### The report
- The groups that a new root alters are listed apart from the changes.
- Resolving a fork, or collapsing one, names no moved species.
- When several species could equally be the one that moved, one is named, with the others beside it.
- A species is shown and sorted as the new drawing names it. Smaller groups come first, and the agreement tree keeps
  the old drawing's order. The renames that were compared are listed first.
- The exit code is also 2 if a file can't be read, or the report can't be written.

### Names
- `’` matches `'`, and a link's leading colon is dropped, as in `[[:Pan]]`. Dots or an arrowhead between a branch and its
  name are no part of the name.
- Nor are footnote marks such as `[12]`, the tags `<i>` and `<b>` and their closing tags, or any branch lengths at the
  end, as in `Pan:0.12`, `Pan:1e-05` and `Pan:2.5E-6`. A length that only `†` or `?` follows is shown, but doesn't make
  another species. `[[1]]` is a link, and no footnote mark.
- Other text is part of the name, as in `Coli:7`, `Pan [west]`, `Pan (west)` and the heading `Aves:`.
- A tip is refused if its name has no letter or digit, or if another tip has the same species.
- The tips beyond an inner name that's compared are listed as only in their drawing. The comparison stops, with that
  name's line and column, if it's an inner name twice or has another shared species beyond it. Of several such names,
  one is reported, from the old drawing first.

### Drawings
- A tab or a gap of three spaces ends a name. Two dashes or two underscores are a line.
- A fork with no line into it belongs to the name just left of it, or else just above it, as in an outline.
- Columns are counted by each character's width in a terminal, with a tab stop every eight. So an emoji that's made of
  several characters counts as their sum. Invisible characters are dropped.
- A lone CR, a vertical tab, NEL and Unicode's line and paragraph separators each end a row.

Each of these gets a drawing refused. [README.md's limits] have the like cases that are misread instead.
- A line that leads nowhere, a detached part, or touching forks that could be parted in two ways.
- A name or a number in place of a `+`, in the middle of a fork's line. A number such as `7`, `0.95` or `95%` is refused
  even right under a tip, unless that tip is a number too and has several rows of the fork under it.
- A tip that could be the name of the fork beside it, since it's within one space of that fork's `+`, `|` or first `_`.
  Beside a fork of just two rows and two branches, it's a tip.
- An arrow back at a tip, as in `Homo <-- us`.
- A fork that would hang from a name above, when only spaces part its first branch from another name on its left, as
  in `Aves  +--Pigeon`. Only the first branch is looked at, and text that no line leads to is no name.
- An inner name that begins with one letter or a number, then a dash and a space, as in `-o- Pan`. The dash may be `=`
  or any other that lines are drawn with, except `?`.
- Text that takes in an ASCII joint, as `95,- Pan` does, or `Aves +` where no branch leaves that `+`.

### With `--same`
- Its names are read like a plain drawing's, even with `--wiki`. So leave out templates, and write each entity as its
  character.
- The exit code is 2 if a value isn't two different species with one `=` between them, if an earlier `--same` has the
  same OLDNAME or the same NEWNAME, or if either name is on no readable tree of its file.
- `A=B` applies only to a pair whose old tree has A and whose new tree has B, one of them at a tip. An inner A in that
  new tree, or an inner B in the old, is then another species.
- All the renames apply at once, so `A=B` and `B=C` don't make A into C. Renames that hand a name on like that are
  withheld together. One message quotes all that are withheld from a pair.

### Finding trees, with `--wiki`
- A block is prose unless at least two lines leave joints or corners in it, and some line leads to a name. So `a -- b`,
  a list with dashes and a ruled table are prose, apart from [README.md's limits] on tables.
- Indented rows are a drawing only outside templates. If they would pass for a tree, but it has more branches in rows
  that aren't indented, then all the rows that its lines and names join are one unreadable tree. If just its root's
  name or stem is in such a row, it's read without that row.
- `<source>` and `<syntaxhighlight>` are read like `<pre>`, and only its own closing tag ends each. Such a block may be
  within a template, and a template within it. `<nowiki>` hides nothing.
- An unclosed tree or `<pre>` runs to the end of the article, or a tree to the end of the `<pre>` that it's in. Any other
  unclosed template, link or tag is text.
- A comment hides a `</ref>`, and a `<ref>` within another needs its own `</ref>`.
- A tree with fewer than three tips that both articles have is skipped like an unreadable one, and doesn't count as
  readable. Both have to be the same character for character, which counts comments, `<ref>`s and renamed tips, but
  not line endings or invisible characters.
- There's no report, and the exit code is 2, for an unclosed comment or `<ref>`, an article with no readable tree, a pair
  with no verdict, or two drawings that differ only in markup but trace as different trees.

### Templates and markup, with `--wiki`
- `Template:` before a template's name makes no difference.
- A template's branches are `1=`, `2=` and so on, or its unnamed parameters, and `labelN=` is an inner name. Any other
  spelling, such as `Label1=`, `0=` or `01=`, is ignored. A template with one branch is no fork.
- A branch with only spaces, comments and `<ref>`s is empty, though an empty branch or label still counts as given. One
  with only dropped markup, such as `|1={{color|red|Homo}}`, is refused as a tip with no name.
- A template is unreadable if it's unclosed, has no branch, gives a branch or a label twice, labels a missing or empty
  branch, or has `subclade…`, `newick…` or `list…` parameters. So is any other template whose name begins with `clade`,
  except `clade gallery`.
- It's also unreadable if it holds a tree that isn't a whole branch: a drawing, or a template in a label, in an ignored
  parameter or inside dropped markup.
- Pictures, HTML tags, other templates and the page of `[[page|words]]` are no part of a name. But `{{nowrap|X}}` is X,
  and `<br>` and `&nbsp;` are spaces.
- A numbered entity such as `&#160;` or `&#x4E;` is its character, and so are `&dagger;`, `&thinsp;`, `&ensp;`, `&emsp;`,
  `&amp;`, `&ndash;`, `&mdash;` and `&times;`. One for a space or a line break is like `&nbsp;`, and one for an invisible
  character is dropped. Any other is text. Each is read once, so `&amp;dagger;` is the text `&dagger;`.
- An entity is never a line, a bar or a brace. Nor are the braces, square brackets, `|` and `=` of a `<math>` formula,
  which stay in a name. A `<math>` is no formula unless its `</math>` comes before the next `<math>`, `<pre>` or `</pre>`.
- In a drawing, comments, `<ref>`s, entities and the `<pre>` tag keep their columns like other markup. Markup neither
  ends a name nor breaks a line, and `<br>` and `&nbsp;` add nothing to a gap.
- Markup that runs over several lines is all in the row where it begins. A row with nothing but comments, `<ref>`s and
  spaces is no row, so it doesn't cut a drawing in two.

### Pairing, with `--wiki`
- Inner names play no part, and a tie goes to the earliest trees. Trees are paired, even with no tip in common, until
  one article has none left.
- Trees that have the same tips and groups without renaming are paired first, and no rename applies to them.
- After that, a renamed tip counts as the same tip, except against a tree where its rename would be withheld. Among
  trees that have the same tips and groups once renamed, old trees with fewer OLDNAMEs at their tips choose first.

[README.md's limits]: README.md#limits
