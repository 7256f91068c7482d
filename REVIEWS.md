# Reviews
Bugs 1, 2, 5 and 6 are fixed, and bug 3 is now the rule. Bugs 4 and 7 are open. Of the points for the owner, these are
fixed: the unedited tree with both names of a `--same`, `{{Template:clade|…}}`, and the markup that made another
species, apart from `<sup>`. The rest stay as they are, and README.md gives as a limit each that can cause a wrong
verdict.

## 2027-01-08, at a5e0284
Tried on the built program: about 120 names with odd markup or punctuation, in templates and drawings; 3,200 random
trees drawn in the manner of ETE, Biopython and IQ-TREE; 5,000 random citations and comments in drawings; 2,500
random renames against the same edit with the name kept; malformed `--same` values; prose that resembles markup;
and large input. Two unrelated trees of 2,000 species took 3.5 s, and templates nested 50,000 deep 0.3 s. Nothing
panicked. There are four bugs, worst first.

### 1. With `--wiki`, a `--same` can hide a real move
```
old                                             new
{{clade|{{clade|Gorilla|Chimp}}|Homo|Pongo}}    {{clade|{{clade|Homo|Chimp}}|Gorilla|Pongo}}
{{clade|{{clade|Homo|Pan}}|Gorilla|Pongo}}      {{clade|{{clade|Homo|Pan}}|Gorilla|Pongo}}
{{clade|Pan|Mus|Bos|Sus}}                       {{clade|Chimp|Mus|Bos|Sus}}
```
Chimp moves in the first tree, the second is unedited, and Pan is renamed in the third.
- **Run:** `--wiki --same Pan=Chimp`
- **Right:** Changed, with exit code 1, by rule 13. That's the answer if the third tree keeps Pan, if every tree says
  Chimp, and even without `--same`.
- **Got:** Unchanged three times, with exit code 0 and no warning. Old line 2 is paired with new line 1. Old line 1 is
  paired with new line 2, where Chimp and Pan are each listed as in only one drawing.

### 2. With `--wiki`, the braces of a formula lose a tree, or part of one, in silence
Here's the old article. In the new one, Homo and Gorilla trade places.
```
The rate is <math>{{n}^2}/2</math>.
 --+--+-- Homo
   |  `-- Pan
   |-- Gorilla
   `-- Pongo
It decays as <math>e^{-t^{2}}</math>.
{{clade|Lion|Tiger|Lynx}}
```
- **Right:** Changed, with exit code 1, as it is without the second formula. The drawing is in no template, so by
  rule 10 it has to be paired, listed or warned about.
- **Got:** exit code 0, with a report on the cats alone, and no warning.

A formula in a tip does similar harm:
```
old: {{clade|{{clade|Oryza|Avena}}|Bambusa|Zea <math>\mathrm{C_{4}}</math>|Poa}}
new: {{clade|{{clade|Oryza|Avena|Poa}}|Bambusa|Zea <math>\mathrm{C_{4}}</math>}}
```
- **Right:** Changed, as it is with `C_4`, since Poa moved. A refusal would meet rule 6 too.
- **Got:** Unchanged, with exit code 0 and no warning. Poa is listed as only in the new drawing.

### 3. A rename changes how many species are named as moved
```
old: {{clade|{{clade|F|{{clade|E|B}}}}|{{clade|C|D}}}}
new: {{clade|{{clade|Z|{{clade|F|C}}}}|{{clade|B|D}}}}
```
- **Run:** `--wiki --rooted --same E=Z`. Plain drawings do the same.
- **Right:** two moved species, B and C, with no alternatives. That's the report when the new tree keeps E, so rule 13
  asks for it. NOTES.md only lets the new name choose among equally moved species.
- **Got:** three, which are B, D and the renamed Z. The count differed in 20 of the 2,500 random renames, on 4 to 8
  species. The exit code never did.

### 4. Adding only a comment and a citation can give Changed
This takes a comment that shifts a branch exactly onto another fork, so it'll be rare.
```
old                   new
<pre>                 <pre>
  +--a                <!-- x -->  +--a
--+---------+--b      --+---------+--b
  |         `--c        |         `--c
  `--d                  `--d <ref>S</ref>
</pre>                </pre>
```
- **Run:** `--wiki --rooted`
- **Right:** Unchanged, or no verdict, by rule 12. With the comment alone, the exit code is 2.
- **Got:** Changed, with exit code 1: the group b, c is lost, and a, b, c gained. A lone comment with a space after
  it does that too, even without `--rooted`, as when the first row becomes `  <!--xx--> +--a`.

### For the owner to decide
README.md or NOTES.md allows each of these, but each could mislead a reviewer. I ran them all.
- **An unedited tree that has both names of a `--same` can be Changed.** If Pan is renamed in one tree, then
  ((Pan, Homo), (Chimpanzees, Gorilla), Pongo) elsewhere in both articles gives exit code 1. And an unedited tree with
  the label Pan over Chimpanzees and Bonobos stops the whole run, saying that Pan "is a tip in the other drawing",
  though it's a label in both. Should an unedited tree be left out of renaming?
- **A name that's inner in both trees isn't compared, even if `--same` names it.** When `Pan -- chimp` moves and
  becomes `Troglodytes -- chimps`, `--same Pan=Troglodytes` gives Unchanged, and no word that it had no effect.
- **Some trees are passed over with no warning:** an indented drawing within a template such as `{{hidden|…}}`,
  a tree written `{{Template:clade|…}}`, and one between `<nowiki><!--</nowiki>` and a later comment. If the
  article has another tree, a real change in these gives exit code 0.
- **Some markup still makes another species:** `&dagger;Pan`, `Pan&#160;`, `[[:Pan]]`, `Pan<sup>1</sup>` and
  `Pan:1e-05` don't match Pan. They're listed as in only one drawing, but a move gives exit code 0.
- **A dash pair within a name cuts it:** the tip `Pan (5--7 Ma)` is read as the species `7 Ma)`, with no warning.
- **Renaming a tip of a two-tip tree leaves the whole article with no verdict,** even with `--same`.
- **With `--wiki`, a name can't always be pasted into `--same`.** One with `{{extinct}}`, `&nbsp;` or `<small>` is
  said to be on no readable tree.
- README.md already warns in bold of three more, which behave as it says: trees that trade places, three shared
  species without `--rooted`, and a word in place of a `+`.

## 2027-01-08, second review, at 95cc134
The code is as it was, so the four bugs above are still open. Tried on the built program, where that review didn't look:
- drawings that are padded, cut up or in other containers, tables beside trees, and articles with rival or
  overlapping trees;
- 30,000 randomly damaged copies of the samples. None panicked, and none was Changed or Rerooted against itself;
- 6,000 single moves of a species or a group, on 5 to 12 species. A search never found fewer moved species than were named;
- 3,383 drawings with linked inner names, lined up as the page shows them. Each was refused, and none misread;
- 1,000 reports of Unchanged fed back in, each of which gave its own tree;
- two samples cut short at every byte, pipes, a folder, and a full or closed output;
- size. Articles of 1,000 edited trees took 1 s. With one species in 50 moved, a tree of 1,000 took 1 s, one of 5,000
  took 18 s, and one of 10,000 took 65 s. No article has such a tree, so I don't count that as a bug.

There are three more bugs, worst first.

### 5. With `--wiki`, the end of a drawing is compared as if it were all of it
Here's the old article. In the new one, Human and Frog trade places.
```
<syntaxhighlight lang="text">
Tetrapoda
|--+--Human
|  `--Platypus
|--Frog
`--Reptilia
   |--Turtle
   |--Lizard
   `--Pigeon
</syntaxhighlight>
```
- **Run:** `--wiki`
- **Right:** Changed, with exit code 1, as it is with `<pre>` for the tag. README.md doesn't promise to read this tag,
  so exit code 2 would do too. But by rule 6, a drawing is read as it's drawn or refused.
- **Got:** "Unchanged", "Compared on 3 shared species", exit code 0 and no warning. Human, Platypus and Frog are
  mentioned nowhere, though this is the article's only tree.

### 6. Two spaces between a name and its fork give the fork to the tip above
```
old                    new
--+--Frog              --+--Frog
  `--+--+--Turtle        `--+--+--Turtle
     |  `--Lizard           |  `--+--Lizard
     `--+--Pigeon           |     `--Mosasauridae
        `--Ostrich          `-- Aves  +--Pigeon
                                      `--Ostrich
```
- **Run:** with no options
- **Right:** Unchanged, with Mosasauridae only in the new drawing, as it is with `--- Aves +` or `-- Aves--+`. Or else a
  refusal, as it is when Mosasauridae has a shorter name. Rule 6 allows nothing else, since no word stands in place of
  a `+`. And no outline has a name's first branch on the row of another name.
- **Got:** Changed, with exit code 1 and no warning. It lists the gained group Lizard, Ostrich, Pigeon, which nobody
  drew, and names Turtle as moved. Aves is listed as a species, and Mosasauridae isn't listed.

### 7. With `--wiki`, a ruled table with a negative number is taken for a tree
Here's the old article. The new one has `-0.6`.
```
{{clade|Lion|Tiger|Lynx}}
 +------+------+
 | Gene | Skew |
 +------+------+
 | cytb | -0.5 |
 +------+------+
```
- **Run:** `--wiki`
- **Right:** Unchanged, with exit code 0, as it is without the minus signs. NOTES.md says that a ruled table is prose.
- **Got:** exit code 2 and no report: "old:5:12: this name could be a tip, or lead into the line on its right". Editing
  a cell of an indented wiki table with rows such as ` |- align=center` also gives exit code 2.

### For the owner to decide
README.md or NOTES.md allows each of these too, and I ran them all.
- **Adding a tree can hide a change to another.** The old article has ((Homo, Pan), Gorilla, Pongo). The new one swaps
  Homo and Gorilla there, and adds an overview above it with the old groups and Mus. The overview wins the tie, the
  edited tree is "New line 2 only", and the exit code is 0. Should a tree with just the same tips win a tie?
- **Adding or removing species can give Changed, if the article has two rival trees of the same species.** Remove one
  species from the first and add one to the second, and each is paired with the other, though neither moved.
- **Replacing one tree with an unrelated one leaves the whole article with no verdict.** The two are paired though they
  have no tip in common, and aren't listed as leftovers.
- **More is passed over with no warning.** One case is the last branch of an indented drawing, if an empty row comes
  before it. Another is a `<pre>` drawing whose branches end in a `+`, as in `+---+ Homo`, which counts as prose. A real
  change in either gives exit code 0, the second if the article has another tree.
- **A tip whose name is in a template is known by whatever text is left.** If the names trade places in
  `{{color|red|Homo}} (1 sp.)` and `{{color|red|Gorilla}} (2 spp.)`, it's Unchanged, on the species "(1 sp.)" and "(2 spp.)".
- **A spare bar, as in `{{clade|` and then `|1=a`, makes a template unreadable,** since branch 1 is then given twice.
  So any edit to that tree gives exit code 2.
