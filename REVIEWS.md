# Reviews

## 2027-01-08, at a5e0284
Tried on the built program: about 120 names with odd markup or punctuation, in templates and drawings; 3,200 random
trees drawn in the manner of ETE, Biopython and IQ-TREE; 5,000 random citations and comments in drawings; 2,500
random renames against the same edit with the name kept; malformed `--same` values; prose that resembles markup;
and large input. Two unrelated trees of 2,000 species took 3.5 s, and templates nested 50,000 deep 0.3 s. Nothing
panicked. There are four bugs, worst first.

### 1. With `--wiki`, a `--same` can hide a real move
```
old                                             new
{{clade|{{clade|Gorilla|Chimp}}|Homo|Pongo}}    {{clade|{{clade|Homo|Chimp}}|Gorilla|Pongo}}
{{clade|{{clade|Homo|Pan}}|Gorilla|Pongo}}      {{clade|{{clade|Homo|Pan}}|Gorilla|Pongo}}
{{clade|Pan|Mus|Bos|Sus}}                       {{clade|Chimp|Mus|Bos|Sus}}
```
Chimp moves in the first tree, the second is unedited, and Pan is renamed in the third.
- **Run:** `--wiki --same Pan=Chimp`
- **Right:** Changed, with exit code 1, by rule 13. That's the answer if the third tree keeps Pan, if every tree says
  Chimp, and even without `--same`.
- **Got:** Unchanged three times, with exit code 0 and no warning. Old line 2 is paired with new line 1. Old line 1 is
  paired with new line 2, where Chimp and Pan are each listed as in only one drawing.

### 2. With `--wiki`, the braces of a formula lose a tree, or part of one, in silence
Here's the old article. In the new one, Homo and Gorilla trade places.
```
The rate is <math>{{n}^2}/2</math>.
 --+--+-- Homo
   |  `-- Pan
   |-- Gorilla
   `-- Pongo
It decays as <math>e^{-t^{2}}</math>.
{{clade|Lion|Tiger|Lynx}}
```
- **Right:** Changed, with exit code 1, as it is without the second formula. The drawing is in no template, so by
  rule 10 it has to be paired, listed or warned about.
- **Got:** exit code 0, with a report on the cats alone, and no warning.

A formula in a tip does similar harm:
```
old: {{clade|{{clade|Oryza|Avena}}|Bambusa|Zea <math>\mathrm{C_{4}}</math>|Poa}}
new: {{clade|{{clade|Oryza|Avena|Poa}}|Bambusa|Zea <math>\mathrm{C_{4}}</math>}}
```
- **Right:** Changed, as it is with `C_4`, since Poa moved. A refusal would meet rule 6 too.
- **Got:** Unchanged, with exit code 0 and no warning. Poa is listed as only in the new drawing.

### 3. A rename changes how many species are named as moved
```
old: {{clade|{{clade|F|{{clade|E|B}}}}|{{clade|C|D}}}}
new: {{clade|{{clade|Z|{{clade|F|C}}}}|{{clade|B|D}}}}
```
- **Run:** `--wiki --rooted --same E=Z`. Plain drawings do the same.
- **Right:** two moved species, B and C, with no alternatives. That's the report when the new tree keeps E, so rule 13
  asks for it. NOTES.md only lets the new name choose among equally moved species.
- **Got:** three, which are B, D and the renamed Z. The count differed in 20 of the 2,500 random renames, on 4 to 8
  species. The exit code never did.

### 4. Adding only a comment and a citation can give Changed
This takes a comment that shifts a branch exactly onto another fork, so it'll be rare.
```
old                   new
<pre>                 <pre>
  +--a                <!-- x -->  +--a
--+---------+--b      --+---------+--b
  |         `--c        |         `--c
  `--d                  `--d <ref>S</ref>
</pre>                </pre>
```
- **Run:** `--wiki --rooted`
- **Right:** Unchanged, or no verdict, by rule 12. With the comment alone, the exit code is 2.
- **Got:** Changed, with exit code 1: the group b, c is lost, and a, b, c gained. A lone comment with a space after
  it does that too, even without `--rooted`, as when the first row becomes `  <!--xx--> +--a`.

### For the owner to decide
README.md or NOTES.md allows each of these, but each could mislead a reviewer. I ran them all.
- **An unedited tree that has both names of a `--same` can be Changed.** If Pan is renamed in one tree, then
  ((Pan, Homo), (Chimpanzees, Gorilla), Pongo) elsewhere in both articles gives exit code 1. And an unedited tree with
  the label Pan over Chimpanzees and Bonobos stops the whole run, saying that Pan "is a tip in the other drawing",
  though it's a label in both. Should an unedited tree be left out of renaming?
- **A name that's inner in both trees isn't compared, even if `--same` names it.** When `Pan -- chimp` moves and
  becomes `Troglodytes -- chimps`, `--same Pan=Troglodytes` gives Unchanged, and no word that it had no effect.
- **Some trees are passed over with no warning:** an indented drawing within a template such as `{{hidden|…}}`,
  a tree written `{{Template:clade|…}}`, and one between `<nowiki><!--</nowiki>` and a later comment. If the
  article has another tree, a real change in these gives exit code 0.
- **Some markup still makes another species:** `&dagger;Pan`, `Pan&#160;`, `[[:Pan]]`, `Pan<sup>1</sup>` and
  `Pan:1e-05` don't match Pan. They're listed as in only one drawing, but a move gives exit code 0.
- **A dash pair within a name cuts it:** the tip `Pan (5--7 Ma)` is read as the species `7 Ma)`, with no warning.
- **Renaming a tip of a two-tip tree leaves the whole article with no verdict,** even with `--same`.
- **With `--wiki`, a name can't always be pasted into `--same`.** One with `{{extinct}}`, `&nbsp;` or `<small>` is
  said to be on no readable tree.
- README.md already warns in bold of three more, which behave as it says: trees that trade places, three shared
  species without `--rooted`, and a word in place of a `+`.
