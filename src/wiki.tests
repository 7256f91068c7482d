// These tests run the real main with --wiki, on a simulated machine.
import random
import server/scenarios { CommandResult }
import ./clades { Clade, random_clade }
import ./command { refusal, run_on, run_on_articles, with_tool }
import ./samples { SpeciesCount, drawn, flipped, one_of, random_tree }
import ./sketches
import ./wikitext { as_block, as_template, dressed, in_any_form, prose, with_asides }

test "a species that moves in a template is a change" with scenarios {
  before = """
    == Phylogeny ==
    The tree follows Smith (2004) -- see the notes.<ref name="s">\{\{cite journal |last=Smith |year=2004}}</ref>

    \{\{cladogram|caption=After Smith<ref name="s" />|clades=
    \{\{clade|style=font-size:85%
    |label1=[[Boreoeutheria]]
    |1=\{\{clade
      |label1=[[Primate]]s
      |1=\{\{clade
        |1=\{\{clade
          |1=\{\{clade
            |1=''[[Homo]]'' [[File:Man.png|50px|alt=A [[human]]]]
            |2=''[[Pan (genus)|Pan]]'' }}
          |2=''[[Gorilla]]'' }}
        |2=''[[Orangutan|Pongo]]'' }}
      |2=\{\{clade
        |1=''Felis''
        |2=''Canis'' |state2=dashed }}
    }}
    }}
    }}
    """
  after = """
    \{\{Short description|Group of mammals}}
    == Phylogeny ==
    The tree follows Jones (2020).

    \{\{cladogram|caption=After Jones|clades=
    \{\{Clade|style=font-size:85%
    |label1=[[Boreoeutheria]]
    |1=\{\{clade
      |label1=[[Primate]]s
      |1=\{\{clade
        |1=\{\{clade
          |1=<span style="color:red">''[[Pan (genus)|Pan]]''</span>
          |2=\{\{nowrap|''[[Gorilla]]''}} }}
        |2=''[[Orangutan|Pongo]]'' }}
      |2=\{\{clade
        |1=''Felis''\{\{citation needed|date=May 2020}}
        |2=\{\{clade
          |1=''Canis''
          |2=''[[Homo]]''<ref>\{\{cite web |title=Dogs | and us
            |year=2020}}</ref> }} }}
    }}
    }}
    }}
    """
  stdout = """
    == Old line 5, new line 6 ==
    Changed: the drawings claim different relationships.
    Compared on 6 shared species.

    Likely moved species (1):
      Homo

    Lost groups (4):
      - Canis, Felis
      - Homo, Pan
      - Gorilla, Homo, Pan
      - Gorilla, Homo, Pan, Pongo

    Gained groups (4):
      + Canis, Homo
      + Gorilla, Pan
      + Canis, Felis, Homo
      + Gorilla, Pan, Pongo

    What both drawings agree on:
    ──┬── Homo
      ├── Pan
      ├── Gorilla
      ├── Pongo
      ├── Felis
      └── Canis

    """
  with_tool(() => {
    expect run_on_articles(before, after) == CommandResult { exit_code: 1, stdout }
  })
}

test "trees are paired whatever their order" with scenarios {
  before = """
    == Apes ==
    \{\{clade|\{\{clade|\{\{clade|Homo|Pan}}|Gorilla}}|Pongo}}
    == Carnivores ==
    \{\{clade|Felis|\{\{clade|Canis|\{\{clade|Ursus|Phoca}}}}}}
    """
  after = """
    == Carnivores ==
    \{\{clade|Phoca|\{\{clade|Ursus|\{\{clade|Canis|\{\{clade|Felis|Lynx}}}}}}}}
    == Apes ==
    \{\{clade gallery
    |cladogram1=\{\{clade|\{\{clade|Homo|Pongo}}|\{\{clade|Pan|Gorilla}}}}
    |cladogram2=\{\{clade|Pongo|\{\{clade|Gorilla|\{\{clade|Pan|Homo}}}}}}
    }}
    """
  stdout = """
    == Old line 2, new line 6 ==
    Unchanged: both drawings claim the same groups.
    Compared on 4 shared species.

    What both drawings agree on:
    ──┬──┬──┬── Homo
      │  │  └── Pan
      │  └── Gorilla
      └── Pongo

    == Old line 4, new line 2 ==
    Rerooted: the branches join up as before, and only the root has moved.
    Compared on 4 shared species.

    Species only in the new drawing (1):
      Lynx

    Groups lost only by moving the root (2):
      - Phoca, Ursus
      - Canis, Phoca, Ursus

    Groups gained only by moving the root (2):
      + Canis, Felis
      + Canis, Felis, Ursus

    What both drawings agree on:
    ──┬── Felis
      ├── Canis
      ├── Ursus
      └── Phoca

    == New line 5 only ==

    """
  with_tool(() => {
    expect run_on_articles(before, after) == CommandResult { stdout }
  })
}

test "a tie goes to the earliest tree, and the rest are leftovers" with scenarios {
  before = """
    \{\{clade|Mus|Rattus|Castor|\{\{clade|Lepus|Ochotona}}|Sciurus}}
    \{\{clade|Mus|Castor|\{\{clade|Lepus|Rattus}}|Ochotona|Sciurus}}
    \{\{clade|Bos|Ovis|Sus}}
    """
  after = """
    <!--
    \{\{clade|Bos|Ovis|Sus}}
    -->
    Rodents.<ref>\{\{clade|Bos|Ovis|Sus}}</ref>
    \{\{clade
    |1=\{\{clade|Mus|Rattus}}
    |2=Castor
    |3=\{\{clade|Lepus|Ochotona}}
    <!-- |4=Sciurus }} -->
    }}
    """
  stdout = """
    == Old line 1, new line 5 ==
    Changed: the drawings claim different relationships.
    Compared on 5 shared species.

    Species only in the old drawing (1):
      Sciurus

    Gained groups (1):
      + Mus, Rattus

    What both drawings agree on:
    ──┬── Mus
      ├── Rattus
      ├── Castor
      └──┬── Lepus
         └── Ochotona

    == Old line 2 only ==

    == Old line 3 only ==

    """
  with_tool(() => {
    expect run_on_articles(before, after) == CommandResult { exit_code: 1, stdout }
  })
}

test "an unreadable tree that both articles have is skipped" with scenarios {
  before = """
    \{\{clade
    |1=Bos
    |newick2=(Ovis,(Capra,Sus))
    }}
    \{\{clade|\{\{clade|Homo|Pan}}|Gorilla|Pongo}}
    """
  after = """
    == Hoofed mammals ==
    \{\{clade
    |1=Bos
    |newick2=(Ovis,(Capra,Sus))
    }}
    == Apes ==
    \{\{clade|Pongo|\{\{clade|Pan|Homo}}|Gorilla}}
    """
  stdout = """
    == Old line 5, new line 7 ==
    Unchanged: both drawings claim the same groups.
    Compared on 4 shared species.

    What both drawings agree on:
    ──┬──┬── Homo
      │  └── Pan
      ├── Gorilla
      └── Pongo

    """
  reason = "the parameter \"newick2\" can't be read; skipped the tree at line"
  stderr = """
    cladediff: old:3:2: {reason} 1, which is the same in both articles
    cladediff: new:4:2: {reason} 2, which is the same in both articles

    """
  with_tool(() => {
    expect run_on_articles(before, after) == CommandResult { stdout, stderr }
  })
}

test "any other unreadable tree stops the comparison" with scenarios {
  before = """
    \{\{clade
    |1=Bos
    |2=\{\{clade|Ovis|Capra}}
    }}
    \{\{clade|\{\{clade|Homo|Pan}}|Gorilla|Pongo}}
    """
  after = """
    \{\{clade|\{\{clade|Homo|Pan}}|Gorilla|Pongo}}
    == Hoofed mammals ==
    \{\{clade
    |1=Bos
    |newick2=(Ovis,(Capra,Sus))
    }}
    """
  with_tool(() => {
    expect run_on_articles(before, after)
      == refusal("new:5:2: the parameter \"newick2\" can't be read")
  })
}

const plain = `{{clade|a|b|c}}`

test "what can't be compared exits with 2, and has no report" with scenarios {
  with_tool(() => {
    expect run_on_articles("Prose.", plain) == refusal("old: the article has no readable tree")
    expect run_on_articles(plain, "") == refusal("new: the article has no readable tree")
    expect run_on_articles(plain, "{plain} <!--")
      == refusal("new:1:17: this comment is never closed")
    expect run_on_articles("{plain}\n<ref>", plain)
      == refusal("old:2:1: this <ref> is never closed")
    expect run_on_articles("{plain}\n\{\{clade|x|y|z}}", "\{\{clade|x|y}}\n\n{plain}")
      == refusal("the trees at old:2 and new:1 share 2 species, and it takes 3 to compare them")
    expect run_on_articles("{plain}\{\{cladeR|x}}", "{plain}\{\{cladeR|x<ref/>}}")
      == refusal("old:1:16: only the templates clade and cladex can be read as trees")

    only_skipped = run_on_articles(`{{cladeR}}`, `{{cladeR}}`)
    expect only_skipped.exit_code == 2 and only_skipped.stdout == ""
    expect only_skipped.stderr.ends_with("old: the article has no readable tree\n")
  })
}

test "a tip that's only dropped markup stops the comparison" with scenarios {
  before = """
    \{\{clade|Homo|Pan|Gorilla}}
    """
  after = """
    Apes:
    \{\{clade
    |1=Homo
    |2= \{\{color|red|Pan}}
    |3=Gorilla
    }}
    """
  with_tool(() => {
    expect run_on_articles(before, after)
      == refusal("new:4:5: this tip's name has no letter or digit")
  })
}

test "a citation isn't closed by a later one's tag" with scenarios {
  before = """
    \{\{clade|Homo|Pan|Gorilla}}
    """
  after = """
    Apes.
    See Smith.<ref>Smith 2004
    \{\{clade|Homo|Pan|Gorilla}}
    And Jones.<ref>Jones 2020</ref>
    """
  with_tool(() => {
    expect run_on_articles(before, after) == refusal("new:2:11: this <ref> is never closed")
  })
}

test "a tree with fewer than three tips that both articles have is skipped" with scenarios {
  before = """
    \{\{clade|Lion|Tiger}}
    \{\{clade|\{\{clade|Homo|Pan}}|Gorilla|Pongo}}
    """
  after = """
    \{\{clade|\{\{clade|Homo|Pan}}|Gorilla|Pongo}}
    Cats:
    \{\{clade|Lion|Tiger}}
    \{\{clade|Ovis|Capra}}
    """
  stdout = """
    == Old line 2, new line 1 ==
    Unchanged: both drawings claim the same groups.
    Compared on 4 shared species.

    What both drawings agree on:
    ──┬──┬── Homo
      │  └── Pan
      ├── Gorilla
      └── Pongo

    == New line 4 only ==

    """
  reason = "this tree has fewer than 3 tips; skipped the tree at line"
  stderr = """
    cladediff: old:1:1: {reason} 1, which is the same in both articles
    cladediff: new:3:1: {reason} 3, which is the same in both articles

    """
  with_tool(() => {
    expect run_on_articles(before, after) == CommandResult { stdout, stderr }
  })
}

test "a small tree is skipped in any form, but only if it's unedited" with scenarios {
  small = each(`{{clade|x}}`, `{{clade|label1=z|x|y}}`, "<pre>\n-+-x\n `-y\nFigure 1\n</pre>")
  with_tool(() => {
    skipped = run_on_articles("{plain}\n{small}", "{small}\n{plain}")
    expect skipped.exit_code == 0 and skipped.stdout.count("== ") == 1
    expect skipped.stderr.lines().map(line => line.contains("skipped the tree")) == [true, true]

    edited = run_on_articles(plain + small, plain + small.replace("x", "x<ref/>"))
    expect edited.exit_code == 2 and edited.stderr.ends_with("it takes 3 to compare them\n")

    alone = run_on_articles(small, small)
    expect alone.exit_code == 2 and alone.stderr.ends_with("the article has no readable tree\n")
  })
}

test "--rooted applies to each pair, and any one change decides the exit code" with scenarios {
  ladder = `{{clade|{{clade|{{clade|w|x}}|y}}|z}}`
  balanced = `{{clade|{{clade|w|x}}|{{clade|y|z}}}}`
  (before, after) = each((ladder + plain, plain + balanced), (plain + ladder, plain + balanced))
  with_tool(() => {
    expect run_on_articles(before, after).exit_code == 0
    expect run_on_articles(before, after, "--rooted").exit_code == 1
  })
}

test "a drawing with markup is compared with a template" with scenarios {
  before = """
    == Teeth ==
    <pre>
    Dental formula 2.1.2.3
    </pre>
    == Relatives ==
    <pre>
    --+--+--Rock dove<ref>\{\{cite book |title=Doves -- a guide}}</ref>
      |  `--+--\{\{extinct}}Dodo <!-- see talk -->
      |     `--Nicobar pigeon
      |--Sandgrouse
      `--Mesite</pre>
    """
  after = """
    == Relatives ==
    \{\{cladex
    |1=Mesite
    |2=\{\{cladex
      |1=\{\{cladex|1=Nicobar<br />pigeon|2=\{\{extinct}}[[Dodo]]}}
      |2=<small>Rock&nbsp;dove</small> [[Image:Dove.jpg|40px]]
      }}
    |3=Sandgrouse
    }}
    """
  stdout = """
    == Old line 6, new line 2 ==
    Unchanged: both drawings claim the same groups.
    Compared on 5 shared species.

    What both drawings agree on:
    ──┬──┬── Rock dove
      │  └──┬── Dodo
      │     └── Nicobar pigeon
      ├── Sandgrouse
      └── Mesite

    """
  with_tool(() => {
    expect run_on_articles(before, after) == CommandResult { stdout }
  })
}

test "a label is compared with a tip of an indented drawing" with scenarios {
  before = """
    \{\{clade
     |10=\{\{clade
       |2=\{\{clade|label2=[[Bird|Aves]]|1=Crocodile|2=\{\{clade|Pigeon|Ostrich}}}}
       |1=Lizard }}
     |3=
     |2=\{\{clade|Human|Platypus}}
     |1=Frog
    }}
    """
  after = """
    Some place the birds with the mammals:

     --+--Frog
       |--+--Aves
       |  `--+--Human
       |     `--Platypus
       `--+--Lizard
          `--Crocodile
    Few agree -- see below.
    """
  stdout = """
    == Old line 1, new line 3 ==
    Changed: the drawings claim different relationships.
    Compared on 6 shared species.

    Species only in the old drawing (2):
      Ostrich
      Pigeon

    Likely moved species (1):
      Aves

    Lost groups (2):
      - Aves, Crocodile
      - Aves, Crocodile, Lizard

    Gained groups (2):
      + Crocodile, Lizard
      + Aves, Human, Platypus

    What both drawings agree on:
    ──┬── Frog
      ├──┬── Human
      │  └── Platypus
      ├── Lizard
      ├── Crocodile
      └── Aves

    """
  with_tool(() => {
    expect run_on_articles(before, after, "--rooted") == CommandResult { exit_code: 1, stdout }
  })
}

test "a drawing is refused at the article's own line and column" with scenarios {
  before = """
    \{\{clade|\{\{clade|Homo|Pan}}|Gorilla|Pongo}}
    """
  after = """
    <!-- Redrawn
    in text -->
    == Apes ==
    <pre>
    --+--+--Homo
      |  `--Pan
      |--Gorilla
      `--Pan<ref>Smith</ref>
    </pre>
    """
  with_tool(() => {
    expect run_on_articles(before, after) == refusal("new:8:6: \"Pan\" is at more than one tip")
  })
}

test "a drawing's stray text is warned about, and prose isn't" with scenarios {
  with_tool(() => {
    outcome =
      run_on_articles(" Prose\n<pre>\n-+-a<ref>x</ref>\n +-b\n `-c\nFigure 1\n</pre>", plain)
    expect outcome.exit_code == 0 and outcome.stdout.starts_with("== Old line 2, new line 1 ==\n")
    expect outcome.stderr == "cladediff: old:6:1: ignored \"Figure 1\", since no line leads to it\n"
  })
}

test "a label that can't stand as a tip stops the comparison" with scenarios {
  reason = "but here it's an inner name with the shared species \"b\" beyond it"
  with_tool(() => {
    expect run_on_articles(plain, "Prose.\n\{\{clade|label1=a|b|c}}")
      == refusal("new:2:16: \"a\" is a tip in the other drawing, {reason}")
  })
}

test "a citation that pushes a line onto another fork gives no verdict" with scenarios {
  before = """
    <pre>
      +--a
    --+---------+--b
      |         `--c
      `--d
    </pre>
    """
  after = "Prose.\n" + before.replace("  +--a", each("<!-- x -->  +--a", `{{sfn|ab}}  +--a`))
  reason = "only markup tells this drawing from the one at old:1, but it traces as another tree"
  with_tool(() => {
    expect run_on_articles(before, after, "--rooted") == refusal("new:2: {reason}")
    expect run_on_articles(before, before.replace("--a", "--a<!-- x -->")).exit_code == 0
  })
}

test "a comment that pushes a line onto another fork gives no verdict without --rooted"
    with scenarios {
  before = """
    <pre>
      +--Pongo
    --+---------+--Homo
      |         `--Pan
      `--Gorilla
    </pre>
    """
  after = """
    Apes:
    <pre>
    <!-- x -->  +--Pongo
    --+---------+--Homo
      |         `--Pan
      `--Gorilla
    </pre>
    """
  reason = "only markup tells this drawing from the one at old:1, but it traces as another tree"
  with_tool(() => {
    expect run_on_articles(before, after) == refusal("new:2: {reason}")
  })
}

test "a drawing in a syntaxhighlight or source block is read whole" with scenarios {
  before = """
    <syntaxhighlight lang="text">
    Tetrapoda
    |--+--Human
    |  `--Platypus
    |--Frog
    `--Reptilia
       |--Turtle
       |--Lizard
       `--Pigeon
    </syntaxhighlight>
    """
  after = """
    <syntaxhighlight lang="text">
    Tetrapoda
    |--+--Frog
    |  `--Platypus
    |--Human
    `--Reptilia
       |--Turtle
       |--Lizard
       `--Pigeon
    </syntaxhighlight>
    """
  stdout = """
    == Old line 1, new line 1 ==
    Changed: the drawings claim different relationships.
    Compared on 6 shared species.

    Likely moved species (1):
      Human (or equally Frog or Platypus)

    Lost groups (1):
      - Human, Platypus

    Gained groups (1):
      + Frog, Platypus

    What both drawings agree on:
    ──┬── Human
      ├── Platypus
      ├── Frog
      └──┬── Turtle
         ├── Lizard
         └── Pigeon

    """
  tag = each("syntaxhighlight", "source", "SyntaxHighlight")
  with_tool(() => {
    expect run_on_articles(
      before.replace("syntaxhighlight", tag),
      after.replace("syntaxhighlight", tag),
    ) == CommandResult { exit_code: 1, stdout }
  })
}

test "a drawing with only some of its rows indented is unreadable" with scenarios {
  before = """
    Tetrapoda
    |--+--Human
    |  `--Platypus
    |--Frog
    `--Reptilia
       |--Turtle
       |--Lizard
       `--Pigeon
    """
  after = before.replace("+--Human", "+--Frog").replace("|--Frog", "|--Human")
  reason = "only some rows of this drawing begin with a space"
  with_tool(() => {
    expect run_on_articles(before, after) == refusal("old:1:1: {reason}")
    expect run_on_articles("{before}\n{plain}", "{after}\n{plain}") == refusal("old:1:1: {reason}")

    skipped =
      run_on_articles("Prose.\n{before}\n{plain}", "{plain}\nMore prose.\n{before}\nAnd more.")
    expect skipped.exit_code == 0 and skipped.stdout.count("== ") == 1
    expect skipped.stderr.count("{reason}; skipped the tree") == 2
  })
}

test "entities are never lines, and a partly indented drawing is skipped where it is"
    with scenarios {
  before = """
    Tetrapoda
    |--Frog
    `--Reptilia
       |--Turtle
       |--Lizard
       `--Pigeon

    \{\{clade|\{\{clade|Rh-|Rh+}}|K--12|A&#124;B}}
    """
  after = """
    <source lang="text">
    --+--+-- Rh-:1e-05
      |  `-- Rh+:2E3
      |-- K&#45;&#45;12
      `-- A&#x7C;B
    </source>
    The older view:

    Tetrapoda
    |--Frog
    `--Reptilia
       |--Turtle
       |--Lizard
       `--Pigeon
    """
  stdout = """
    == Old line 8, new line 1 ==
    Unchanged: both drawings claim the same groups.
    Compared on 4 shared species.

    What both drawings agree on:
    ──┬──┬── Rh-
      │  └── Rh+
      ├── K--12
      └── A|B

    """
  reason = "only some rows of this drawing begin with a space; skipped the tree at line"
  stderr = """
    cladediff: old:1:1: {reason} 1, which is the same in both articles
    cladediff: new:9:1: {reason} 9, which is the same in both articles

    """
  with_tool(() => {
    expect run_on_articles(before, after) == CommandResult { stdout, stderr }
  })
}

test "formulas and the prefix Template: hide no tree or branch" with scenarios {
  before = """
    The rate is <math>\{\{n}^2}/2</math>.
     --+--+-- Homo
       |  `-- Pan
       |-- Gorilla
       `-- Pongo
    It decays as <math>e^\{-t^\{2}}</math>.
    \{\{clade|\{\{clade|Oryza|Avena}}|Bambusa|Zea <math>\\mathrm\{C_\{4}}</math>|Poa}}
    \{\{Template:Clade|Lion|Tiger|Lynx|Puma}}
    \{\{clade|Oak|Ash|Elm}}
    """
  after = """
    The rate is <math>\{\{n}^2}/2</math>.
     --+-- Homo
       |-- Pan
       |-- Gorilla
       `-- Pongo
    It decays as <math>e^\{-t^\{2}}</math>.
    \{\{clade|\{\{clade|Oryza|Avena|Poa}}|Bambusa|Zea <math>\\mathrm\{C_\{4}}</math>}}
    \{\{Template:Clade|\{\{template:clade|Lion|Tiger}}|Lynx|Puma}}
    \{\{clade|Oak|Ash|Elm}}
    """
  stdout = """
    == Old line 2, new line 2 ==
    Changed: the drawings claim different relationships.
    Compared on 4 shared species.

    Lost groups (1):
      - Homo, Pan

    What both drawings agree on:
    ──┬── Homo
      ├── Pan
      ├── Gorilla
      └── Pongo

    == Old line 7, new line 7 ==
    Changed: the drawings claim different relationships.
    Compared on 5 shared species.

    Lost groups (1):
      - Avena, Oryza

    Gained groups (1):
      + Avena, Oryza, Poa

    What both drawings agree on:
    ──┬── Oryza
      ├── Avena
      ├── Bambusa
      ├── Zea \\mathrm\{C \{4}}
      └── Poa

    == Old line 8, new line 8 ==
    Changed: the drawings claim different relationships.
    Compared on 4 shared species.

    Gained groups (1):
      + Lion, Tiger

    What both drawings agree on:
    ──┬── Lion
      ├── Tiger
      ├── Lynx
      └── Puma

    == Old line 9, new line 9 ==
    Unchanged: both drawings claim the same groups.
    Compared on 3 shared species.

    What both drawings agree on:
    ──┬── Oak
      ├── Ash
      └── Elm

    """
  with_tool(() => {
    expect run_on_articles(before, after) == CommandResult { exit_code: 1, stdout }
  })
}

test "a species that moves and is written with other markup is still compared" with scenarios {
  before = """
    \{\{clade|\{\{clade|\{\{clade|Homo sapiens|Pan}}|Gorilla}}|\{\{clade|Pongo|\{\{extinct}}Gigantopithecus}}|\{\{clade|Hylobates|Nomascus}}|\{\{clade|Macaca|Papio|Colobus}}}}
    """
  after = """
    \{\{clade|\{\{clade|\{\{clade|\{\{clade|Homo&thinsp;sapiens|&dagger;Gigantopithecus}}|Pan&#160;}}|[[:Gorilla]]}}|Pongo:1e-05|\{\{clade|Hylobates:2.5E-6|&#x4E;omascus}}|\{\{clade|Macaca|Papio|Colobus}}}}
    """
  stdout = """
    == Old line 1, new line 1 ==
    Changed: the drawings claim different relationships.
    Compared on 10 shared species.

    Likely moved species (1):
      †Gigantopithecus

    Lost groups (3):
      - †Gigantopithecus, Pongo
      - Homo sapiens, Pan
      - Gorilla, Homo sapiens, Pan

    Gained groups (3):
      + †Gigantopithecus, Homo sapiens
      + †Gigantopithecus, Homo sapiens, Pan
      + †Gigantopithecus, Gorilla, Homo sapiens, Pan

    What both drawings agree on:
    ──┬── Homo sapiens
      ├── Pan
      ├── Gorilla
      ├── Pongo
      ├── †Gigantopithecus
      ├──┬── Hylobates
      │  └── Nomascus
      └──┬── Macaca
         ├── Papio
         └── Colobus

    """
  with_tool(() => {
    expect run_on_articles(before, after) == CommandResult { exit_code: 1, stdout }
  })
}

fn with_markup(edit rng: random.Rng, clade: Clade) -> Clade {
  branches = clade.branches.map(branch => with_markup(edit rng, branch))
  Clade { ..clade, name: dressed(edit rng, clade.name), branches }
}

test "templates and drawings with markup give the report that plain drawings do" (
  seed: Int,
  size: SpeciesCount,
  is_rooted: Bool,
) with scenarios {
  var rng = random.new(seed)
  trees = [random_clade(edit rng, size, "x"), random_clade(edit rng, size, "y")]
  forms = trees.map(clade => [
    as_template(edit rng, [clade]),
    as_block(edit rng, with_markup(edit rng, clade).rows()),
  ])

  options = if is_rooted { "--rooted" } else { "" }
  with_tool(() => {
    expected = run_on(trees[0].rows().join("\n"), trees[1].rows().join("\n"), options)
    heading = if expected.exit_code == 2 { "" } else { "== Old line 1, new line 1 ==\n" }
    for before in forms[0] {
      for after in forms[1] {
        outcome = run_on_articles(before, after, options)
        expect (outcome.exit_code, outcome.stdout)
          == (expected.exit_code, heading + expected.stdout)
      }
    }
  })
}

// Each is how an editor may write a character, and then the character.
const entities: List<(Text, Text)> = [
  ("&dagger;", "†"),
  ("&thinsp;", "\u{2009}"),
  ("&ensp;", "\u{2002}"),
  ("&emsp;", "\u{2003}"),
  ("&amp;", "&"),
  ("&ndash;", "–"),
  ("&mdash;", "—"),
  ("&times;", "×"),
  ("&#160;", "\u{a0}"),
  ("&#x200b;", "\u{200b}"),
  ("&#27;", "\u{1b}"),
]

fn numbered(edit rng: random.Rng, character: Char) -> Text {
  code = Int(character)
  one_of(edit rng, ["&#{code};", "&#x{code.hex(1)};", "&#X{code.hex(6).upper_ascii()};"])
}

test "a name with any of its characters as entities gives the same report" (seed: Int)
    with scenarios {
  var rng = random.new(seed), spelled = Map<Text, Text>(), escaped = Map<Text, Text>()
  trees = List.filled_by(2, _ => random_tree(edit rng, 6))
  for tip in trees[0].tips() {
    pieces = List.filled_by(rng.below(5), _ => one_of(edit rng, entities))
      + "{tip} é鳥--+─🦤:".char_list()
        .map(character => (numbered(edit rng, character), "{character}"))
    spelled[tip] = pieces.map(piece => piece.1).join("")
    escaped[tip] = pieces.map(piece => piece.0).join("")
  }

  templates = trees.map(whole => as_template(edit rng, [wikitext.unnamed(whole.renamed(spelled))]))
  after = trees[1].renamed(escaped)
  forms = [
    as_template(edit rng, [wikitext.unnamed(after)]),
    as_block(edit rng, sketches.sketch(edit rng, after, sketches.Style.all, room: 1).rows),
  ]

  with_tool(() => {
    expected = run_on_articles(templates[0], templates[1])
    expect expected.stdout.contains("Compared on 6 shared species.")
    for form in forms { expect run_on_articles(templates[0], form) == expected }
  })
}

test "comments and citations anywhere in a template, or after a row, change nothing" (seed: Int)
    with scenarios {
  var rng = random.new(seed)
  trees = List.filled_by(2, _ => random_tree(edit rng, 6))
  template = as_template(edit rng, [wikitext.unnamed(trees[0])])
  rows = sketches.sketch(edit rng, trees[1], sketches.Style.all, room: 1).rows
  cited =
    rows.map(row => if row.is_blank() { row } else { row + one_of(edit rng, wikitext.asides) })
  before = "\{{with_asides(edit rng, template[1..], 10)}"
  after = as_block(edit rng, cited)
  with_tool(() => {
    expected = run_on(drawn(trees[0]), drawn(trees[1]))
    expect run_on_articles(before, after)
      == CommandResult { ..expected, stdout: "== Old line 1, new line 1 ==\n{expected.stdout}" }
  })
}

// An article with prose around these trees, and the line of each.
fn article_of(edit rng: random.Rng, trees: [Text]) -> (Text, List<Int>) {
  var text = prose(edit rng), lines = List<Int>()
  for written in trees {
    lines.push(text.count("\n") + 1)
    text += written + "\n" + prose(edit rng)
  }

  (text, lines)
}

// The numbers that follow a phrase, in order of size.
fn numbers_after(text: Str, phrase: Str) -> List<Int> {
  text.split_text(phrase)[1..]
    .filter_map(rest => rest.split_in(ascii_set(", "))[0].to_int())
    .sorted()
}

test "each tree is in one pair, or a leftover, or warned about" (seed: Int) with scenarios {
  var rng = random.new(seed)
  unreadable: List<Text> = [`{{cladeR|a|b}}`, "<pre>\n-+-a\n `--\n</pre>", `{{clade|s0|s1}}`]
  articles = List.filled_by(2, _ => {
    var trees = unreadable + List.filled_by(1 + rng.below(4), _ => {
      size = 3 + rng.below(3)
      whole = random_tree(edit rng, size)
      in_any_form(edit rng, whole)
    })

    rng.shuffle(edit trees)
    article_of(edit rng, trees)
  })

  with_tool(() => {
    outcome = run_on_articles(articles[0].0, articles[1].0)
    expect outcome.exit_code == Int(outcome.stdout.contains("\nChanged:"))
    expect outcome.stderr.lines().size == 2 * unreadable.size
    for side, age in ["old", "new"] {
      warnings = outcome.stderr.lines().filter(line => line.starts_with("cladediff: {age}:"))
      skipped = numbers_after(warnings.join("\n"), "skipped the tree at line ")
      listed = numbers_after(outcome.stdout.lower_ascii(), "{age} line ")
      expect (skipped + listed).sorted() == articles[side].1
    }
  })
}

test "new prose, comments and citations, or a new order, never give a change" (seed: Int)
    with scenarios {
  var rng = random.new(seed)
  stock = List.filled_by(1 + rng.below(4), _ => random_tree(edit rng, 5))
  var trees = stock.map(whole => in_any_form(edit rng, whole))
  (before, _) = article_of(edit rng, trees)
  rng.shuffle(edit trees)
  (reordered, _) = article_of(edit rng, trees)
  cited = with_asides(edit rng, reordered, 3)
  with_tool(() => {
    expect run_on_articles(before, reordered).stdout.count("\nUnchanged:") == trees.size

    // A citation within a drawing's row moves the rest of it.
    outcome = run_on_articles(before, cited)
    expect outcome.stdout.count("\nUnchanged:") == trees.size
      or (outcome.exit_code == 2 and trees.any(written => not written.starts_with("\{\{")))
  })
}
