// These tests run the real main on a simulated machine.
import random
import server/scenarios { CommandResult, run_command, write_file }
import ./clades { obstacles, random_clade }
import ./command {
  listed_under, only_in_new, only_in_old, refusal, run_on, with_tool, without_sections,
}
import ./moves
import ./picture
import ./samples {
  SpeciesCount, annotated, drawn, grafted, one_of, parse, picture_of, random_tree, rerooted,
}
import ./sketches { Style, sketch }
import ./tracing

const apes = "((((Human,Chimp),Gorilla),Orangutan),Gibbon)"

test "a flipped tree with other species is unchanged" with scenarios {
  redrawn = picture_of("(Orangutan,(''GORILLA'',((Bonobo,Chimp),Human)))")
  stdout = """
    Unchanged: both drawings claim the same groups.
    Compared on 4 shared species.

    Species only in the old drawing (1):
      Gibbon

    Species only in the new drawing (1):
      Bonobo

    What both drawings agree on:
    ──┬──┬──┬── Human
      │  │  └── Chimp
      │  └── GORILLA
      └── Orangutan

    """
  with_tool(() => {
    expect run_on(picture_of(apes), redrawn) == CommandResult { stdout }
  })
}

test "a moved species is a change" with scenarios {
  redrawn = picture_of("((((Gibbon,Human),Chimp),Gorilla),Orangutan)")
  stdout = """
    Changed: the drawings claim different relationships.
    Compared on 5 shared species.

    Likely moved species (1):
      Gibbon

    Lost groups (2):
      - Chimp, Human
      - Chimp, Gorilla, Human

    Gained groups (2):
      + Gibbon, Human
      + Chimp, Gibbon, Human

    Groups lost only by moving the root (1):
      - Chimp, Gorilla, Human, Orangutan

    Groups gained only by moving the root (1):
      + Chimp, Gibbon, Gorilla, Human

    What both drawings agree on:
    ──┬── Human
      ├── Chimp
      ├── Gorilla
      ├── Orangutan
      └── Gibbon

    """
  with_tool(() => {
    expect run_on(picture_of(apes), redrawn) == CommandResult { exit_code: 1, stdout }
  })
}

test "a tie for the moved species is reported" with scenarios {
  redrawn = picture_of("((((Human,Gorilla),Chimp),Orangutan),Gibbon)")
  with_tool(() => {
    expect run_on(picture_of(apes), redrawn).stdout
      .contains("  Chimp (or equally Gorilla or Human)\n")
  })
}

test "a new root is a change only with --rooted" with scenarios {
  before = picture_of("(((a,b),c),d)")
  after = picture_of("((a,b),(c,d))")
  stdout = """
    Rerooted: the branches join up as before, and only the root has moved.
    Compared on 4 shared species.

    Groups lost only by moving the root (1):
      - a, b, c

    Groups gained only by moving the root (1):
      + c, d

    What both drawings agree on:
    ──┬──┬── a
      │  └── b
      ├── c
      └── d

    """
  with_tool(() => {
    expect run_on(before, after) == CommandResult { stdout }
    strict = run_on(before, after, "--rooted")
    expect strict.exit_code == 1 and strict.stdout.contains("Lost groups (1):\n  - a, b, c\n")
  })
}

test "stray text is reported, and a name with a comma is quoted" with scenarios {
  with_tool(() => {
    outcome = run_on("-+-a\n +-b\n `-c\n\nFigure 1", "-+-a\n +-b\n +-c\n `-Frogs, toads")
    expect outcome.exit_code == 0 and outcome.stdout.contains("\n  \"Frogs, toads\"\n")
    expect outcome.stderr == "cladediff: old:5:1: ignored \"Figure 1\", since no line leads to it\n"
  })
}

test "underscores are compared with slashes, and a caption is warned about" with scenarios {
  before = """
                ______ Homo
          _____|
      ___|     |______ Pan
     |   |
    _|   |____________ Gorilla
     |
     |         _______ Pongo
     |________|
              |_______ Hylobates
    """
  after = """
       /-Hylobates
    --|
      |   /-Pongo
       \\-|
         |   /-Gorilla
          \\-|
            |   /-Pan
             \\-|
                \\-Homo

    Figure 2
    """
  stdout = """
    Rerooted: the branches join up as before, and only the root has moved.
    Compared on 5 shared species.

    Groups lost only by moving the root (1):
      - Hylobates, Pongo

    Groups gained only by moving the root (1):
      + Gorilla, Homo, Pan, Pongo

    What both drawings agree on:
    ──┬──┬──┬── Homo
      │  │  └── Pan
      │  └── Gorilla
      ├── Pongo
      └── Hylobates

    """
  stderr = "cladediff: new:11:1: ignored \"Figure 2\", since no line leads to it\n"
  with_tool(() => {
    expect run_on(before, after) == CommandResult { stdout, stderr }
  })
}

test "what can't be compared exits with 2, and has no report" with scenarios {
  with_tool(() => {
    expect run_on(picture_of(apes), "-+-a\n `--") == refusal("new:2:3: this line leads nowhere")
    expect run_on(picture_of(apes), picture_of("(Human,Chimp,Cat)"))
      == refusal("the drawings share 2 species, and it takes 3 to compare them")
    expect run_command("old missing") == refusal("missing: no such file or folder")
    write_file("binary", [u8(255)])
    expect run_command("old binary") == refusal("binary: the text isn't UTF-8")
    expect run_command("old").exit_code == 2
  })
}

fn group_lines(sign: Str, groups: [tree.Group]) -> List<Text> {
  groups.sorted_by(group => group.size).map(group => "{sign} {group.join(", ")}")
}

test "in any layout, the report has all that the comparison found" (
  seed: Int,
  size: SpeciesCount,
  root: comparison.Root,
) with scenarios {
  var rng = random.new(seed)
  stock = random_tree(edit rng, size)
  var before = grafted(edit rng, stock, parse("moved"))
  var after = grafted(edit rng, stock, parse("moved"))
  before = grafted(edit rng, before, parse("(x,y)"))
  after = grafted(edit rng, after, parse("z"))
  after = rerooted(edit rng, after)
  old_page = sketch(edit rng, before, Style.all, room: 1).rows.join("\n")
  new_page = sketch(edit rng, after, Style.all, room: 1).rows.join("\n")
  found = comparison.compare(before, after, root)
  with_tool(() => {
    outcome = run_on(old_page, new_page, if root == :fixed { "--rooted" } else { "" })
    expect outcome.exit_code == Int(found.verdict() == :changed) and outcome.stderr == ""

    expect listed_under(outcome, only_in_old) == ["x", "y"]
    expect listed_under(outcome, only_in_new) == ["z"]
    expect listed_under(outcome, "Likely moved species").map(line => "{line.cut(' ').0}")
      == moves.likely_moves(found).map(move => move.species)
    expect listed_under(outcome, "Lost groups") == group_lines("-", found.lost.groups)
    expect listed_under(outcome, "Gained groups") == group_lines("+", found.gained.groups)
    expect listed_under(outcome, "Groups lost only by moving the root")
      == group_lines("-", found.lost.root_groups)
    expect listed_under(outcome, "Groups gained only by moving the root")
      == group_lines("+", found.gained.root_groups)
    expect outcome.stdout.cut_text("agree on:\n") is (_, some(agreed))
      and tracing.read_drawing(agreed).tree == found.agreement
  })
}

const mammals = """
  --+--+--+--+--Homo
    |  |  |  `--Pan
    |  |  `--Gorilla
    |  `--Pongo
    `--+--Felis
       `--Canis
  """

test "a species that moves and gains a footnote is still compared" with scenarios {
  before = """
    --+--+--+--+--Homo
      |  |  |  `--Pan
      |  |  `--Gorilla:0.12
      |  `--Pongo
      |--+--Pallas's cat
      |  `--Canis
      |--Mus
      `--Coli:7
    """
  after = """
    --+--+--+--<i>Pan</i> [1][12]
      |  |  `--<B>Gorilla</B>:0.30[2]
      |  `--Pongo
      |--+--Pallas’s cat
      |  `--+--Canis
      |     `--Homo[1]
      |--Mus
      `--Coli:8
    """
  stdout = """
    Changed: the drawings claim different relationships.
    Compared on 7 shared species.

    Species only in the old drawing (1):
      Coli:7

    Species only in the new drawing (1):
      Coli:8

    Likely moved species (1):
      Homo

    Lost groups (4):
      - Canis, Pallas’s cat
      - Homo, Pan
      - Gorilla, Homo, Pan
      - Gorilla, Homo, Pan, Pongo

    Gained groups (4):
      + Canis, Homo
      + Gorilla, Pan
      + Canis, Homo, Pallas’s cat
      + Gorilla, Pan, Pongo

    What both drawings agree on:
    ──┬── Homo
      ├── Pan
      ├── Gorilla
      ├── Pongo
      ├── Pallas’s cat
      ├── Canis
      └── Mus

    """
  with_tool(() => {
    expect run_on(before, after) == CommandResult { exit_code: 1, stdout }
  })
}

test "a link's leading colon or an exponent doesn't make another species" with scenarios {
  after = mammals.replace("Pan", "[[:Pan]]").replace("Homo", "Homo:1e-05")
  with_tool(() => { expect run_on(mammals, after) == run_on(mammals, mammals) })
}

test "two tips that differ only in their footnotes are refused" with scenarios {
  after = mammals.replace("Pan", "Pan[2]").replace("Homo", "Pan[1]")
  with_tool(() => {
    expect run_on(mammals, after) == refusal("new:2:15: \"Pan\" is at more than one tip")
  })
}

// These are all different species.
const varied_names: List<Text> = [
  "Pan",
  "Pan [west]",
  "Pan (west)",
  "Pan ... Africa",
  "Coli:7",
  "Coli:8",
  "Coli [[9]]",
  "95",
  "''Homo'' sp.",
  "[[Felis|Pallas’s cat]]",
  "... †Dodo?",
  "鳥類",
]

test "footnote marks, tags and branch lengths on any tips leave the report alone" (seed: Int)
    with scenarios {
  var rng = random.new(seed), bare = List<Text>(), noted = List<Text>()
  for size in [varied_names.size, varied_names.size - 1] {
    whole = random_tree(edit rng, size)
    var spellings = Map<tree.Species, Text>()
    for at, name in varied_names { spellings["s{at}"] = name }
    bare.push(picture.draw(whole, spellings))
    for at, name in varied_names { spellings["s{at}"] = annotated(edit rng, name) }
    noted.push(picture.draw(whole, spellings))
  }

  with_tool(() => {
    expected = run_on(bare[0], bare[1])
    expect expected.stdout.contains("Compared on 11 shared species.")
    expect run_on(noted[0], noted[1]) == expected
  })
}

test "a species that moves and gains a note is still compared" with scenarios {
  after = """
    --+--+--+--Pan
      |  |  `--Gorilla
      |  `--Pongo
      `--+--Felis
         `--+--Canis
            `--Homo -- humans
    """
  stdout = """
    Changed: the drawings claim different relationships.
    Compared on 6 shared species.

    Species only in the new drawing (1):
      humans

    Likely moved species (1):
      Homo

    Lost groups (4):
      - Canis, Felis
      - Homo, Pan
      - Gorilla, Homo, Pan
      - Gorilla, Homo, Pan, Pongo

    Gained groups (4):
      + Canis, Homo
      + Gorilla, Pan
      + Canis, Felis, Homo
      + Gorilla, Pan, Pongo

    What both drawings agree on:
    ──┬── Homo
      ├── Pan
      ├── Gorilla
      ├── Pongo
      ├── Felis
      └── Canis

    """
  with_tool(() => {
    expect run_on(mammals, after) == CommandResult { exit_code: 1, stdout }
  })
}

test "a genus that's split into its species is still compared" with scenarios {
  after = """
    --+--+--+--+--Homo
      |  |  |  `--Pan
      |  |  `--Gorilla
      |  `--Pongo
      `--+--Felis
         `--Canis--+--Canis lupus
                   `--Canis latrans
    """
  stdout = """
    Unchanged: both drawings claim the same groups.
    Compared on 6 shared species.

    Species only in the new drawing (2):
      Canis latrans
      Canis lupus

    What both drawings agree on:
    ──┬──┬──┬──┬── Homo
      │  │  │  └── Pan
      │  │  └── Gorilla
      │  └── Pongo
      └──┬── Felis
         └── Canis

    """
  with_tool(() => { expect run_on(mammals, after) == CommandResult { stdout } })
}

test "a named fork that's cut back to a tip and moved is a change" with scenarios {
  before = """
    Tetrapoda
    |--Frog
    `--Amniota
       |--+--Human
       |  `--Platypus
       `--+--Lizard
          `--+--Crocodile
             `--Aves[3]
                |--Pigeon
                `--Ostrich
    """
  after = """
    --+--Frog
      `--+--+--Aves
         |  `--+--Human
         |     `--Platypus
         `--+--Lizard
            `--Crocodile
    """
  stdout = """
    Changed: the drawings claim different relationships.
    Compared on 6 shared species.

    Species only in the old drawing (2):
      Ostrich
      Pigeon

    Likely moved species (1):
      Aves

    Lost groups (2):
      - Aves, Crocodile
      - Aves, Crocodile, Lizard

    Gained groups (2):
      + Crocodile, Lizard
      + Aves, Human, Platypus

    What both drawings agree on:
    ──┬── Frog
      └──┬──┬── Human
         │  └── Platypus
         ├── Lizard
         ├── Crocodile
         └── Aves

    """
  with_tool(() => {
    expect run_on(before, after, "--rooted") == CommandResult { exit_code: 1, stdout }
  })
}

test "an inner name isn't compared if it has no letter, or is a tip as well" with scenarios {
  before = """
    --+--+--Gorilla
      |  `--Pan
      `--+--Felis
         |--Canis
         `--95
    """
  after = """
    --+--Gorilla--+--Gorilla
      |           `--Pan
      `--95--+--Felis
             `--Canis
    """
  stdout = """
    Unchanged: both drawings claim the same groups.
    Compared on 4 shared species.

    Species only in the old drawing (1):
      95

    What both drawings agree on:
    ──┬──┬── Gorilla
      │  └── Pan
      └──┬── Felis
         └── Canis

    """
  with_tool(() => { expect run_on(before, after) == CommandResult { stdout } })
}

test "only an inner name that's compared gives a species its spelling" with scenarios {
  with_tool(() => {
    expect run_on("-+-a\n +-b\n `-c", "-B--+-A--x\n    +-b\n    `-c").stdout
      .ends_with("──┬── A\n  ├── b\n  └── c\n")
  })
}

// A note, a fork and an outline. Each puts tips beyond a name of two characters, for which #
// stands.
const extensions: List<Text> = ["# -- #a", "#──┬─#a\n    └─#b", "#\n├─#a\n└─ Clade ── #b"]

fn extended(edit rng: random.Rng, branch: tree.Tree, chosen: [tree.Species]) -> tree.Tree {
  match branch {
    :tip(name) if chosen.has(name) => :tip(one_of(edit rng, extensions).replace("#", name))
    :tip(_) => branch
    :fork(branches) => :fork(branches.map(inner => extended(edit rng, inner, chosen)))
  }
}

const unshared = [only_in_old, only_in_new]

test "in any layout, tips that become inner names compare as they did" (seed: Int, is_rooted: Bool)
    with scenarios {
  var rng = random.new(seed), bare = List<Text>(), grown = List<Text>()
  trees = List.filled_by(2, _ => random_tree(edit rng, 8))
  var species = trees[0].tips()
  rng.shuffle(edit species)
  chosen = List.filled_by(2, _ => species.split_off(rng.below(species.size + 1)))
  for side, whole in trees {
    bare.push(drawn(whole))
    longer = extended(edit rng, whole, chosen[side])
    grown.push(sketch(edit rng, longer, Style.all, room: 1).rows.join("\n"))
  }

  options = if is_rooted { "--rooted" } else { "" }
  with_tool(() => {
    expected = run_on(bare[0], bare[1], options)
    outcome = run_on(grown[0], grown[1], options)
    expect without_sections(outcome, unshared) == expected
    for side, title in unshared {
      beyond = chosen[side].sorted().flat_map(name => ["{name}a", "{name}b"])
      expect listed_under(outcome, title) == beyond.filter(tip => grown[side].contains(tip))
    }
  })
}

test "a word in place of a fork's plus stops the comparison" with scenarios {
  before = """
    --+-- Frog
      +-- Lizard
      `--+-- Pigeon
         `-- Ostrich
    """
  after = """
    --+-- Frog
      +-- Lizard
      |     +-- Pigeon
      `---Aves
            +-- Ostrich
    """
  reason = "but here it's an inner name with the shared species \"Pigeon\" beyond it"
  with_tool(() => {
    expect run_on(before, after)
      == refusal("new:2:7: \"Lizard\" is a tip in the other drawing, {reason}")
  })
}

test "a fork two spaces from its name isn't hung from the tip above" with scenarios {
  before = """
    --+--Frog
      `--+--+--Turtle
         |  `--Lizard
         `--+--Pigeon
            `--Ostrich
    """
  after = """
    --+--Frog
      `--+--+--Turtle
         |  `--+--Lizard
         |     `--Mosasauridae
         `-- Aves  +--Pigeon
                   `--Ostrich
    """
  reason = "this branch could hang from the name above, or belong to the name on its left"
  with_tool(() => {
    expect run_on(before, after) == refusal("new:5:16: {reason}")
  })
}

test "a letter in place of a fork's first plus doesn't take in its tip" with scenarios {
  before = """
    -+- Gorilla
     |- Pongo
     |- Hylobates
     `-+- Pan
       `- Homo
    """
  after = """
    -+- Gorilla
     |- Homo
     |- Hylobates
     `-o- Pan
       `- Pongo
    """
  reason = "this name seems to begin with a fork, and the branch to a tip"
  with_tool(() => { expect run_on(before, after) == refusal("new:4:4: {reason}") })
}

test "a species that's an inner name twice stops the comparison" with scenarios {
  before = """
    --+--+--Homo
      |  `--Pan -- bonobo
      |--Pan -- chimpanzee
      `--+--Felis
         `--Canis
    """
  reason = "but is an inner name twice: here and at old:2:9"
  with_tool(() => {
    expect run_on(before, mammals)
      == refusal("old:3:6: \"Pan\" is a tip in the other drawing, {reason}")
  })
}

test "a species beyond an inner name stops the comparison, whichever way it's shared"
    with scenarios {
  reason = "but here it's an inner name with the shared species \"b\" beyond it"
  expected = refusal("new:1:4: \"a\" is a tip in the other drawing, {reason}")
  rest = "\n +-c\n `-d"
  with_tool(() => {
    expect run_on("-+-a\n +-b{rest}", "-+-a--b--x{rest}") == expected
    expect run_on("-+-a\n +-b--x{rest}", "-+-a--b{rest}") == expected
  })
}

test "names anywhere in two outlines are compared or refused as the model says" (
  seed: Int,
  size: SpeciesCount,
) with scenarios {
  var rng = random.new(seed)
  with_tool(() => {
    for _ in 0..10 {
      before = random_clade(edit rng, size, "x")
      after = random_clade(edit rng, size, "y")
      outcome = run_on(before.rows().join("\n"), after.rows().join("\n"))
      reasons = obstacles("old", before, after) + obstacles("new", after, before)
      if reasons.is_empty() {
        expected =
          run_on(drawn(before.cut_back(before, after)), drawn(after.cut_back(after, before)))
        expect without_sections(outcome, unshared) == without_sections(expected, unshared)
      } else {
        expect outcome.exit_code == 2 and outcome.stdout == ""
        expect reasons.any(reason => outcome.stderr.starts_with("cladediff: {reason}"))
      }
    }
  })
}
