// These tests run the real main with --same, on a simulated machine.
import random
import server/scenarios { CommandResult }
import ./clades { Clade, random_clade }
import ./command {
  listed_under, only_in_new, only_in_old, refusal, run_on, run_on_articles, with_tool,
  without_sections,
}
import ./pairing
import ./samples { SpeciesCount, flipped, one_of, picture_of, random_tree }
import ./tree { Tree }
import ./wikitext { as_template, prose, unnamed }

fn wrong_same(value: Str, reason: Str) -> CommandResult { refusal("--same \"{value}\": {reason}") }

fn withheld(values: Str, subject: Str) -> Text {
  reason = "the new tree has the old name at a tip, or the old tree the new name"
  "cladediff: --same {values}: withheld from {subject}, since {reason}\n"
}

const apes = """
  --+-- Macaca
    `--+-- Hylobates
       `--+-- Pongo
          `--+-- Gorilla
             `--+-- Pan
                `-- Homo
  """

const moved_apes = """
  --+--+-- Macaca
    |  `-- Chimpanzees
    `--+-- Hylobates
       `--+-- Pongo
          `--+-- Gorilla
             `-- Homo
  """

test "a species that's renamed and moved is a change" with scenarios {
  stdout = """
    Changed: the drawings claim different relationships.
    Compared on 6 shared species.

    Renamed species (1):
      Pan -> Chimpanzees

    Likely moved species (1):
      Chimpanzees

    Lost groups (3):
      - Chimpanzees, Homo
      - Chimpanzees, Gorilla, Homo
      - Chimpanzees, Gorilla, Homo, Pongo

    Gained groups (4):
      + Chimpanzees, Macaca
      + Gorilla, Homo
      + Gorilla, Homo, Pongo
      + Gorilla, Homo, Hylobates, Pongo

    Groups lost only by moving the root (1):
      - Chimpanzees, Gorilla, Homo, Hylobates, Pongo

    What both drawings agree on:
    ──┬── Macaca
      ├── Hylobates
      ├── Pongo
      ├── Gorilla
      ├── Chimpanzees
      └── Homo

    """
  with_tool(() => {
    expect run_on(apes, moved_apes, "--same Pan=Chimpanzees")
      == CommandResult { exit_code: 1, stdout }
  })
}

test "renames are sorted by the new name, and spelled as they're drawn" with scenarios {
  before = """
    --+-- Pongo
      `--+-- Gorilla
         `--+-- Homo
            `-- ''Pan''[3]
    """
  after = """
    --+--+--+-- Chimpanzees
      |  |  `-- Man
      |  `-- Gorilla
      `-- Orangutans, living
    """
  stdout = """
    Unchanged: both drawings claim the same groups.
    Compared on 4 shared species.

    Renamed species (3):
      Pan -> Chimpanzees
      Homo -> Man
      Pongo -> "Orangutans, living"

    What both drawings agree on:
    ──┬── Orangutans, living
      └──┬── Gorilla
         └──┬── Man
            └── Chimpanzees

    """
  same = "--same pongo=orangutans,_living --same '[[Homo]] = MAN' --same Pan=Chimpanzees"
  with_tool(() => {
    expect run_on(before, after, "--rooted {same}") == CommandResult { stdout }
    expect run_on(after, before, "--same 'orangutans, living=pongo' --same man=homo").stdout
      .contains("(2):\n  Man -> Homo\n  \"Orangutans, living\" -> Pongo\n")
  })
}

test "either name may be an inner name" with scenarios {
  before = """
    --+-- Frog
      `--+-- Mouse
         `--+-- Lizard
            `--+-- Crocodile
               `-- Birds
    """
  after = """
    --+-- Frog
      `--+-- Mouse
         `--+-- Lizard
            `--+-- Crocodile
               `--Aves--+-- Ostrich
                        `-- Pigeon
    """
  stdout = """
    Unchanged: both drawings claim the same groups.
    Compared on 5 shared species.

    Renamed species (1):
      Birds -> Aves

    Species only in the new drawing (2):
      Ostrich
      Pigeon

    What both drawings agree on:
    ──┬── Frog
      └──┬── Mouse
         └──┬── Lizard
            └──┬── Crocodile
               └── Aves

    """
  back = stdout.replace("Birds -> Aves", "Aves -> Birds").replace("─ Aves", "─ Birds")
  with_tool(() => {
    expect run_on(before, after, "--same Birds=Aves") == CommandResult { stdout }
    expect run_on(after, before, "--same Aves=Birds")
      == CommandResult { stdout: back.replace("new drawing", "old drawing") }
  })
}

test "two names may be swapped, and a tip may take the name of its fork" with scenarios {
  before = """
    --+--+--+-- Ursus
      |  |  `-- Phoca
      |  `-- Canis
      |--Felis--+-- Cats
      |         `-- Lynx
      `-- Manis
    """
  after = """
    --+--+--+-- Canis
      |  |  `-- Phoca
      |  `-- Ursus
      |--+-- Felis
      |  `-- Lynx
      `-- Manis
    """
  stdout = """
    Unchanged: both drawings claim the same groups.
    Compared on 6 shared species.

    Renamed species (3):
      Ursus -> Canis
      Cats -> Felis
      Canis -> Ursus

    What both drawings agree on:
    ──┬──┬──┬── Canis
      │  │  └── Phoca
      │  └── Ursus
      ├──┬── Felis
      │  └── Lynx
      └── Manis

    """
  same = "--same Ursus=Canis --same Canis=Ursus --same Cats=Felis"
  with_tool(() => {
    expect run_on(before, after, same) == CommandResult { stdout }
  })
}

test "a rename between two inner names isn't compared" with scenarios {
  (before, after) = (picture_of("(a,b,c,Aves -- x)"), picture_of("(a,b,c,Birds -- y)"))
  with_tool(() => {
    expect run_on(before, after, "--same Aves=Birds") == run_on(before, after)
  })
}

test "another tip with either name stops the comparison" with scenarios {
  before = picture_of("((Pan,Homo),Gorilla,(CHIMPS,Chimps b,Pongo))")
  after = picture_of("((Chimps,Homo),Gorilla,(pan,Pongo))")
  with_tool(() => {
    expect run_on(before, after, "--same Pan=Chimps")
      == CommandResult { exit_code: 2, stderr: withheld("\"Pan=Chimps\"", "the drawings") }
    expect run_on(before, after, "--same Pan=Chimps --same Homo=Pongo").stderr
      == withheld("\"Pan=Chimps\", \"Homo=Pongo\"", "the drawings")
    expect run_on(before, after, "--same Pan=Chimps --same Chimps=Pan").stdout
      .starts_with("Unchanged: both drawings claim the same groups.\nCompared on 5 shared")
  })
}

test "a wrong --same exits with 2, and is quoted" with scenarios {
  with_tool(() => {
    for value in ["Pan:Chimpanzees", "Pan=pan", "", "-x"] {
      expect run_on(apes, moved_apes, "--same '{value}'")
        == wrong_same(value, "expected two different names with one = between them")
    }

    first = "--same Pan=Chimpanzees"
    expect run_on(apes, moved_apes, "{first} --same pan=Homo")
      == wrong_same("pan=Homo", "an earlier --same has this old name")
    expect run_on(
      apes.replace("Hylobates", "Bonobo"),
      moved_apes,
      "{first} --same Bonobo=chimpanzees",
    ) == wrong_same("Bonobo=chimpanzees", "an earlier --same has this new name")
    expect run_on(apes, moved_apes, "--same Pan=Chimps")
      == wrong_same("Pan=Chimps", "the new name is on no readable tree of the new file")
    expect run_on(apes, moved_apes, "--same Chimpanzees=Pan")
      == wrong_same("Chimpanzees=Pan", "the old name is on no readable tree of the old file")
  })
}

test "a name in a caption, in prose or on a skipped tree is on no readable tree" with scenarios {
  article =
    `Prose {{clade|a|b|c}} {{clade|Small|b}} {{cladeR|Odd|b|c}}` + "\n -+-x\n  `-y\n Caption"
  name = each("Prose", "Small", "Odd", "Caption")
  with_tool(() => {
    outcome = run_on_articles(article, article + "s", "--same {name}=a")
    expect outcome.exit_code == 2 and outcome.stdout == ""
    expect outcome.stderr.ends_with(
      "\"{name}=a\": the old name is on no readable tree of the old file\n"
    )
  })
}

test "a rename applies throughout an article, and in pairing" with scenarios {
  before = """
    \{\{clade|\{\{clade|Homo|Pan}}|Gorilla|Pongo}}
    \{\{clade|\{\{clade|Homo|Pan}}|Gorilla|Macaca}}
    \{\{clade|Lion|Tiger|Lynx}}
    """
  after = """
    \{\{clade|Lynx|Lion|Tiger}}
    \{\{clade|\{\{clade|Homo|Chimpanzees}}|Gorilla|Macaques}}
    \{\{clade|\{\{clade|Chimpanzees|Homo}}|Orangutans|Gorilla}}
    """
  stdout = """
    == Old line 1, new line 3 ==
    Unchanged: both drawings claim the same groups.
    Compared on 4 shared species.

    Renamed species (2):
      Pan -> Chimpanzees
      Pongo -> Orangutans

    What both drawings agree on:
    ──┬──┬── Homo
      │  └── Chimpanzees
      ├── Gorilla
      └── Orangutans

    == Old line 2, new line 2 ==
    Unchanged: both drawings claim the same groups.
    Compared on 3 shared species.

    Renamed species (1):
      Pan -> Chimpanzees

    Species only in the old drawing (1):
      Macaca

    Species only in the new drawing (1):
      Macaques

    What both drawings agree on:
    ──┬──┬── Homo
      │  └── Chimpanzees
      └── Gorilla

    == Old line 3, new line 1 ==
    Unchanged: both drawings claim the same groups.
    Compared on 3 shared species.

    What both drawings agree on:
    ──┬── Lion
      ├── Tiger
      └── Lynx

    """
  with_tool(() => {
    expect run_on_articles(before, after, "--same Pan=Chimpanzees --same Pongo=Orangutans")
      == CommandResult { stdout }
  })
}

test "a tree that keeps either name is still compared on it" with scenarios {
  (before, after) = (`{{clade|Pan|x|y}}`, `{{clade|Chimps|x|y}}`)
  name = each("Pan", "Chimps")
  here = "\n" + `{{clade|{{clade|#|a}}|b|c}}`.replace("#", name)
  there = "\n" + `{{clade|a|{{clade|#|b}}|c}}`.replace("#", name)
  with_tool(() => {
    outcome = run_on_articles(before + here, after + there, "--same Pan=Chimps")
    expected = run_on_articles(here, there)
    expect outcome.exit_code == 1 and outcome.stdout.ends_with(expected.stdout)
  })
}

test "a rename doesn't part an unedited tree from itself" with scenarios {
  before = """
    \{\{clade|\{\{clade|\{\{clade|Homo|Gorilla}}|Pongo}}|Hylobates|\{\{clade|Macaca|Chimp}}}}
    \{\{clade|\{\{clade|\{\{clade|\{\{clade|Homo|Pan}}|Gorilla}}|Pongo}}|Hylobates|Macaca}}
    \{\{clade|Pan|Mus|Bos|Sus}}
    """
  after = """
    \{\{clade|\{\{clade|\{\{clade|\{\{clade|Homo|Chimp}}|Gorilla}}|Pongo}}|Hylobates|Macaca}}
    \{\{clade|\{\{clade|\{\{clade|\{\{clade|Homo|Pan}}|Gorilla}}|Pongo}}|Hylobates|Macaca}}
    \{\{clade|Chimp|Mus|Bos|Sus}}
    """
  stdout = """
    == Old line 1, new line 1 ==
    Changed: the drawings claim different relationships.
    Compared on 6 shared species.

    Likely moved species (1):
      Chimp

    Lost groups (3):
      - Chimp, Macaca
      - Gorilla, Homo
      - Gorilla, Homo, Pongo

    Gained groups (3):
      + Chimp, Homo
      + Chimp, Gorilla, Homo
      + Chimp, Gorilla, Homo, Pongo

    What both drawings agree on:
    ──┬── Homo
      ├── Gorilla
      ├── Pongo
      ├── Hylobates
      ├── Macaca
      └── Chimp

    == Old line 2, new line 2 ==
    Unchanged: both drawings claim the same groups.
    Compared on 6 shared species.

    What both drawings agree on:
    ──┬──┬──┬──┬── Homo
      │  │  │  └── Pan
      │  │  └── Gorilla
      │  └── Pongo
      ├── Hylobates
      └── Macaca

    == Old line 3, new line 3 ==
    Unchanged: both drawings claim the same groups.
    Compared on 4 shared species.

    Renamed species (1):
      Pan -> Chimp

    What both drawings agree on:
    ──┬── Chimp
      ├── Mus
      ├── Bos
      └── Sus

    """
  with_tool(() => {
    expect run_on_articles(before, after, "--same Pan=Chimp")
      == CommandResult { exit_code: 1, stdout }
  })
}

test "a rename is withheld from an article's tree that has both names" with scenarios {
  before = """
    \{\{clade|\{\{clade|\{\{clade|Pan|Chimps}}|Homo}}|Gorilla|\{\{clade|Pongo|Hylobates}}}}
    \{\{clade|\{\{clade|Pan|Mus}}|Bos|\{\{clade|Sus|Chimps}}}}
    \{\{clade|Pan|Lion|Tiger|Lynx}}
    """
  after = """
    \{\{clade|\{\{clade|Chimps|Homo}}|Gorilla|\{\{clade|\{\{clade|Pongo|Pan}}|Hylobates}}}}
    \{\{clade|\{\{clade|Pan|Mus}}|Bos|\{\{clade|Sus|Chimps}}}}
    \{\{clade|Chimps|Lion|Tiger|Lynx}}
    """
  stdout = """
    == Old line 1, new line 1 ==
    Changed: the drawings claim different relationships.
    Compared on 6 shared species.

    Likely moved species (1):
      Pan

    Lost groups (3):
      - Chimps, Pan
      - Hylobates, Pongo
      - Chimps, Homo, Pan

    Gained groups (3):
      + Chimps, Homo
      + Pan, Pongo
      + Hylobates, Pan, Pongo

    What both drawings agree on:
    ──┬── Pan
      ├── Chimps
      ├── Homo
      ├── Gorilla
      ├── Pongo
      └── Hylobates

    == Old line 2, new line 2 ==
    Unchanged: both drawings claim the same groups.
    Compared on 5 shared species.

    What both drawings agree on:
    ──┬──┬── Pan
      │  └── Mus
      ├── Bos
      └──┬── Sus
         └── Chimps

    == Old line 3, new line 3 ==
    Unchanged: both drawings claim the same groups.
    Compared on 4 shared species.

    Renamed species (1):
      Pan -> Chimps

    What both drawings agree on:
    ──┬── Chimps
      ├── Lion
      ├── Tiger
      └── Lynx

    """
  stderr = withheld("\"Pan=Chimps\"", "the trees at old:1 and new:1")
  with_tool(() => {
    expect run_on_articles(before, after, "--same Pan=Chimps")
      == CommandResult { exit_code: 1, stdout, stderr }
  })
}

test "renames that hand a name on apply to one pair, and are withheld from another" with scenarios {
  before = """
    \{\{clade|\{\{clade|Felis|Puma}}|Lynx|Panthera}}
    \{\{clade|\{\{clade|Felis|Lynx}}|Canis|Ursus|Phoca}}
    """
  after = """
    \{\{clade|\{\{clade|Lynx|Puma}}|Caracal|Panthera}}
    \{\{clade|\{\{clade|Felis|Lynx|Caracal}}|Canis|Ursus|Phoca}}
    """
  stdout = """
    == Old line 1, new line 1 ==
    Unchanged: both drawings claim the same groups.
    Compared on 4 shared species.

    Renamed species (2):
      Lynx -> Caracal
      Felis -> Lynx

    What both drawings agree on:
    ──┬──┬── Lynx
      │  └── Puma
      ├── Caracal
      └── Panthera

    == Old line 2, new line 2 ==
    Unchanged: both drawings claim the same groups.
    Compared on 5 shared species.

    Species only in the new drawing (1):
      Caracal

    What both drawings agree on:
    ──┬──┬── Felis
      │  └── Lynx
      ├── Canis
      ├── Ursus
      └── Phoca

    """
  stderr = withheld("\"Felis=Lynx\", \"Lynx=Caracal\"", "the trees at old:2 and new:2")
  with_tool(() => {
    expect run_on_articles(before, after, "--same Felis=Lynx --same Lynx=Caracal")
      == CommandResult { stdout, stderr }
  })
}

test "an inner name plays no part in pairing, though a rename may apply through it" with scenarios {
  before = `{{clade|a|b|x|y}}`
  after = `{{clade|x|y|z}}` + "\n" + `{{clade|b|label2=c|note|x|y}}`
  same = "--same a=b --same b=c"
  with_tool(() => {
    expect listed_under(run_on_articles(before, after, same), "Renamed species")
      == ["a -> b", "b -> c"]

    // These two tie, since a=b is withheld without the inner name c.
    rival = after.replace("|z", "|b")
    expect run_on_articles(before, rival, same).stdout.starts_with("== Old line 1, new line 1 ==")
  })
}

test "a tree that needs fewer renames chooses its partner first" with scenarios {
  before = """
    \{\{clade|\{\{clade|Pan|Homo}}|Gorilla|Pongo}}
    \{\{clade|\{\{clade|Pan|Homo}}|Gorilla|Orangs}}
    """
  after = """
    \{\{clade|\{\{clade|Chimps|Homo}}|Gorilla|Orangs}}
    \{\{clade|\{\{clade|Chimps|Homo}}|Gorilla|Pongo}}
    """
  stdout = """
    == Old line 1, new line 2 ==
    Unchanged: both drawings claim the same groups.
    Compared on 4 shared species.

    Renamed species (1):
      Pan -> Chimps

    What both drawings agree on:
    ──┬──┬── Chimps
      │  └── Homo
      ├── Gorilla
      └── Pongo

    == Old line 2, new line 1 ==
    Unchanged: both drawings claim the same groups.
    Compared on 4 shared species.

    Renamed species (1):
      Pan -> Chimps

    What both drawings agree on:
    ──┬──┬── Chimps
      │  └── Homo
      ├── Gorilla
      └── Orangs

    """
  with_tool(() => {
    expect run_on_articles(before, after, "--same Pan=Chimps --same Pongo=Orangs")
      == CommandResult { stdout }
  })
}

test "without --wiki, a rename that's withheld exits with 2" with scenarios {
  before = """
    --+--+--+-- Pan
      |  |  `-- Homo
      |  `-- Gorilla
      |-- Chimps
      `-- Pongo
    """
  after = """
    --+--+--+-- Chimps
      |  |  `-- Homo
      |  `-- Gorilla
      `-- Pongo
    """
  stderr = withheld("\"Pan=Chimps\"", "the drawings")
  with_tool(() => {
    expect run_on(before, after, "--same Pan=Chimps") == CommandResult { exit_code: 2, stderr }
  })
}

// Former names for some of these species. Each is one of `spare`, or is another's name now.
fn former_names(edit rng: random.Rng, species: [Text], spare: [Text]) -> Map<Text, Text> {
  chosen = species.filter(_ => rng.below(2) == 0)
  var choices = chosen + spare, former = Map<Text, Text>()
  rng.shuffle(edit choices)
  for at, name in chosen {
    if choices[at] != name { former[name] = choices[at] }
  }

  former
}

fn as_options(former: Map<Text, Text>) -> Text {
  former.map((name, was) => "--same {was}={name}").join(" ")
}

fn as_it_was(clade: Clade, former: Map<Text, Text>) -> Clade {
  branches = clade.branches.map(branch => as_it_was(branch, former))
  Clade { ..clade, name: former.get(clade.name) else clade.name, branches }
}

test "renamed tips and inner names compare as if both trees used the new names" (
  seed: Int,
  size: SpeciesCount,
  is_rooted: Bool,
) with scenarios {
  var rng = random.new(seed)
  before = random_clade(edit rng, size, "x")
  after = random_clade(edit rng, size, "y")
  new_names = Set.of(after.all().map(clade => clade.name))
  old_names = Set.of(before.all().map(clade => clade.name))
  shared = old_names.intersection(new_names)
    .keys()
    .filter(name => before.has_tip(name) or after.has_tip(name))
  chosen = former_names(edit rng, shared, ["a", "z"] + new_names.difference(old_names).keys())

  // A name that has gone to a new tip gets its rename withheld, so the species needs another.
  former = Map.of_pairs(chosen.map((name, was) => {
    (name, if after.has_tip(was) and not chosen.has(was) { "was{name}" } else { was })
  }))

  rows = former.keys().sorted().map(name => "\n  {former[name]} -> {name}")
  section = if rows.is_empty() { "" } else { "\n\nRenamed species ({rows.size}):{rows.join("")}" }
  options = if is_rooted { "--rooted" } else { "" }
  with_tool(() => {
    new_page = after.rows().join("\n")
    kept = run_on(before.rows().join("\n"), new_page, options)
    if chosen != former {
      refused = run_on(as_it_was(before, chosen).rows().join("\n"), new_page, as_options(chosen))
      expect refused.exit_code == 2 and refused.stderr.contains(": withheld from the drawings")
    }

    old_page = as_it_was(before, former).rows().join("\n")
    outcome = run_on(old_page, new_page, "{options} {as_options(former)}")
    expect outcome.exit_code == kept.exit_code
    expect outcome.stdout == kept.stdout.replace(" shared species.", " shared species.{section}")
  })
}

// Whether a name is handed on between species that some tree lacks, which gets renames withheld, or
// the former names make an old tree just like a new one, to which no rename then applies.
fn could_mislead(former: Map<Text, Text>, older: [Tree], newer: [Tree]) -> Bool {
  is_partial = former.any((name, was) => {
    former.has(was)
      and (older + newer).any(whole => not (whole.tips().has(name) and whole.tips().has(was)))
  })

  is_partial
    or older.any(before => newer.any(after => pairing.are_alike(before.renamed(former), after)))
}

test "an article's trees are paired and compared as if both trees used the new names" (seed: Int)
    with scenarios {
  var rng = random.new(seed)
  stock = List.filled_by(4, _ => {
    size = 3 + rng.below(3)
    random_tree(edit rng, size)
  })

  articles = List.filled_by(2, _ => {
    List.filled_by(1 + rng.below(5), _ => flipped(edit rng, one_of(edit rng, stock)))
  })

  tips = articles.map(trees => Set.of(trees.flat_map(whole => whole.tips())))
  var former = former_names(edit rng, tips[0].intersection(tips[1]).keys(), ["a", "z"])
  if could_mislead(former, articles[0], articles[1]) {
    former = Map.of(former.keys(), name => (name, "was{name}"))
  }

  unchanged = Map<Text, Text>()
  pages = [(articles[0], unchanged), (articles[0], former), (articles[1], unchanged)].map(
    ((trees, names)) => {
      // The same seed gives each tree the same lines.
      var layout = random.new(seed)
      trees.map(whole => as_template(edit layout, [as_it_was(unnamed(whole), names)])).join("\n")
    }
  )

  with_tool(() => {
    kept = run_on_articles(pages[0], pages[2])
    outcome = run_on_articles(pages[1], pages[2], "{as_options(former)}")
    expect (outcome.exit_code, outcome.stderr) == (kept.exit_code, "")

    // What's only in the old drawing is spelled as it was.
    expect without_sections(outcome, ["Renamed species", only_in_old]).stdout
      == without_sections(kept, [only_in_old]).stdout
  })
}

// Options that give some of these names to others among them, as no editor would.
fn any_renames(edit rng: random.Rng, names: [Text]) -> Text {
  var others = copy names, former = Map<Text, Text>()
  rng.shuffle(edit others)
  for at, name in names {
    if others[at] != name and rng.below(3) > 0 { former[name] = others[at] }
  }

  as_options(former)
}

test "whatever is renamed, new prose and a new order leave each tree with itself" (seed: Int)
    with scenarios {
  var rng = random.new(seed)
  clades = List.filled_by(1 + rng.below(5), _ => {
    size = 3 + rng.below(3)
    random_clade(edit rng, size, "x")
  })

  names = Set.of(clades.flat_map(clade => clade.all().map(part => part.name))).keys()
  same = any_renames(edit rng, names)
  var trees = clades.map(clade => as_template(edit rng, [clade]))
  before = trees.join("\n")
  rng.shuffle(edit trees)
  after = trees.join(prose(edit rng))
  with_tool(() => {
    outcome = run_on_articles(before, after, "--rooted {same}")
    expect outcome.stdout.count("\nUnchanged:") == trees.size
    expect outcome == run_on_articles(before, after, "--rooted")
  })
}

test "whatever is renamed, a tip whose name is on the other tree isn't left out" (
  seed: Int,
  size: SpeciesCount,
) with scenarios {
  var rng = random.new(seed)
  trees = [random_clade(edit rng, size, "x"), random_clade(edit rng, size, "y")]
  names = trees.map(clade => Set.of(clade.all().map(part => part.name)))
  shared = names[0].intersection(names[1]).keys()
  same = any_renames(edit rng, shared)
  pages = trees.map(clade => "<pre>\n{clade.rows().join("\n")}\n</pre>")
  with_tool(() => {
    for mode in ["", "--wiki"] {
      outcome = run_on(pages[0], pages[1], "{mode} {same}")
      left_out = listed_under(outcome, only_in_old) + listed_under(outcome, only_in_new)
      expect not shared.any(name => left_out.has(name))
    }
  })
}
