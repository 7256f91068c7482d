// Reads the --same options, and decides which of them apply to two trees.
import ./drawing { Drawing }
import ./marks
import ./names
import ./tree { Species, key_of, tips_of }

pub table Problem | message: Str {
  malformed       | "expected two different names with one = between them"
  old_name_twice  | "an earlier --same has this old name"
  new_name_twice  | "an earlier --same has this new name"
  not_in_old      | "the old name is on no readable tree of the old file"
  not_in_new      | "the new name is on no readable tree of the new file"
}

pub data Refused { value: Text, problem: Problem }

// The new name for each old one.
pub type NewNames = Map<Species, Species>

pub type Renames {
  pub readonly new_names: NewNames,
  pub readonly values: Map<Species, Text>,  // As they were typed, by the old name.
}

pub const no_renames = Renames { new_names: Map(), values: Map() }

pub fn Renames.new(values: [Text]) -> Renames {
  claim if succeeds { result.new_names.size == values.size }

  var new_names = NewNames(), typed = Map<Species, Text>(), taken = Set<Species>()
  for value in values {
    (old_name, new_name) = two_names(value) else fail Refused { value, problem: :malformed }
    if new_names.has(old_name) { fail Refused { value, problem: :old_name_twice } }
    if not taken.add(new_name) { fail Refused { value, problem: :new_name_twice } }
    new_names[old_name] = new_name
    typed[old_name] = value
  }

  Renames { new_names, values: typed }
}

fn two_names(value: Str) -> (Species, Species)? {
  [left, right] = value.split('=').list() else return none
  (old_name, new_name) = (try species_named(left), try species_named(right))
  if old_name == new_name { none } else { (old_name, new_name) }
}

fn species_named(label: Str) -> Species? {
  var visible = ""
  for character in marks.visible_characters(label) { visible.push_char(character) }
  names.species(names.plain(visible))
}

// Each set has the names on all of a file's trees.
pub fn Renames.refuse_missing(self, in_old: Set<Species>, in_new: Set<Species>) {
  claim succeeds
    == every old_name, new_name in @new_names { in_old.has(old_name) and in_new.has(new_name) }

  for old_name, new_name in @new_names {
    value = @values[old_name]
    if not in_old.has(old_name) { fail Refused { value, problem: :not_in_old } }
    if not in_new.has(new_name) { fail Refused { value, problem: :not_in_new } }
  }
}

// Whether one name is at a tip of its drawing, and the other is anywhere in its own.
pub spec fn meet(before: Drawing, old_name: Species, after: Drawing, new_name: Species) -> Bool {
  (tips_of(before.tree).has(old_name) and after.shows(new_name))
    or (before.shows(old_name) and tips_of(after.tree).has(new_name))
}

// A shared species, and how the old drawing spells it.
pub data Renamed { species: Species, was: Text }

// An old drawing whose keys match a new one's.
pub data Matched { drawing: Drawing, renamed: List<Renamed>, withheld: NewNames }

pub fn Renames.matched(self, before: Drawing, after: Drawing) -> Matched {
  claim if @new_names.is_empty() { result.drawing == before and result.renamed.is_empty() }

  // Each rename that the drawings allow is withheld, or else makes a shared species and is listed.
  claim every old_name, new_name in @new_names {
    if meet(before, old_name, after, new_name) and not result.withheld.has(old_name) {
      meet(result.drawing, new_name, after, new_name)
    }
  }

  claim every species: Species {
    (any row in result.renamed { row.species == species }) == any old_name, new_name in @new_names {
      new_name == species
        and meet(before, old_name, after, new_name)
        and not result.withheld.has(old_name)
    }
  }

  // It's only withheld if the drawings allow it, and one of its names is at a tip of the wrong
  // tree.
  claim every old_name, new_name in @new_names {
    if result.withheld.has(old_name) {
      meet(before, old_name, after, new_name)
        and (tips_of(after.tree).has(old_name) or tips_of(before.tree).has(new_name))
    }
  }

  // A name that the drawings shared is still shared, unless it's shared under its new name.
  claim every name: Species {
    if meet(before, name, after, name) {
      meet(result.drawing, name, after, name)
        or (@new_names.has(name)
          and meet(before, name, after, @new_names[name])
          and not result.withheld.has(name))
    }
  }

  // Each tip whose name is on the other tree still has a match there.
  claim tips_of(result.drawing.tree).size == tips_of(before.tree).size
  claim every at, tip in tips_of(before.tree) {
    if after.shows(tip) { after.shows(tips_of(result.drawing.tree)[at]) }
  }

  claim every tip in tips_of(after.tree) {
    if before.shows(tip) { result.drawing.shows(tip) }
  }

  // A tip keeps its name, or takes its new one.
  claim every at, tip in tips_of(before.tree) {
    key = tips_of(result.drawing.tree)[at]
    key == tip or @new_names.get(tip) == some(key)
  }

  (on_old, on_new) = (names_of(before), names_of(after))
  applied = applied_to(on_old, on_new, @new_names)
  withheld = @new_names.filter((old_name, new_name) => {
    is_offered(on_old, old_name, on_new, new_name) and not applied.has(old_name)
  })

  prove every old_name, new_name in applied {
    @new_names.get(old_name) == some(new_name) and meet(before, old_name, after, new_name)
  }

  prove every old_name, new_name in @new_names {
    (applied.get(old_name) == some(new_name))
      == (meet(before, old_name, after, new_name) and not withheld.has(old_name))
  }

  prove every _, new_name in applied {
    if tips_of(before.tree).has(new_name) { applied.has(new_name) }
  }

  prove every old_name, _ in applied {
    if tips_of(after.tree).has(old_name) {
      any _, taken in applied { taken == old_name }
    }
  }

  keys = new_keys(applied)
  drawing = before.renamed(keys)
  prove every _, new_name in applied { meet(drawing, new_name, after, new_name) }
  prove every tip in tips_of(before.tree) { applied.has(tip) or not keys.has(tip) }
  spellings = before.names()
  Matched {
    drawing,
    renamed: applied.map((old_name, species) => Renamed { species, was: spellings[old_name] }),
    withheld,
  }
}

// The names on a tree.
pub data Names { tips: Set<Species>, inner: Set<Species> = Set() }

fn Names.has(self, name: Species) -> Bool { @tips.has(name) or @inner.has(name) }

fn names_of(drawing: Drawing) -> Names {
  claim every name: Species { result.tips.has(name) == tips_of(drawing.tree).has(name) }
  claim every name: Species { result.has(name) == drawing.shows(name) }

  Names {
    tips: Set.of(drawing.tree.tips()),
    inner: Set.of(drawing.inner_names.map(name => name.species)),
  }
}

// The renames that apply to two trees, both in pairing them and in comparing them.
pub fn applied_to(before: Names, after: Names, new_names: NewNames) -> NewNames {
  claim every old_name, new_name in result { new_names.get(old_name) == some(new_name) }
  claim every old_name, new_name in new_names {
    result.has(old_name)
      == (is_offered(before, old_name, after, new_name)
        and not clashes(old_name, new_name, result, before.tips, after.tips))
  }

  offered = new_names.filter((old_name, new_name) => is_offered(before, old_name, after, new_name))
  without_clashes(offered, before.tips, after.tips)
}

// Whether a rename would give two trees a shared species. Applying any other could only part a name
// that both of them still use.
fn is_offered(before: Names, old_name: Species, after: Names, new_name: Species) -> Bool {
  (before.tips.has(old_name) and after.has(new_name))
    or (before.inner.has(old_name) and after.tips.has(new_name))
}

// Whether a rename would leave a tip with one of its names, that no applied rename takes.
spec fn clashes(
  old_name: Species,
  new_name: Species,
  applied: NewNames,
  old_tips: Set<Species>,
  new_tips: Set<Species>,
) -> Bool {
  (new_tips.has(old_name) and not any _, taken in applied { taken == old_name })
    or (old_tips.has(new_name) and not applied.has(new_name))
}

// Withholding one rename can leave a tip that the next clashes with. A swap is kept whole.
fn without_clashes(
  take offered: NewNames,
  old_tips: Set<Species>,
  new_tips: Set<Species>,
) -> NewNames {
  claim every old_name, new_name in result { (old offered).get(old_name) == some(new_name) }
  claim every old_name, new_name in old offered {
    result.has(old_name) == not clashes(old_name, new_name, result, old_tips, new_tips)
  }

  var applied = offered
  loop {
    invariant every old_name, new_name in applied { (old offered).get(old_name) == some(new_name) }
    invariant every old_name, new_name in old offered {
      applied.has(old_name) or clashes(old_name, new_name, applied, old_tips, new_tips)
    }

    taken = Set.of(applied.values())
    kept = applied.filter((old_name, new_name) => {
      (taken.has(old_name) or not new_tips.has(old_name))
        and (applied.has(new_name) or not old_tips.has(new_name))
    })

    if kept.size == applied.size { return applied }
    applied = kept
  }
}

// The keys that an old tree's species need, to match the new tree's under these renames.
//
// A species whose name has gone to another gets a line break after its key. No name has one, so it
// matches nothing.
fn new_keys(applied: NewNames) -> Map<Species, Species> {
  claim every old_name, new_name in applied { key_of(old_name, result) == new_name }
  claim every species: Species {
    if result.has(species) {
      applied.has(species) or any _, new_name in applied { new_name == species }
    }
  }

  claim if applied.is_empty() { result.is_empty() }

  var keys = Map<Species, Species>()
  for _, new_name in applied { keys[new_name] = "{new_name}\n" }
  for old_name, new_name in applied { keys[old_name] = new_name }
  keys
}
