// Reads the --same options, and decides which of them apply to two trees.
import ./marks
import ./names
import ./tracing { Drawing }
import ./tree { Species }

pub table Problem | message: Str {
  malformed       | "expected two different names with one = between them"
  old_name_twice  | "an earlier --same has this old name"
  new_name_twice  | "an earlier --same has this new name"
  not_in_old      | "the old name is on no readable tree of the old file"
  not_in_new      | "the new name is on no readable tree of the new file"
}

pub data Refused { value: Text, problem: Problem }

// Both maps go by the old name.
pub type Renames {
  pub readonly new_names: Map<Species, Species>,
  values: Map<Species, Text>,  // As they were typed.
}

pub fn Renames.new(values: [Text]) -> Renames {
  var new_names = Map<Species, Species>(), typed = Map<Species, Text>(), taken = Set<Species>()
  for value in values {
    (old_name, new_name) = two_names(value) else fail Refused { value, problem: :malformed }
    if new_names.has(old_name) { fail Refused { value, problem: :old_name_twice } }
    if not taken.add(new_name) { fail Refused { value, problem: :new_name_twice } }
    new_names[old_name] = new_name
    typed[old_name] = value
  }

  Renames { new_names, values: typed }
}

fn two_names(value: Str) -> (Species, Species)? {
  [left, right] = value.split('=').list() else return none
  (old_name, new_name) = (try species_named(left), try species_named(right))
  if old_name == new_name { none } else { (old_name, new_name) }
}

fn species_named(label: Str) -> Species? {
  var visible = ""
  for character in marks.visible_characters(label) { visible.push_char(character) }
  names.species(names.plain(visible))
}

// Each set has the names on all of a file's trees.
pub fn Renames.refuse_missing(self, in_old: Set<Species>, in_new: Set<Species>) {
  for old_name, new_name in @new_names {
    value = @values[old_name]
    if not in_old.has(old_name) { fail Refused { value, problem: :not_in_old } }
    if not in_new.has(new_name) { fail Refused { value, problem: :not_in_new } }
  }
}

// The renames that give these drawings a shared species. Applying any other could only part a name
// that both of them still use.
pub fn Renames.between(self, before: Drawing, after: Drawing) -> Map<Species, Species> {
  (in_old, in_new) = (before.names(), after.names())
  @new_names.filter((old_name, new_name) => {
    (before.spellings.has(old_name) and in_new.has(new_name))
      or (in_old.has(old_name) and after.spellings.has(new_name))
  })
}

// The keys that an old tree's species need, to match the new tree's under these renames.
//
// A species whose name has gone to another gets a line break after its key. No name has one, so it
// matches nothing, and still sorts by its name.
pub fn new_keys(applied: Map<Species, Species>) -> Map<Species, Species> {
  var keys = Map<Species, Species>()
  for _, new_name in applied { keys[new_name] = "{new_name}\n" }
  for old_name, new_name in applied { keys[old_name] = new_name }
  keys
}
