// Words a comparison for a reviewer, and prints it.
import io
import ./comparison { Comparison, Verdict }
import ./drawing { Drawing }
import ./inner_names
import ./messages { Trouble }
import ./moves { Move }
import ./picture
import ./renames { Matched, Renamed }
import ./tree { Group, Species }

table headline(verdict: Verdict) -> Str {
  :same     => "Unchanged: both drawings claim the same groups."
  :rerooted => "Rerooted: the branches join up as before, and only the root has moved."
  :changed  => "Changed: the drawings claim different relationships."
}

type Report { spellings: read Map<Species, Text>, text: Text = "" }

pub fn write(found: Comparison, before: Matched, after: Drawing) -> Text {
  spellings = spellings_of(before.drawing, after)
  var report = Report { spellings }
  report.text.add("{headline(found.verdict())}\n")
  report.text.add("Compared on {found.shared.size.with_commas()} shared species.\n")
  report.add_renamed(before.renamed)
  report.add_species("Species only in the old drawing", found.lost.species)
  report.add_species("Species only in the new drawing", found.gained.species)
  report.add_moves(moves.likely_moves(found))
  report.add_groups("Lost groups", "-", found.lost.groups)
  report.add_groups("Gained groups", "+", found.gained.groups)
  report.add_groups("Groups lost only by moving the root", "-", found.lost.root_groups)
  report.add_groups("Groups gained only by moving the root", "+", found.gained.root_groups)
  report.text.add("\nWhat both drawings agree on:\n")
  report.text + picture.draw(found.agreement, spellings)
}

pub fn print(text: Str) {
  io.write_stdout(text) catch e { fail Trouble { message: messages.incomplete_report(e) } }
}

// A species is shown as the new drawing spells it, if it's a species there.
fn spellings_of(before: Drawing, after: Drawing) -> Map<Species, Text> {
  var spellings = copy before.spellings
  for species, name in after.spellings { spellings[species] = name }
  for name in inner_names.shared(after, before) { spellings[name.species] = name.spelling }
  spellings
}

fn Report.add_renamed(edit self, renamed: [Renamed]) {
  in_order = renamed.sorted_by(one => one.species[..])
  @add_section("Renamed species", in_order.map(one => "{quoted(one.was)} -> {@name(one.species)}"))
}

fn Report.add_species(edit self, title: Str, listed: [Species]) {
  @add_section(title, listed.map(species => @name(species)))
}

fn Report.add_moves(edit self, moved: [Move]) {
  lines = moved.map(move => {
    others = move.alternatives.map(species => @name(species)).join(" or ")
    if others.is_empty() {
      @name(move.species)
    } else {
      "{@name(move.species)} (or equally {others})"
    }
  })

  @add_section("Likely moved species", lines)
}

fn Report.add_groups(edit self, title: Str, sign: Str, groups: [Group]) {
  smallest_first = groups.sorted_by(group => group.size)
  @add_section(title, smallest_first.map(group => "{sign} {@names(group)}"))
}

fn Report.add_section(edit self, title: Str, lines: [Text]) {
  if lines.is_empty() { return }
  @text.add("\n{title} ({lines.size.with_commas()}):\n")
  for line in lines { @text.add("  {line}\n") }
}

fn Report.names(self, listed: [Species]) -> Text {
  listed.map(species => @name(species)).join(", ")
}

fn Report.name(self, species: Species) -> Text { quoted(@spellings[species]) }

// A name with a comma is quoted, or it would read as two.
fn quoted(name: Str) -> Text {
  if name.contains(",") { "\"{name}\"" } else { name }
}
