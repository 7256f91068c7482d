// Words the warnings, and the reasons why there's no verdict.
import cli
import io
import system
import ./comparison { TooFewShared, min_shared_species }
import ./drawing { StrayText }
import ./inner_names { Unplaceable }
import ./options { Options }
import ./refusal { Place, Refusal }
import ./renames { NewNames, Renames }

// It ends the run with no verdict.
pub data Trouble { message: Text }

pub fn warn(message: Str) { Log.line("cladediff: {system.unquoted_line(message)}") }

fn location(file: cli.File, place: Place) -> Text { "{file}:{place.line}:{place.column}" }

pub fn not_utf8(file: cli.File) -> Text { "{file}: the text isn't UTF-8" }

pub fn incomplete_report(cause: io.Error) -> Text { "the report is incomplete: {cause.text()}" }

pub fn refused(file: cli.File, refusal: Refusal) -> Text {
  "{location(file, refusal.place)}: {refusal.problem.message()}"
}

pub fn ignored(file: cli.File, stray: StrayText) -> Text {
  "{location(file, stray.place)}: ignored \"{stray.text}\", since no line leads to it"
}

pub fn skipped(file: cli.File, refusal: Refusal, line: Int) -> Text {
  "{refused(file, refusal)}; skipped the tree at line {line}, which is the same in both articles"
}

pub fn no_readable_tree(file: cli.File) -> Text { "{file}: the article has no readable tree" }

pub fn moved_by_markup(options: Options, old_line: Int, new_line: Int) -> Text {
  cause = "only markup tells this drawing from the one at {options.before}:{old_line}"
  "{options.after}:{new_line}: {cause}, but it traces as another tree"
}

pub fn wrong_rename(wrong: renames.Refused) -> Text {
  "--same \"{wrong.value}\": {wrong.problem.message}"
}

pub fn unplaceable(file: cli.File, inner: Unplaceable) -> Text {
  reason = match inner.reason {
    :also_at(place) => "is an inner name twice: here and at {location(file, place)}"
    :holds_shared(name) => "here it's an inner name with the shared species \"{name}\" beyond it"
  }

  fact = "\"{inner.name.spelling}\" is a tip in the other drawing"
  "{location(file, inner.name.place)}: {fact}, but {reason}"
}

// A message about two trees calls them by one of these subjects.
pub const the_drawings = "the drawings"

pub fn the_trees_at(options: Options, old_line: Int, new_line: Int) -> Text {
  "the trees at {options.before}:{old_line} and {options.after}:{new_line}"
}

pub fn withheld(subject: Str, same: Renames, left_out: NewNames) -> Text {
  values = left_out.map((old_name, _) => "\"{same.values[old_name]}\"").join(", ")
  reason = "the new tree has the old name at a tip, or the old tree the new name"
  "--same {values}: withheld from {subject}, since {reason}"
}

pub fn too_few_shared(subject: Str, shared: TooFewShared) -> Text {
  "{subject} share {shared.count} species, and it takes {min_shared_species} to compare them"
}
