// Reads the files and the renames that the command line gives.
import cli
import io
import ./article { Figure }
import ./drawing { Drawing }
import ./messages { Trouble, warn }
import ./options { Options }
import ./renames { Renames }
import ./tracing
import ./tree { Species }

fn read_text(file: cli.File) -> Text {
  contents = io.reader(file.path()).read_all() catch e { fail Trouble { message: e.unquoted() } }
  contents.into_text() else fail Trouble { message: messages.not_utf8(file) }
}

pub fn load_drawing(file: cli.File) -> Drawing {
  claim if succeeds { warn.calls.size == result.stray_text.size }

  text = read_text(file)
  drawing = tracing.read_drawing(text) catch e {
    fail Trouble { message: messages.refused(file, e) }
  }

  warn_of_strays(file, drawing)
  drawing
}

pub fn warn_of_strays(file: cli.File, drawing: Drawing) {
  claim warn.calls.size == drawing.stray_text.size

  for stray in drawing.stray_text { warn(messages.ignored(file, stray)) }
}

pub fn load_article(file: cli.File) -> List<Figure> {
  text = read_text(file)
  article.figures(text) catch e { fail Trouble { message: messages.refused(file, e) } }
}

pub fn read_renames(options: Options) -> Renames {
  claim if succeeds { result.new_names.size == options.same.size }

  Renames(options.same.map(value => value.text())) catch e {
    fail Trouble { message: messages.wrong_rename(e) }
  }
}

// Each set has the names on all of a file's readable trees.
pub fn refuse_missing_names(same: Renames, in_old: Set<Species>, in_new: Set<Species>) {
  same.refuse_missing(in_old, in_new) catch e { fail Trouble { message: messages.wrong_rename(e) } }
}
