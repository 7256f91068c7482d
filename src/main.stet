// cladediff [--rooted] OLD NEW
import cli
import io
import system
import ./comparison { Verdict }
import ./inner_names
import ./moves
import ./report
import ./tracing { Drawing, Place }
import ./tree { Species, Tree, has_no_repeats, tips_of }

// Some of the comparison's claims are only about trees with no species at two tips. It gets no
// others.
claim before comparison.compare(before, after, _) {
  has_no_repeats(before) and has_no_repeats(after)
}

// Compares two evolutionary trees that are drawn sideways in text. Exits with 0 if the branches
// were only flipped, reordered or rerooted, 1 if the relationships changed, and 2 if it can't tell.
data Options {
  before: cli.File,  // the drawing before the edit
  after: cli.File,   // the drawing after the edit
  rooted: Bool,      // count a new root as a change
}

Options is cli.Cli { before as "OLD", after as "NEW" }

type Trouble { message: Text }

const trouble_exit_code: u8 = 2

table exit_code(verdict: Verdict) -> u8 {
  :same or :rerooted => 0
  :changed           => 1
}

fn location(file: cli.File, place: Place) -> Text { "{file}:{place.line}:{place.column}" }

fn located(file: cli.File, place: Place, message: Str) -> Text {
  "{location(file, place)}: {message}"
}

fn load(file: cli.File) -> Drawing {
  claim if succeeds { warn.calls.size == result.stray_text.size }

  contents = io.reader(file.path()).read_all() catch e { fail Trouble { message: e.unquoted() } }
  text = contents.utf8() else fail Trouble { message: "{file}: the text isn't UTF-8" }
  drawing = tracing.read_drawing(text) catch e {
    fail Trouble { message: located(file, e.place, e.problem.message()) }
  }

  for stray in drawing.stray_text {
    warn(located(file, stray.place, "ignored \"{stray.text}\", since no line leads to it"))
  }

  drawing
}

fn warn(message: Str) { Log.line("cladediff: {system.unquoted_line(message)}") }

fn tree_to_compare(file: cli.File, own: Drawing, other: Drawing) -> Tree {
  inner_names.as_tips(own, other) catch e {
    reason = match e.reason {
      :also_at(place) => "is an inner name twice: here and at {location(file, place)}"
      :holds_shared(name) => "here it's an inner name with the shared species \"{name}\" beyond it"
    }

    message = "\"{e.name.spelling}\" is a tip in the other drawing, but {reason}"
    fail Trouble { message: located(file, e.name.place, message) }
  }
}

fn run(options: Options) -> Verdict {
  // The verdict is the comparison's, and the root is fixed exactly when that's asked for.
  claim before comparison.compare(_, _, asked) { (asked == :fixed) == options.rooted }
  claim if succeeds {
    last comparison.compare returned outcome and result == outcome.verdict()
  }

  // What's compared is the old file's tree with the new file's, in that order.
  claim before comparison.compare(first, second, _) {
    any load(old_file) returned older {
      any load(new_file) returned newer {
        old_file == options.before
          and new_file == options.after
          and inner_names.as_tips(older, newer) returns old_tree
          and old_tree == first
          and inner_names.as_tips(newer, older) returns new_tree
          and new_tree == second
      }
    }
  }

  // No verdict leaves out a species that's at a tip of one drawing, and anywhere in the other.
  claim if succeeds {
    last comparison.compare returned outcome and every load returned one {
      every load returned other {
        if one != other {
          every species: Species {
            if tips_of(one.tree).has(species) and other.shows(species) {
              outcome.shared.has(species)
            }
          }
        }
      }
    }
  }

  before = load(options.before)
  after = load(options.after)
  tree_before = tree_to_compare(options.before, before, after)
  tree_after = tree_to_compare(options.after, after, before)
  root: comparison.Root = if options.rooted { :fixed } else { :movable }
  found = comparison.compare(tree_before, tree_after, root) catch e {
    needed = comparison.min_shared_species
    fail Trouble {
      message: "the drawings share {e.count} species, and it takes {needed} to compare them",
    }
  }

  var spellings = copy before.spellings
  for species, name in after.spellings { spellings[species] = name }
  for name in inner_names.shared(after, before) { spellings[name.species] = name.spelling }
  text = report.write(found, moves.likely_moves(found), spellings)
  io.write_stdout(text) catch e {
    fail Trouble { message: "the report is incomplete: {e.text()}" }
  }

  found.verdict()
}

fn main() -> u8 {
  claim run called or cli.read failed _
  claim every run returned outcome {
    result == if outcome == :changed { 1 } else { 0 }
  }

  claim if run failed _ { result == 2 }

  options = cli.read<Options>("cladediff") catch e { return cli.report(e) }
  verdict = run(options) catch e {
    warn(e.message)
    return trouble_exit_code
  }

  exit_code(verdict)
}
