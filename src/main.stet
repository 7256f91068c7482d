// cladediff [--rooted] [--wiki] [--same OLDNAME=NEWNAME]... OLD NEW
import cli
import io
import ./article { Figure }
import ./comparison { Verdict }
import ./drawing { Drawing }
import ./inner_names
import ./messages { Trouble, warn }
import ./moves
import ./options { Options }
import ./pairing
import ./refusal { Refusal }
import ./renames { Matched, Renames }
import ./report
import ./tracing
import ./tree { Species, Tree, has_no_repeats, tips_of }

// Some of the comparison's claims are only about trees with no species at two tips. It gets no
// others.
claim before comparison.compare(before, after, _) {
  has_no_repeats(before) and has_no_repeats(after)
}

const trouble_exit_code: u8 = 2

table exit_code(verdict: Verdict) -> u8 {
  :same or :rerooted => 0
  :changed           => 1
}

fn read_text(file: cli.File) -> Text {
  contents = io.reader(file.path()).read_all() catch e { fail Trouble { message: e.unquoted() } }
  contents.into_text() else fail Trouble { message: messages.not_utf8(file) }
}

fn load(file: cli.File) -> Drawing {
  claim if succeeds { warn.calls.size == result.stray_text.size }

  text = read_text(file)
  drawing = tracing.read_drawing(text) catch e {
    fail Trouble { message: messages.refused(file, e) }
  }

  warn_of_strays(file, drawing)
  drawing
}

fn warn_of_strays(file: cli.File, drawing: Drawing) {
  claim warn.calls.size == drawing.stray_text.size

  for stray in drawing.stray_text { warn(messages.ignored(file, stray)) }
}

fn names_on(drawing: Drawing) -> Set<Species> { Set.of(drawing.names().keys()) }

fn read_renames(options: Options) -> Renames {
  claim if succeeds { result.new_names.size == options.same.size }

  Renames(options.same.map(value => value.text())) catch e {
    fail Trouble { message: messages.wrong_rename(e) }
  }
}

fn tree_to_compare(file: cli.File, own: Drawing, other: Drawing) -> Tree {
  inner_names.as_tips(own, other) catch e {
    fail Trouble { message: messages.unplaceable(file, e) }
  }
}

data Judgment { verdict: Verdict, report: Text }

// `subject` is what a message calls the two drawings.
fn judge(
  options: Options,
  same: Renames,
  drawn: Drawing,
  after: Drawing,
  subject: Str,
) -> Judgment {
  // A rename is compared whenever one of its names is a tip, and the other is on its own tree.
  // With --wiki it may be withheld instead, with a warning, if one is at a tip of the wrong tree.
  claim if succeeds {
    last comparison.compare returned outcome and every old_name, new_name in same.new_names {
      if renames.meet(drawn, old_name, after, new_name) and not outcome.shared.has(new_name) {
        options.wiki
          and warn called
          and (tips_of(after.tree).has(old_name) or tips_of(drawn.tree).has(new_name))
      }
    }
  }

  // So is a name that both drawings have, if only under its new name.
  claim if succeeds {
    last comparison.compare returned outcome and every name: Species {
      if renames.meet(drawn, name, after, name) {
        outcome.shared.has(name)
          or (same.new_names.has(name) and outcome.shared.has(same.new_names[name]))
      }
    }
  }

  // Each tip whose name is on the other tree is itself compared. No namesake stands in for it.
  claim if succeeds {
    last comparison.compare returned outcome and every at, tip in tips_of(drawn.tree) {
      if after.shows(tip) {
        outcome.shared.has(tips_of(same.matched(drawn, after).drawing.tree)[at])
      }
    }
  }

  claim if succeeds {
    last comparison.compare returned outcome and every tip in tips_of(after.tree) {
      if drawn.shows(tip) { outcome.shared.has(tip) }
    }
  }

  Matched { drawing: before, renamed, withheld } = same.matched(drawn, after)
  if not withheld.is_empty() {
    message = messages.withheld(subject, same, withheld)
    if not options.wiki { fail Trouble { message } }
    warn(message)
  }

  tree_before = tree_to_compare(options.before, before, after)
  tree_after = tree_to_compare(options.after, after, before)
  root: comparison.Root = if options.rooted { :fixed } else { :movable }
  found = comparison.compare(tree_before, tree_after, root) catch e {
    fail Trouble { message: messages.too_few_shared(subject, e) }
  }

  prove every name: Species {
    if renames.meet(before, name, after, name) { found.shared.has(name) }
  }

  prove every at, tip in tips_of(drawn.tree) {
    if after.shows(tip) { found.shared.has(tips_of(before.tree)[at]) }
  }

  var spellings = copy before.spellings
  for species, name in after.spellings { spellings[species] = name }
  for name in inner_names.shared(after, before) { spellings[name.species] = name.spelling }
  text = report.write(found, renamed, moves.likely_moves(found), spellings)
  Judgment { verdict: found.verdict(), report: text }
}

fn print(text: Str) {
  io.write_stdout(text) catch e { fail Trouble { message: messages.incomplete_report(e) } }
}

fn run(options: Options) -> Verdict {
  // The verdict is the comparison's, and the root is fixed exactly when that's asked for.
  claim before comparison.compare(_, _, asked) { (asked == :fixed) == options.rooted }
  claim if succeeds {
    last comparison.compare returned outcome and result == outcome.verdict()
  }

  // What's compared is the old file's tree with the new file's, in that order.
  claim before comparison.compare(first, second, _) {
    any load(old_file) returned older {
      any load(new_file) returned newer {
        old_file == options.before
          and new_file == options.after
          and last read_renames returned given
          and inner_names.as_tips(given.matched(older, newer).drawing, newer) returns old_tree
          and old_tree == first
          and inner_names.as_tips(newer, given.matched(older, newer).drawing) returns new_tree
          and new_tree == second
      }
    }
  }

  // No verdict leaves out a species that's at a tip of one drawing, and anywhere in the other.
  // If it's an OLDNAME, it may be compared under its new name.
  claim if succeeds {
    last read_renames returned given
      and last comparison.compare returned outcome
      and every load returned one {
        every load returned other {
          if one != other {
            every species: Species {
              if tips_of(one.tree).has(species) and other.shows(species) {
                outcome.shared.has(species)
                  or (given.new_names.has(species) and outcome.shared.has(given.new_names[species]))
              }
            }
          }
        }
      }
  }

  same = read_renames(options)
  before = load(options.before)
  after = load(options.after)
  same.refuse_missing(names_on(before), names_on(after)) catch e {
    fail Trouble { message: messages.wrong_rename(e) }
  }

  judgment = judge(options, same, before, after, messages.the_drawings)
  print(judgment.report)
  judgment.verdict
}

// A tree of an article, and the line where it opens.
data Readable { line: Int, drawing: Drawing }

fn names_in(trees: [Readable]) -> Set<Species> {
  Set.of(trees.flat_map(one => one.drawing.names().keys()))
}

fn load_article(file: cli.File) -> List<Figure> {
  text = read_text(file)
  article.figures(text) catch e { fail Trouble { message: messages.refused(file, e) } }
}

spec fn warnings_due(figure: Figure) -> Int {
  if figure.reading is :readable(drawing) { drawing.stray_text.size } else { 1 }
}

fn readable_trees(file: cli.File, own: [Figure], other: [Figure]) -> List<Readable> {
  // Each tree is kept, or else is unreadable and gets a warning.
  claim if succeeds {
    result.size == own.count(figure => figure.reading is :readable(_))
  }

  claim if succeeds { result.size + warn_of_skip.calls.size == own.size }
  claim if succeeds { warn.calls.size == own.sum(figure => warnings_due(figure)) }

  unreadable = other.filter(figure => figure.reading is :unreadable(_))
  excused = Set.of(unreadable.map(figure => figure.written))
  var trees = List<Readable>()
  for at, figure in own {
    invariant warn.calls.size == own[..at].sum(done => warnings_due(done))

    match figure.reading {
      :readable(drawing) => {
        warn_of_strays(file, drawing)
        trees.push(Readable { line: figure.place.line, drawing })
      }
      :unreadable(refusal) => {
        if not excused.has(figure.written) {
          fail Trouble { message: messages.refused(file, refusal) }
        }

        warn_of_skip(file, refusal, figure.place.line)
      }
    }
  }

  trees
}

fn warn_of_skip(file: cli.File, refusal: Refusal, line: Int) {
  warn(messages.skipped(file, refusal, line))
}

// The verdict is Changed if any pair's is.
fn run_wiki(options: Options) -> Verdict {
  claim before comparison.compare(_, _, asked) { (asked == :fixed) == options.rooted }
  claim if succeeds {
    (result == :changed)
      == any comparison.compare returned outcome { outcome.verdict() == :changed }
  }

  // Nothing is printed until every pair has a verdict.
  claim before print(_) {
    last pairing.pair_up returned paired
      and judge.calls.size == paired.pairs.size
      and judge never failed _
  }

  same = read_renames(options)
  var old_figures = load_article(options.before), new_figures = load_article(options.after)
  small = article.small_in_both(old_figures, new_figures)
  article.refuse_small(edit old_figures, small)
  article.refuse_small(edit new_figures, small)

  older = readable_trees(options.before, old_figures, new_figures)
  newer = readable_trees(options.after, new_figures, old_figures)
  if older.is_empty() or newer.is_empty() {
    file = if older.is_empty() { options.before } else { options.after }
    fail Trouble { message: messages.no_readable_tree(file) }
  }

  same.refuse_missing(names_in(older), names_in(newer)) catch e {
    fail Trouble { message: messages.wrong_rename(e) }
  }

  if article.moved_by_markup(old_figures, new_figures) is some((old_line, new_line)) {
    fail Trouble { message: messages.moved_by_markup(options, old_line, new_line) }
  }

  paired = pairing.pair_up(
    older.map(one => one.drawing.tree),
    newer.map(one => one.drawing.tree),
    same.new_names,
  )
  var sections = List<Text>(), has_changed = false
  for pair in paired.pairs {
    invariant has_changed
      == any comparison.compare returned outcome { outcome.verdict() == :changed }

    (before, after) = (older[pair.before], newer[pair.after])
    subject = messages.the_trees_at(options, before.line, after.line)
    judgment = judge(options, pair.renames_from(same), before.drawing, after.drawing, subject)
    sections.push("== Old line {before.line}, new line {after.line} ==\n{judgment.report}")
    if judgment.verdict == :changed { has_changed = true }
  }

  for at in paired.old_only { sections.push("== Old line {older[at].line} only ==\n") }
  for at in paired.new_only { sections.push("== New line {newer[at].line} only ==\n") }
  print(sections.join("\n"))
  if has_changed { :changed } else { :same }
}

fn main() -> u8 {
  claim run called or run_wiki called or cli.read failed _
  claim every run returned outcome {
    result == if outcome == :changed { 1 } else { 0 }
  }

  claim every run_wiki returned outcome {
    result == if outcome == :changed { 1 } else { 0 }
  }

  claim if run failed _ or run_wiki failed _ { result == 2 }

  options = cli.read<Options>("cladediff") catch e { return cli.report(e) }
  verdict = (if options.wiki { run_wiki(options) } else { run(options) }) catch e {
    warn(e.message)
    return trouble_exit_code
  }

  exit_code(verdict)
}
