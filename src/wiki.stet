// Compares all the trees in two revisions of an article.
import cli
import ./article { Figure }
import ./comparison { Verdict }
import ./drawing { Drawing }
import ./input
import ./judging { judge }
import ./messages { Trouble, warn }
import ./options { Options }
import ./pairing
import ./refusal { Refusal }
import ./report
import ./tree { Species }

// A tree of an article, and the line where it opens.
data Readable { line: Int, drawing: Drawing }

// The verdict is Changed if any pair's is.
pub fn run(options: Options) -> Verdict {
  claim before comparison.compare(_, _, asked) { (asked == :fixed) == options.rooted }
  claim if succeeds {
    (result == :changed)
      == any comparison.compare returned outcome { outcome.verdict() == :changed }
  }

  // Nothing is printed until every pair has a verdict.
  claim before report.print(_) {
    last pairing.pair_up returned paired
      and judge.calls.size == paired.pairs.size
      and judge never failed _
  }

  same = input.read_renames(options)
  var old_figures = input.load_article(options.before)
  var new_figures = input.load_article(options.after)
  (older, newer) = trees_to_compare(options, edit old_figures, edit new_figures)
  input.refuse_missing_names(same, names_in(older), names_in(newer))
  if article.moved_by_markup(old_figures, new_figures) is some((old_line, new_line)) {
    fail Trouble { message: messages.moved_by_markup(options, old_line, new_line) }
  }

  paired = pairing.pair_up(
    older.map(one => one.drawing.tree),
    newer.map(one => one.drawing.tree),
    same.new_names,
  )
  var sections = List<Text>(), has_changed = false
  for pair in paired.pairs {
    invariant has_changed
      == any comparison.compare returned outcome { outcome.verdict() == :changed }

    (before, after) = (older[pair.before], newer[pair.after])
    subject = messages.the_trees_at(options, before.line, after.line)
    judgment = judge(options, pair.renames_from(same), before.drawing, after.drawing, subject)
    sections.push("== Old line {before.line}, new line {after.line} ==\n{judgment.report}")
    if judgment.verdict == :changed { has_changed = true }
  }

  for at in paired.old_only { sections.push("== Old line {older[at].line} only ==\n") }
  for at in paired.new_only { sections.push("== New line {newer[at].line} only ==\n") }
  report.print(sections.join("\n"))
  if has_changed { :changed } else { :same }
}

fn names_in(trees: [Readable]) -> Set<Species> {
  Set.of(trees.flat_map(one => one.drawing.names().keys()))
}

// A tree that's too small for any verdict is skipped like an unreadable one.
fn trees_to_compare(
  options: Options,
  edit old_figures: List<Figure>,
  edit new_figures: List<Figure>,
) -> (List<Readable>, List<Readable>) {
  small = article.small_in_both(old_figures, new_figures)
  article.refuse_small(edit old_figures, small)
  article.refuse_small(edit new_figures, small)

  older = readable_trees(options.before, old_figures, new_figures)
  newer = readable_trees(options.after, new_figures, old_figures)
  if older.is_empty() or newer.is_empty() {
    file = if older.is_empty() { options.before } else { options.after }
    fail Trouble { message: messages.no_readable_tree(file) }
  }

  (older, newer)
}

spec fn warnings_due(figure: Figure) -> Int {
  if figure.reading is :readable(drawing) { drawing.stray_text.size } else { 1 }
}

// An unreadable tree is skipped if the other article has it too, and otherwise ends the run.
fn readable_trees(file: cli.File, own: [Figure], other: [Figure]) -> List<Readable> {
  // Each tree is kept, or else is unreadable and gets a warning.
  claim if succeeds {
    result.size == own.count(figure => figure.reading is :readable(_))
  }

  claim if succeeds { result.size + warn_of_skip.calls.size == own.size }
  claim if succeeds { warn.calls.size == own.sum(figure => warnings_due(figure)) }

  unreadable = other.filter(figure => figure.reading is :unreadable(_))
  excused = Set.of(unreadable.map(figure => figure.written))
  var trees = List<Readable>()
  for at, figure in own {
    invariant warn.calls.size == own[..at].sum(done => warnings_due(done))

    match figure.reading {
      :readable(drawing) => {
        input.warn_of_strays(file, drawing)
        trees.push(Readable { line: figure.place.line, drawing })
      }
      :unreadable(refusal) => {
        if not excused.has(figure.written) {
          fail Trouble { message: messages.refused(file, refusal) }
        }

        warn_of_skip(file, refusal, figure.place.line)
      }
    }
  }

  trees
}

fn warn_of_skip(file: cli.File, refusal: Refusal, line: Int) {
  warn(messages.skipped(file, refusal, line))
}
