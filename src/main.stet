// cladediff [--rooted] [--wiki] [--same OLDNAME=NEWNAME]... OLD NEW
import cli
import ./comparison { Verdict }
import ./inner_names
import ./input
import ./judging { judge }
import ./messages { warn }
import ./options { Options }
import ./report
import ./tree { has_no_repeats }
import ./wiki

// Some of the comparison's claims are only about trees with no species at two tips. It gets no
// others.
claim before comparison.compare(before, after, _) {
  has_no_repeats(before) and has_no_repeats(after)
}

const trouble_exit_code: u8 = 2

table exit_code(verdict: Verdict) -> u8 {
  :same or :rerooted => 0
  :changed           => 1
}

// Compares two files that each hold one drawing.
fn run(options: Options) -> Verdict {
  // The verdict is the comparison's, and the root is fixed exactly when that's asked for.
  claim before comparison.compare(_, _, asked) { (asked == :fixed) == options.rooted }
  claim if succeeds {
    last comparison.compare returned outcome and result == outcome.verdict()
  }

  // What's compared is the old file's tree with the new file's, in that order.
  claim before comparison.compare(first, second, _) {
    any input.load_drawing(old_file) returned older {
      any input.load_drawing(new_file) returned newer {
        old_file == options.before
          and new_file == options.after
          and last input.read_renames returned given
          and inner_names.as_tips(given.matched(older, newer).drawing, newer) returns old_tree
          and old_tree == first
          and inner_names.as_tips(newer, given.matched(older, newer).drawing) returns new_tree
          and new_tree == second
      }
    }
  }

  same = input.read_renames(options)
  before = input.load_drawing(options.before)
  after = input.load_drawing(options.after)
  input.refuse_missing_names(same, Set.of(before.names().keys()), Set.of(after.names().keys()))
  judgment = judge(options, same, before, after, messages.the_drawings)
  report.print(judgment.report)
  judgment.verdict
}

fn main() -> u8 {
  claim run called or wiki.run called or cli.read failed _
  claim every run returned outcome {
    result == if outcome == :changed { 1 } else { 0 }
  }

  claim every wiki.run returned outcome {
    result == if outcome == :changed { 1 } else { 0 }
  }

  claim if run failed _ or wiki.run failed _ { result == 2 }

  options = cli.read<Options>("cladediff") catch e { return cli.report(e) }
  verdict = (if options.wiki { wiki.run(options) } else { run(options) }) catch e {
    warn(e.message)
    return trouble_exit_code
  }

  exit_code(verdict)
}
