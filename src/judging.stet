// Gives a verdict on an old drawing and a new one.
import cli
import ./comparison { Comparison, Verdict }
import ./drawing { Drawing }
import ./inner_names
import ./messages { Trouble, warn }
import ./options { Options }
import ./renames { Matched, Renames }
import ./report
import ./tree { Species, Tree, tips_of }

pub data Judgment { verdict: Verdict, report: Text }

// `subject` is what a message calls the two drawings.
pub fn judge(
  options: Options,
  same: Renames,
  before: Drawing,
  after: Drawing,
  subject: Str,
) -> Judgment {
  // Rule 9 of NOTES.md: each tip whose name is on the other tree is itself compared. An old tip is
  // followed by its position, under its own name or its new one, so no namesake stands in for it.
  claim if succeeds {
    last comparison.compare returned outcome
      and (every at, tip in tips_of(before.tree) {
        compared = tips_of(same.matched(before, after).drawing.tree)[at]
        if after.shows(tip) {
          outcome.shared.has(compared)
            and (compared == tip or same.new_names.get(tip) == some(compared))
        }
      })
      and every tip in tips_of(after.tree) {
        if before.shows(tip) { outcome.shared.has(tip) }
      }
  }

  // A rename is compared whenever one of its names is a tip, and the other is on its own tree.
  // With --wiki it may be withheld instead, with a warning, if one is at a tip of the wrong tree.
  claim if succeeds {
    last comparison.compare returned outcome and every old_name, new_name in same.new_names {
      if renames.meet(before, old_name, after, new_name) and not outcome.shared.has(new_name) {
        options.wiki
          and warn called
          and (tips_of(after.tree).has(old_name) or tips_of(before.tree).has(new_name))
      }
    }
  }

  matched = apply_renames(options, same, before, after, subject)
  found = compare_drawings(options, matched.drawing, after, subject)
  Judgment { verdict: found.verdict(), report: report.write(found, matched, after) }
}

// A withheld rename stops the comparison, except in an article, where it may be meant for another
// tree.
fn apply_renames(
  options: Options,
  same: Renames,
  before: Drawing,
  after: Drawing,
  subject: Str,
) -> Matched {
  matched = same.matched(before, after)
  if not matched.withheld.is_empty() {
    message = messages.withheld(subject, same, matched.withheld)
    if not options.wiki { fail Trouble { message } }
    warn(message)
  }

  matched
}

fn compare_drawings(options: Options, before: Drawing, after: Drawing, subject: Str) -> Comparison {
  claim if succeeds {
    every name: Species {
      if renames.meet(before, name, after, name) { result.shared.has(name) }
    }
  }

  tree_before = tree_to_compare(options.before, before, after)
  tree_after = tree_to_compare(options.after, after, before)
  root: comparison.Root = if options.rooted { :fixed } else { :movable }
  comparison.compare(tree_before, tree_after, root) catch e {
    fail Trouble { message: messages.too_few_shared(subject, e) }
  }
}

fn tree_to_compare(file: cli.File, own: Drawing, other: Drawing) -> Tree {
  inner_names.as_tips(own, other) catch e {
    fail Trouble { message: messages.unplaceable(file, e) }
  }
}
