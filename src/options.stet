// Declares the command line.
import cli

// Compares two evolutionary trees that are drawn sideways in text. Exits with 0 if the branches
// were only flipped, reordered or rerooted, 1 if the relationships changed, and 2 if it can't tell.
pub data Options {
  before: cli.File,         // the drawing before the edit
  after: cli.File,          // the drawing after the edit
  rooted: Bool,             // count a new root as a change
  wiki: Bool,               // OLD and NEW are an article's source: compare all its trees
  same: List<cli.AnyText>,  // OLD's OLDNAME is NEW's NEWNAME
}

pub Options is cli.Cli {
  before as "OLD", after as "NEW", same as "--same OLDNAME=NEWNAME"
}
