// Says why a tree or an article can't be read, and where.

// Both count from 1.
pub data Place { line: Int, column: Int }

pub data Refusal { place: Place, problem: Problem }

pub type Problem =
  // In a drawing. The last two can be in a template too.
  | no_tree
  | loose_end
  | detached
  | second_stem
  | two_readings
  | doubtful_tip
  | text_on_branch
  | two_names
  | fork_in_name
  | nameless_tip
  | repeated_species(Text)
  // In a template.
  | unclosed_tree
  | other_template
  | other_notation(Text)
  | given_twice(Text)
  | label_without_branch
  | no_branches
  | not_whole_branch
  // In an article.
  | unclosed_comment
  | unclosed_citation
  | partly_indented
  | fewer_tips_than(Int)

pub fn Problem.message(self) -> Text {
  match self {
    :no_tree => "there's no drawn tree here"
    :loose_end => "this line leads nowhere"
    :detached => "this part isn't joined to the tree that begins before it"
    :second_stem => "a second line leads into this fork from the left"
    :two_readings => "this branch could hang from the name above, or belong to the fork below"
    :doubtful_tip => "this name could be a tip, or lead into the line on its right"
    :text_on_branch => "this text seems to run into a branch"
    :two_names => "this branch could hang from the name above, or belong to the name on its left"
    :fork_in_name => "this name seems to begin with a fork, and the branch to a tip"
    :nameless_tip => "this tip's name has no letter or digit"
    :repeated_species(name) => "\"{name}\" is at more than one tip"
    :unclosed_tree => "this tree is never closed"
    :other_template => "only the templates clade and cladex can be read as trees"
    :other_notation(name) => "the parameter \"{name}\" can't be read"
    :given_twice(name) => "the parameter \"{name}\" is given twice"
    :label_without_branch => "this label's branch is missing or empty"
    :no_branches => "this template has no branches"
    :not_whole_branch => "this tree is within another, but isn't a whole branch of it"
    :unclosed_comment => "this comment is never closed"
    :unclosed_citation => "this <ref> is never closed"
    :partly_indented => "only some rows of this drawing begin with a space"
    :fewer_tips_than(needed) => "this tree has fewer than {needed} tips"
  }
}
