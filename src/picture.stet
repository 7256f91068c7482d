// Draws a tree sideways, with a row for each species.
import ./tree { Species, Tree }

pub fn draw(whole: Tree, spellings: Map<Species, Text>) -> Text {
  var picture = "──"
  draw_branch(whole, "  ", spellings, edit picture)
  picture
}

// Goes on from the end of the picture's last row. Each later row begins with `margin`.
fn draw_branch(branch: Tree, margin: Str, spellings: Map<Species, Text>, edit picture: Text) {
  match branch {
    :tip(species) => picture.add(" {spellings[species]}\n")
    :fork(branches) => for at, inner in branches {
      is_last = at == branches.size - 1
      if at > 0 { picture.add(margin) }
      picture.add(if at == 0 { "┬──" } else if is_last { "└──" } else { "├──" })
      draw_branch(
        inner,
        if is_last { "{margin}   " } else { "{margin}│  " },
        spellings,
        edit picture,
      )
    }
  }
}
