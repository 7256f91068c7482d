# Notes

## Open questions about the spec
- **Is a new root a change?** The spec says "merely rerooted", but it also says that a group is
  everything beyond a fork, and moving the root alters those groups. Here a group is always what a
  fork shows as drawn. If a new root explains every difference, the verdict is "rerooted" and not
  "changed". The groups that differ are still listed, and are left out of the agreement tree.
  `--rooted` counts them as changes.
- **Should `--rooted` be the default?** Some edits that a biologist would call changes can't be told
  from rerooting: any rearrangement of just three species, and grouping all but one branch of the
  first fork, as from (A, B, C) to ((A, B), C). By default these are "rerooted".
- **Is adding or removing a species a change?** Not here, since the spec compares the trimmed trees.
  Such species are listed.

## Rules that must always hold
1. Swapping the branches at a fork never counts as a change.
2. A tree that was only rerooted is never called changed, unless I ask for that, and any other
   difference in the groups always is.
3. A fork with three or more branches is never split: no group is reported that nobody drew.
4. The agreement tree has exactly the groups that are in both trimmed trees.
5. A species that's in only one drawing has no effect on how the others compare.
6. A drawing is read as it's drawn, or refused with the place of the trouble. Text that no line
   leads to is never dropped in silence.
7. Without the species that are named as moved, the two trees don't contradict each other.
