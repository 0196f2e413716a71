# Notes

## Open questions about the spec
None.

## Rules that must always hold
1. A sled never goes through a wall or clips one, even at a corner or after the finish line.
2. A sled never changes its velocity by more than the ground under it allows.
3. A lap crosses every checkpoint, in order and in the right direction, even when one move crosses two.
4. Every racing line is a legal lap, and takes exactly the turns that are printed for it. The racing line on the course also stays on the course up to its finish.
5. The par, the best lap on the course and each shortcut's two figures are exact: some legal lap of that kind takes that many turns, and none takes fewer. If there is such a lap, the program never says that there's none.
6. The map marks every cell that some perfect lap uses, and no other.
7. Without `--shortcuts`, a shortcut is reported exactly when some perfect lap touches ground that's off the course at or before its finish.
8. With `--shortcuts`, no shortcut stays hidden. Once the listed cells are closed, every lap that still leaves the course is slower than the best lap on the course. If there's none on the course, no lap is left.
9. `--wall-up` never changes a cell on the course, and what it prints is a track file that the program reads without a mistake.

## Other rules
- Starts and checkpoints are on packed snow that's part of the course.
- A crossing that's backward or out of order is allowed, and doesn't count.
- Stopping on a checkpoint's line counts as crossing it, and so does touching its very end. Two checkpoints that are reached at the same instant don't both count.
- A letter that's drawn but isn't in the lap is a mistake, and so is one that's in the lap but isn't drawn. A capital letter from any alphabet will do.
- A racing line begins at the first start, in reading order, that has one of the laps that it's chosen from. Each turn, it changes its velocity as little as it can.
- A used cell is one that a perfect lap touches, even at a corner, so a wall there would spoil that lap. That includes one that's only slid over.
- A shortcut is reported even if it only ties with a lap on the course. Without `--shortcuts`, the saving that's printed is for all shortcuts together.
- A cell that's only run-off neither belongs to a shortcut nor joins two.
- `--wall-up` keeps a comment's bytes even if they aren't UTF-8. It drops every carriage return at the end of a line.
- A comment above the `lap:` line is a mistake, even if it begins `; Par:` or `; Racing line:`.
- A comment that begins with a checkpoint, after another on its line, is refused even if its letter isn't drawn.
- A message counts lines from 1 at the top of the file. Like a cell, a line's number has no comma.
- A gap that's drawn as part of the course isn't a shortcut, and only shows on the map of used cells.
