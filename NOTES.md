# Notes

## Open questions about the spec
None.

## Rules that must always hold
1. A sled never goes through a wall or clips one, even at a corner or after the finish line.
2. A sled never changes its velocity by more than the ground under it allows.
3. A lap crosses every checkpoint, in order and in the right direction, even when one move crosses two.
4. The racing line is a legal lap, and takes exactly the par.
5. No legal lap takes fewer turns than the par, and a track that has a lap is never said to have none.
6. The map marks every cell that some perfect lap uses, and no other.
7. Without `--shortcuts`, a shortcut is reported exactly when some perfect lap touches ground that's off the course at or before its finish.
8. The best lap on the course is exact: some legal lap that stays on the course up to its finish takes that many turns, and none takes fewer.
9. With `--shortcuts`, no shortcut stays hidden. Once the listed cells are closed, every lap that still leaves the course is slower than the best lap on the course. If there's none on the course, no lap is left.
10. Each shortcut's two figures are exact: some legal lap takes that many turns with those cells closed, and none takes fewer.
11. The racing line on the course is legal, stays on the course up to its finish, and takes exactly the turns that are printed.
12. What `--wall-up` prints is a track file that the program reads without a mistake.
13. `--wall-up` never changes a cell on the course.

## Other rules
- Starts and checkpoints are on packed snow that's part of the course.
- The cell where a turn starts sets its limits, so a fast sled can skim over ice or deep snow.
- A crossing that's backward or out of order is allowed, and doesn't count.
- Stopping on a checkpoint's line counts as crossing it, and so does touching its very end. Two checkpoints that are reached at the same instant don't both count.
- A letter that's drawn but isn't in the lap is a mistake, and so is one that's in the lap but isn't drawn. A capital letter from any alphabet will do.
- The racing line begins at the first start, in reading order, that has a perfect lap, and each turn it changes its velocity as little as it can.
- A used cell is one that a perfect lap touches, even at a corner, so a wall there would spoil that lap. That includes one that's only slid over, or only touched after the finish.
- The designer says what's unintended, by drawing ground as off the course. A gap that's drawn as part of the course only shows on the map of used cells.
- A shortcut is a group of `!` cells that are joined by their sides, named by its first cell in reading order. It's reported even if it only ties with a lap on the course, and without `--shortcuts` the saving that's printed is for all shortcuts together. A cell that's only run-off neither belongs to a group nor joins two.
- A lap may not touch a closed cell, even at an edge or a corner, at or before its finish. It may slide into one afterward.
- `--shortcuts` closes every cell off the course that some fastest lap touches at or before its finish, and races again, until no fastest lap leaves the course or no lap is left. Its shortcuts are the groups of all those cells, from whichever race.
- A shortcut is rated alone, with every other cell off the course closed, and without it, with only its own cells closed. They're listed by fewest turns alone, then most turns without it, then reading order. No lap counts as more than any number of turns.
- The racing line on the course is chosen among the best laps on the course, as the racing line is among perfect laps.
- The owner has settled what `--wall-up` does when a new wall is in the run-off of the racing line on the course. The wall goes up, and the comments give the walled track's real par and racing line. If that par makes a new shortcut, it warns on standard error and still exits with 0. If the walls leave no lap, it prints nothing and exits with 1.
- `--wall-up` keeps a comment's bytes even if they aren't UTF-8. It drops every carriage return at the end of a line.
- A comment above the `lap:` line is a mistake, with `--wall-up` too, even if it begins `; Par:` or `; Racing line:`.
- A comment that begins with a checkpoint, after another on its line, is refused even if its letter isn't drawn.
- A message counts lines from 1 at the top of the file. Like a cell, a line's number has no comma.
- No track is refused for its size, and README.md says which shapes need a lot of memory.
