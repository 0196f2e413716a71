# Notes

## Open questions about the spec
- **What does a crossing that's backward or out of order do?** Here it's allowed and doesn't count, so that a course can cross itself or double back. Forbidding it would raise some pars.
- **How does the program know that a shortcut is unintended?** Here the designer draws ground that's off the course with its own symbols, and a shortcut is such ground that a perfect lap uses. A gap that was drawn as part of the course only shows on the map of used cells.
- **How do ice and deep snow alter the limits?** Here the cell where a turn starts decides. On ice the velocity can't change, and deep snow drags it down to a crawl. A fast sled can skim over either.
- **Does a cell that a lap only slides over count as used?** Here it does, and the map tells it from a cell where a turn ends.
- **Is sliding off the course after the finish line a shortcut?** Here it is, since all of the last move counts as part of the lap. So the run-off in `@...F,,,` is reported as a shortcut that saves nothing, and a wall just past the finish can raise the par. The alternative is to end the lap at the line.
- **How large can a track be?** Here nothing is refused, and a side of tens of thousands of cells can take gigabytes (README.md). The alternatives are a stated limit, or tuning for such shapes at some cost to ordinary tracks.

## Rules that must always hold
1. A sled never goes through a wall or clips one, even at a corner or after the finish line.
2. A sled never changes its velocity by more than the ground under it allows.
3. A lap crosses every checkpoint, in order and in the right direction, even when one move crosses two.
4. The racing line is a legal lap, and takes exactly the par.
5. No legal lap takes fewer turns than the par, and a track that has a lap is never said to have none.
6. The map marks every cell that some perfect lap uses, and no other.
7. A shortcut is reported exactly when some perfect lap leaves the course.

## Other rules
- Starts and checkpoints are on packed snow that's part of the course.
- Stopping on a checkpoint's line counts as crossing it, and so does touching its very end. Two checkpoints that are reached at the same instant don't both count.
- A letter that's drawn but isn't in the lap is a mistake, and so is one that's in the lap but isn't drawn. A capital letter from any alphabet will do.
- The racing line begins at the first start, in reading order, that has a perfect lap, and each turn it changes its velocity as little as it can.
- A used cell is one that a perfect lap touches, even at a corner, so a wall there would spoil that lap.
- A shortcut is a group of used cells off the course that are joined by their sides, named by its first cell in reading order. It's reported even if it only ties with a lap on the course, and the saving that's printed is for all shortcuts together.
