// Sorts a tile of sleds by how many checkpoints their move crosses.
import ./bitboard { Grid, Tile }
import ./rules { Instant, Velocity, start_of_move }
import ./tile { Cells, side }
import ./track { Checkpoint, Point }

// The sleds in one tile that have crossed the same number of checkpoints.
pub data Patch { cells: Cells, tile: Tile, crossed: u32 }

// Returns the cells from which the move doesn't cross the next checkpoint. The rest are added to
// `ahead`, where they are now, but with the count that they'll have after the move.
pub inline fn split(
  checkpoints: [Checkpoint],
  grid: Grid,
  patch: Patch,
  move: Velocity,
  edit ahead: List<Patch>,
) -> Cells {
  corner = grid.corner(patch.tile)
  if not is_in_reach(checkpoints[patch.crossed], corner, move) { return patch.cells }
  split_after(start_of_move, checkpoints, corner, patch, move, edit ahead)
}

// The reverse of `split`. The patch has where some sleds are before the move, and their count after
// it. They're added to `before` once for each count that would lead to that one.
pub fn unsplit(
  checkpoints: [Checkpoint],
  grid: Grid,
  patch: Patch,
  move: Velocity,
  edit before: List<Patch>,
) {
  corner = grid.corner(patch.tile)
  var outcomes = List<Patch>()
  for crossed in reverse 0..=patch.crossed {
    if crossed < patch.crossed and not is_in_reach(checkpoints[crossed], corner, move) { break }
    guess = Patch { ..patch, crossed }
    behind = split_after(start_of_move, checkpoints, corner, guess, move, edit outcomes)
    var cells = if crossed == patch.crossed { behind } else { 0 }
    for outcome in outcomes {
      if outcome.crossed == patch.crossed { cells |= outcome.cells }
    }

    outcomes.clear()
    if cells != 0 { before.push(Patch { ..guess, cells }) }
  }
}

// Most tiles are far from the checkpoint, which their bounding boxes show.
inline fn is_in_reach(checkpoint: Checkpoint, corner: Point, move: Velocity) -> Bool {
  (corner.x + min(move.x, 0) <= checkpoint.last.x)
    & (corner.x + max(move.x, 0) + side > checkpoint.first.x)
    & (corner.y + min(move.y, 0) <= checkpoint.last.y)
    & (corner.y + max(move.y, 0) + side > checkpoint.first.y)
}

// Sleds that are equally far behind the line reach it at the same instant. Each such rank goes on
// from that instant to the next checkpoint, which keeps two crossings in one move in order.
fn split_after(
  now: Instant,
  checkpoints: [Checkpoint],
  corner: Point,
  patch: Patch,
  move: Velocity,
  edit ahead: List<Patch>,
) -> Cells {
  checkpoint = checkpoints.get(patch.crossed) else return patch.cells
  direction = checkpoint.direction
  speed = move.x * direction.x + move.y * direction.y
  (left, top) = (checkpoint.first.x - corner.x, checkpoint.first.y - corner.y)
  (right, bottom) = (checkpoint.last.x - corner.x, checkpoint.last.y - corner.y)

  var behind = patch.cells
  for rank in 0..side {
    distance = (left - rank) * direction.x + (top - rank) * direction.y
    reached = Instant { part: distance, whole: speed }
    if not (0 < distance <= speed and now.is_before(reached)) { continue }

    // The rank's ends are the line's, moved back by how far a sled drifts on its way there.
    drift = 2 * distance * if direction.x == 0 { move.x } else { move.y }
    (before, beyond) = ((speed + drift).floor_div(2 * speed), (speed - drift).floor_div(2 * speed))
    crossing = behind
      & if direction.x == 0 {
        tile.rectangle(left - before, rank, right + beyond, rank)
      } else {
        tile.rectangle(rank, top - before, rank, bottom + beyond)
      }

    if crossing == 0 { continue }
    behind &= ~crossing
    next = Patch { cells: crossing, tile: patch.tile, crossed: patch.crossed + 1 }
    stopped = split_after(reached, checkpoints, corner, next, move, edit ahead)
    if stopped != 0 { ahead.push(Patch { ..next, cells: stopped }) }
  }

  behind
}
