import random
import ./guide { Guides }
import ./race { Race }
import ./samples { random_track }
import ./sleds { Move, batches_of, moves_on, random_group, random_moves }
import ./track { Point }

// Returns the same move from each cell of its coarse cell.
fn from_every_cell(move: Move) -> List<Move> {
  (left, top) = (move.at.x - move.at.x % 4, move.at.y - move.at.y % 4)
  List.filled_by(16, i => Move { ..move, at: Point { x: left + i % 4, y: top + i / 4 } })
}

test "a ghost starts from every open cell that it covers, and is known there in its own turn" (
  seed: u64,
) {
  course = random_track(seed, 70, 50)
  race = Race(course)
  (terrain, guides) = (race.terrain, Guides(race))
  var rng = random.new(seed), board = Board {}
  group = random_group(terrain, edit rng)
  moves = random_moves(terrain, group, 0, edit rng)
  (goal, covered) =
    (batches_of(terrain.coarse(), 3, moves), Set.of(moves.flat_map(from_every_cell)))

  add(terrain, guides.of_leg(0), guides.of_leg(0).most, group, goal[0].moves, edit board)
  expect moves_on(terrain, group, board)
    == Set.of(covered.keys().filter(move => course.cell(move.at.x, move.at.y).ground is not :wall))

  ghosts = Ghosts { goal, bound: 20 }
  for move in moves + random_moves(terrain, group, 0, edit rng) {
    turn = 17 + rng.below(3)
    expect ghosts.make_any(terrain.grid, batches_of(terrain, turn, [move])[0])
      == (turn == 18 and covered.has(move))
  }
}
