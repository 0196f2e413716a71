import random
import ./guide { Guides }
import ./samples { partitioned_track, random_track }
import ./sleds {
  Move, batches_of, coarse_pile_of, from_every_cell, moves_on, random_group, random_moves,
}

fn comes_level(move: Move, line: Checkpoint) -> Bool {
  (from, to) = (move.at, Point { x: move.at.x + move.velocity.x, y: move.at.y + move.velocity.y })
  min(from.x, to.x) <= line.last.x
    and max(from.x, to.x) >= line.first.x
    and min(from.y, to.y) <= line.last.y
    and max(from.y, to.y) >= line.first.y
}

test "a ghost starts from each cell in its room that's in reach, and is known in its own turn" (
  seed: u64,
) {
  set_time_limit(120s)
  course = each(random_track(seed, 70, 50), partitioned_track(seed, 44, 36))
  race = Race(course)
  (terrain, guides) = (race.terrain, Guides(race))
  var rng = random.new(seed), board = Board {}
  group = random_group(terrain, edit rng)
  line = course.checkpoints[0]
  moves = List.filled_by(4, _ => random_moves(terrain, group, 0, edit rng)).flat_map(more => more)
  goal = [Batch { turn: 3, group, moves: Stash.of(coarse_pile_of(race, moves).board) }]
  covered = Set.of(
    moves.flat_map(move => from_every_cell(race, move)).filter(move => comes_level(move, line))
  )

  add(race, line, guides.of_leg(0), guides.of_leg(0).most, group, goal[0].moves, edit board)
  expect moves_on(terrain, group, board) == covered

  ghosts = Ghosts { goal, bound: 20 }
  neighbors = covered.keys().first_items(200).map(move => {
    Move { ..move, at: Point { x: move.at.x ^ rng.below(4), y: move.at.y ^ rng.below(4) } }
  })

  for move in moves + neighbors + random_moves(terrain, group, 0, edit rng) {
    turn = 17 + rng.below(3)
    expect ghosts.make_any(race, batches_of(terrain, turn, [move])[0])
      == (turn == 18 and covered.has(move))
  }
}
