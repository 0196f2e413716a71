import random
import ./guide { Guides }
import ./samples { partitioned_track, random_track }
import ./sleds { batches_of, coarse_pile_of, from_every_cell, moves_on, random_group, random_moves }

test "a ghost starts from every cell that it covers in its room, and is known in its own turn" (
  seed: u64,
) {
  set_time_limit(120s)
  course = each(random_track(seed, 70, 50), partitioned_track(seed, 44, 36))
  race = Race(course)
  (terrain, guides) = (race.terrain, Guides(race))
  var rng = random.new(seed), board = Board {}
  group = random_group(terrain, edit rng)
  moves = random_moves(terrain, group, 0, edit rng)
  goal = [Batch { turn: 3, group, moves: Stash.of(coarse_pile_of(race, moves).board) }]
  covered = Set.of(moves.flat_map(move => from_every_cell(race, move)))

  add(race, guides.of_leg(0), guides.of_leg(0).most, group, goal[0].moves, edit board)
  expect moves_on(terrain, group, board) == covered

  ghosts = Ghosts { goal, bound: 20 }
  for move in moves + random_moves(terrain, group, 0, edit rng) {
    turn = 17 + rng.below(3)
    expect ghosts.make_any(race, batches_of(terrain, turn, [move])[0])
      == (turn == 18 and covered.has(move))
  }
}
