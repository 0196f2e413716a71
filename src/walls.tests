import random
import ./rules
import ./samples { random_track }
import ./sleds { moves_on, pile_of, random_group, random_moves }

test "the wall masks agree with the referee" (seed: u64) {
  course = random_track(seed, 90, 60)
  terrain = Terrain(course, :drawn)
  var rng = random.new(seed)
  group = random_group(terrain, edit rng)
  moves = random_moves(terrain, group, 0, edit rng)
  var pile = pile_of(terrain, group, moves)
  keep_clear(terrain, fan_of(terrain, group), edit pile.board)
  expect moves_on(terrain, group, pile.board)
    == Set.of(moves.filter(move => rules.is_clear(course, move.at, move.velocity)))
}
