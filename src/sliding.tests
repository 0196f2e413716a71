import random
import ./drawing
import ./sleds { Move, moves_on, pile_of, random_group, random_moves }
import ./track { Point }

// It's long enough for speeds of more than a coarse tile.
fn open_terrain(is_tall: Bool) -> Terrain {
  (width, height) = if is_tall { (32, 576) } else { (576, 32) }
  rows = "{".".repeat(width)}\n".repeat(height - 1)
  Terrain(drawing.parse("@F{".".repeat(width - 2)}\n{rows}lap: F east"), :drawn)
}

const terrains: List<Terrain> = [open_terrain(false), open_terrain(true)]

// Returns those of the moves that are still on the track, after `times` their velocities.
fn shifted(terrain: Terrain, moves: [Move], times: Int) -> Set<Move> {
  scale = terrain.grid.scale
  Set.of(moves.filter_map(move => {
    (x, y) = (move.at.x + times * move.velocity.x, move.at.y + times * move.velocity.y)
    if not (0 <= x < terrain.width and 0 <= y < terrain.height) { return none }
    Move { ..move, at: Point { x: x - x % scale, y: y - y % scale } }
  }))
}

test "each sled is shifted by its velocity" (seed: u64, is_tall: Bool, is_forward: Bool) {
  terrain = terrains[Int(is_tall)]
  var rng = random.new(seed), quads = List<Quad>(), out = Board {}
  group = random_group(terrain, edit rng)
  moves = random_moves(terrain, group, 0, edit rng)
  var pile = pile_of(terrain, group, moves)
  if is_forward {
    forward(terrain, group, edit pile, edit quads, edit out)
  } else {
    backward(terrain, group, edit pile, edit quads, edit out)
  }

  expect moves_on(terrain, group, out) == shifted(terrain, moves, if is_forward { 1 } else { -1 })
  expect pile.board.is_empty() and pile.slots.all(slot => slot == 0)
  expect quads.all(quad => quad == Quad {})
}

test "a coarse cell goes back to wherever any of its cells would" (seed: u64, is_tall: Bool) {
  terrain = terrains[Int(is_tall)].coarse()
  var rng = random.new(seed), quads = List<Quad>(), out = Board {}
  group = random_group(terrain, edit rng)
  moves = random_moves(terrain, group, 0, edit rng)
  var pile = pile_of(terrain, group, moves)
  covered = moves_on(terrain, group, pile.board).keys().flat_map(move => {
    List.filled_by(16, i => Move {
      ..move,
      at: Point { x: move.at.x + i % 4, y: move.at.y + i / 4 },
    })
  })

  coarse_backward(terrain, group, edit pile, edit quads, edit out)
  expect moves_on(terrain, group, out) == shifted(terrain, covered, -1)
}
