import random
import ./block { Stash }
import ./drawing
import ./race { Race }
import ./rules
import ./samples { partitioned_track }
import ./sleds {
  Move, coarse_pile_of, from_every_cell, moves_on, open_place, pile_of, random_group, random_moves,
}
import ./track { Track }

// It's long enough for speeds of more than a coarse tile.
fn open_track(is_tall: Bool) -> Track {
  (width, height) = if is_tall { (32, 576) } else { (576, 32) }
  rows = "{".".repeat(width)}\n".repeat(height - 1)
  drawing.parse("@F{".".repeat(width - 2)}\n{rows}lap: F east")
}

const tracks: List<Track> = [open_track(false), open_track(true)]
const terrains: List<Terrain> = tracks.map(course => Terrain(course, :drawn))

// Returns those of the moves that are still on the track, after `times` their velocities.
fn shifted(terrain: Terrain, moves: [Move], times: Int) -> Set<Move> {
  Set.of(moves.filter_map(move => {
    (x, y) = (move.at.x + times * move.velocity.x, move.at.y + times * move.velocity.y)
    if not (0 <= x < terrain.width and 0 <= y < terrain.height) { return none }
    Move { ..move, at: Point { x, y } }
  }))
}

test "each sled is shifted by its velocity" (seed: u64, is_tall: Bool, is_forward: Bool) {
  terrain = terrains[Int(is_tall)]
  var rng = random.new(seed), quads = List<Quad>(), out = Board {}
  group = random_group(terrain, edit rng)
  moves = random_moves(terrain, group, 0, edit rng)
  var pile = pile_of(terrain, group, moves)
  if is_forward {
    forward(terrain, group, edit pile, edit quads, edit out)
  } else {
    backward(terrain, group, edit pile, edit quads, edit out)
  }

  expect moves_on(terrain, group, out) == shifted(terrain, moves, if is_forward { 1 } else { -1 })
  expect pile.board.is_empty() and pile.slots.all(slot => slot == 0)
  expect quads.all(quad => quad == Quad {})
}

test "a coarse cell goes back to wherever any of its cells would" (seed: u64, is_tall: Bool) {
  race = Race(tracks[Int(is_tall)])
  var rng = random.new(seed), quads = List<Quad>(), out = Board {}
  group = random_group(race.terrain, edit rng)
  moves = random_moves(race.terrain, group, 0, edit rng)
  var pile = coarse_pile_of(race, moves)
  starts = shifted(race.terrain, moves.flat_map(move => from_every_cell(race, move)), -1)

  coarse_backward(race.rooms, race.terrain.groups, group, edit pile, edit quads, edit out)
  expect Stash.of(out).has_same_sleds(Stash.of(coarse_pile_of(race, starts.keys()).board))
}

test "among thin walls, a coarse cell goes back to the start of every clear move" (seed: u64) {
  set_time_limit(120s)
  (width, height) = each((100, 100), (576, 12), (12, 576))
  course = partitioned_track(seed, width, height)
  race = Race(course)
  var rng = random.new(seed), quads = List<Quad>(), out = Board {}
  for _ in 0..4 {
    group = random_group(race.terrain, edit rng)
    moves = random_moves(race.terrain, group, 0, edit rng)
    clear = moves.filter(move => rules.is_clear(course, move.at, move.velocity))
    var pile = coarse_pile_of(race, shifted(race.terrain, clear, 1).keys())

    coarse_backward(race.rooms, race.terrain.groups, group, edit pile, edit quads, edit out)
    starts = Stash.of(out)
    for move in clear {
      (room, cell) = open_place(race, move.at)
      expect starts.cells(room.site(), race.terrain.groups.locate(move.velocity).1) & cell != 0
    }

    expect pile.board.is_empty() and pile.slots.all(slot => slot == 0)
    expect quads.all(quad => quad == Quad {})
  }
}
