// Turns boards into single sleds and back, for tests.
import random
import ./block { Board, Pile, Stash }
import ./grid { Group, velocity_at }
import ./race { Race }
import ./rooms { Room }
import ./terrain { Terrain }
import ./rules { Velocity }
import ./sweep { Batch, Batches }
import ./tile { Cells, each_bit }
import ./track { Point }

pub data Move { at: Point, velocity: Velocity }

pub fn moves_on(terrain: Terrain, group: Group, board: Board) -> Set<Move> {
  var moves = Set<Move>()
  board.each((patch, block) => {
    corner = terrain.grid.corner(patch.tile())
    each_bit(patch.speeds, bit => {
      velocity = velocity_at(terrain.groups.first(group), bit)
      expect block[bit / 8][bit % 8] != 0
      each_bit(block[bit / 8][bit % 8], cell => {
        at = Point { x: corner.x + cell % 8, y: corner.y + cell / 8 }
        moves.add(Move { at, velocity })
      })
    })
  })

  moves
}

// Leaves out the moves of other groups.
pub fn pile_of(terrain: Terrain, group: Group, moves: [Move]) -> Pile {
  var pile = Pile(terrain.grid.tile_count())
  for move in moves {
    (home, bit) = terrain.groups.locate(move.velocity)
    if home != group { continue }
    (tile, cell) = terrain.grid.locate(move.at)
    var stash = Stash {}
    stash.add(tile, bit, cell)
    pile.add(stash, patch => patch.speeds)
  }

  pile
}

// Returns a cell's room and its coarse cell there, or none if it's wall.
pub fn place_of(race: Race, at: Point) -> (Room, Cells)? {
  (tile, cell) = race.terrain.grid.locate(at)
  var found = List<Room>()
  race.rooms.each_over(tile, (room, cells) => if cells & cell != 0 { found.push(room) })
  expect found.size == Int(race.terrain.open[tile] & cell != 0)
  (try found.first(), race.terrain.grid.coarse().locate(at).1)
}

pub fn open_place(race: Race, at: Point) -> (Room, Cells) {
  place_of(race, at) else panic("the cell is wall")
}

// The moves have to be of one group. Those that start in a wall are left out.
pub fn coarse_pile_of(race: Race, moves: [Move]) -> Pile {
  var pile = Pile(race.rooms.count())
  for move in moves {
    (room, cell) = place_of(race, move.at) else continue
    var stash = Stash {}
    stash.add(room.site(), race.terrain.groups.locate(move.velocity).1, cell)
    pile.add(stash, patch => patch.speeds)
  }

  pile
}

// Returns the same move from each cell of its coarse cell that's in the same room.
pub fn from_every_cell(race: Race, move: Move) -> List<Move> {
  place = place_of(race, move.at) else return []
  (left, top) = (move.at.x - move.at.x % 4, move.at.y - move.at.y % 4)
  all = List.filled_by(16, i => Move { ..move, at: Point { x: left + i % 4, y: top + i / 4 } })
  all.filter(other => place_of(race, other.at) == place)
}

pub fn moves_in(terrain: Terrain, batch: Batch) -> List<Move> {
  var pile = Pile(terrain.grid.tile_count())
  pile.add(batch.moves, patch => patch.speeds)
  moves_on(terrain, batch.group, pile.board).keys()
}

pub fn batches_of(terrain: Terrain, turn: Int, moves: [Move]) -> Batches {
  groups = Set.of(moves.map(move => terrain.groups.locate(move.velocity).0)).keys().sorted()
  groups.map(group => Batch { turn, group, moves: Stash.of(pile_of(terrain, group, moves).board) })
}

pub fn random_group(terrain: Terrain, edit rng: random.Rng) -> Group {
  (columns, rows) = (Int(terrain.groups.columns), Int(terrain.groups.rows))
  u32((1 + rng.below(rows - 2)) * columns + 1 + rng.below(columns - 2))
}

// Their velocities are in the group, or at most `beyond` outside it.
pub fn random_moves(
  terrain: Terrain,
  group: Group,
  beyond: Int,
  edit rng: random.Rng,
) -> List<Move> {
  first = terrain.groups.first(group)
  List.filled_by(200, _ => Move {
    at: Point { x: rng.below(terrain.width), y: rng.below(terrain.height) },
    velocity: Velocity {
      x: first.x - beyond + rng.below(8 + 2 * beyond),
      y: first.y - beyond + rng.below(8 + 2 * beyond),
    },
  })
}
