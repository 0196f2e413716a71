// Masks out the moves that would clip a wall.
import ./block { Block, Board, Speeds, cells_in, empty_block, speeds_in }
import ./grid { Group, Tile, velocity_at }
import ./terrain { Terrain }
import ./rules { Velocity }
import ./tile { Cells, across, below, each_bit, half_plane, side }

// The cells that a group's moves touch, measured from where they start, within one square of 8 by
// 8. That square is `tiles` further on in the grid. `paths` has the cells for each velocity, and
// `rows` those for each row of velocities.
pub data Square { paths: Block, rows: [Cells; 8], tiles: Int }

// All the cells that a group's moves touch.
pub type Fan = List<Square>

pub simd fn fan_of(terrain: Terrain, group: Group) -> Fan {
  first = terrain.groups.first(group)
  var fan = List<Square>()
  for y in min(first.y, 0)..=max(first.y, 0) by side {
    for x in min(first.x, 0)..=max(first.x, 0) by side {
      tiles = y / side * terrain.grid.columns + x / side
      var square = Square { paths: empty_block, rows: [0; 8], tiles }
      for bit in 0..64 {
        path = touched(velocity_at(first, bit), x, y)
        square.paths[bit / 8][bit % 8] = path
        square.rows[bit / 8] |= path
      }

      if square.rows.any(cells => cells != 0) { fan.push(square) }
    }
  }

  fan
}

// Returns the cells that a move from (0, 0) touches, in the square that begins at (left, top).
inline fn touched(move: Velocity, left: Int, top: Int) -> Cells {
  reach = (move.x.abs() + move.y.abs()) / 2
  aside = move.x * top - move.y * left
  tile.rectangle(
    min(move.x, 0) - left,
    min(move.y, 0) - top,
    max(move.x, 0) - left,
    max(move.y, 0) - top,
  )
    & half_plane(-move.y, move.x, reach - aside)
    & half_plane(move.y, -move.x, reach + aside)
}

// The board has the cells where moves start.
pub simd fn keep_clear(terrain: Terrain, fan: Fan, edit board: Board) {
  board.update((patch, edit block) => {
    var speeds = patch.speeds
    for square in fan {
      speeds = clear_square(terrain, square, patch.tile, speeds, edit block)
    }

    speeds
  })
}

inline fn clear_square(
  terrain: Terrain,
  square: Square,
  tile: Tile,
  speeds: Speeds,
  edit block: Block,
) -> Speeds {
  north = Int(tile) + square.tiles
  south = north + terrain.grid.columns
  (north_west, north_east) = (~terrain.tiles[north].open, ~terrain.tiles[north + 1].open)
  (south_west, south_east) = (~terrain.tiles[south].open, ~terrain.tiles[south + 1].open)
  if north_west | north_east | south_west | south_east == 0 { return speeds }

  // For each cell of the square, the sleds that have a wall that far away.
  sleds = cells_in(block)
  var blocked = empty_block
  for y in 0..8 {
    (west, east) = (below(north_west, south_west, y), below(north_east, south_east, y))
    for x in 0..8 { blocked[y][x] = across(west, east, x) & sleds }
  }

  dangers = speeds_in(blocked)
  if dangers == 0 { return speeds }
  for row in 0..8 {
    if (speeds >> (8 * row)) & 0xff == 0 { continue }
    paths = square.paths[row]
    var left = block[row]
    each_bit(square.rows[row] & dangers, cell => {
      (step, crashed) = (u64(1) << cell, blocked[cell / 8][cell % 8])
      for k in 0..8 {
        left[k] &= if paths[k] & step != 0 { ~crashed } else { u64.max_value() }
      }
    })

    block[row] = left
  }

  speeds_in(block)
}
