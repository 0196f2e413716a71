// Masks out the moves that would clip a wall.
import ./block { Block, Board, Speeds, cells_in, empty_block, speeds_in }
import ./grid { Group, Tile }
import ./rules { Velocity }
import ./terrain { Terrain }
import ./tile { Spill, across, below, each_bit, half_plane, side }

// One square of 8 by 8 steps from where a move starts, which is `tiles` further on in the grid. For
// each step, `touching` has the velocities of a group that touch the cell there. `swept` has all
// the cells that those can be, for a whole tile of sleds.
pub data Square { touching: Block, swept: Spill, tiles: Int }

// All the squares that a group's moves touch.
pub type Fan = List<Square>

pub simd fn fan_of(terrain: Terrain, group: Group) -> Fan {
  first = terrain.groups.first(group)
  var fan = List<Square>()
  for top in min(first.y, 0)..=max(first.y, 0) by side {
    for left in min(first.x, 0)..=max(first.x, 0) by side {
      var touching = empty_block, swept = Spill {}
      for step in 0..64 {
        speeds = speeds_touching(first, left + step % side, top + step / side)
        touching[step / side][step % side] = speeds
        if speeds != 0 {
          swept = swept.union(tile.shift(u64.max_value(), step % side, step / side))
        }
      }

      tiles = top / side * terrain.grid.columns + left / side
      if swept.here != 0 { fan.push(Square { touching, swept, tiles }) }
    }
  }

  fan.shrink_to_fit()
  fan
}

// Returns the velocities whose move from (0, 0) touches the cell at (x, y). Within a group, each
// part of a velocity has one sign, so each test in rules.is_clear is a straight line through them.
inline fn speeds_touching(first: Velocity, x: Int, y: Int) -> Speeds {
  (east, south) = (if first.x < 0 { -1 } else { 1 }, if first.y < 0 { -1 } else { 1 })
  if east * x < 0 or south * y < 0 { return 0 }
  at_most(first, -east, 0, -east * x)
    & at_most(first, 0, -south, -south * y)
    & at_most(first, 2 * y - east, -2 * x - south, 0)
    & at_most(first, -2 * y - east, 2 * x - south, 0)
}

// Returns the velocities for which `a * x + b * y` is at most the limit.
inline fn at_most(first: Velocity, a: Int, b: Int, limit: Int) -> Speeds {
  half_plane(a, b, limit - a * first.x - b * first.y)
}

// The board has the cells where moves start.
pub simd fn keep_clear(terrain: Terrain, fan: Fan, edit board: Board) {
  board.update((patch, edit block) => {
    var speeds = patch.speeds
    for square in fan {
      walls = walls_under(terrain, square, patch.tile)
      if walls.here | walls.east | walls.south | walls.south_east == 0 { continue }
      speeds = clear_square(square, walls, speeds, edit block)
    }

    speeds
  })
}

inline fn walls_under(terrain: Terrain, square: Square, tile: Tile) -> Spill {
  north = Int(tile) + square.tiles
  south = north + terrain.grid.columns
  Spill {
    here: square.swept.here & ~terrain.open[north],
    east: square.swept.east & ~terrain.open[north + 1],
    south: square.swept.south & ~terrain.open[south],
    south_east: square.swept.south_east & ~terrain.open[south + 1],
  }
}

inline fn clear_square(square: Square, walls: Spill, speeds: Speeds, edit block: Block) -> Speeds {
  // For each step, the sleds that have a wall that far away, if any of their velocities may hit it.
  sleds = cells_in(block)
  var blocked = empty_block
  for y in 0..8 {
    (west, east) = (below(walls.here, walls.south, y), below(walls.east, walls.south_east, y))
    for x in 0..8 {
      blocked[y][x] = if square.touching[y][x] & speeds != 0 {
        across(west, east, x) & sleds
      } else {
        0
      }
    }
  }

  dangers = speeds_in(blocked)
  if dangers == 0 { return speeds }
  var left = block
  each_bit(dangers, step => {
    (touching, crashed) = (square.touching[step / 8][step % 8], blocked[step / 8][step % 8])
    for row in 0..8 {
      for k in 0..8 {
        left[row][k] = if touching & (u64(1) << (8 * row + k)) != 0 {
          left[row][k] & ~crashed
        } else {
          left[row][k]
        }
      }
    }
  })

  block = left
  speeds_in(left)
}
