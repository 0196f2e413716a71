// Masks out the moves that would clip a wall.
import masks
import ./block {
  Block, Board, Patch, Seat, Speeds, cells_in, covers, empty_block, has_sled, speeds_in,
}
import ./grid { Group, Tile }
import ./rules { Velocity, touches }
import ./terrain { Terrain }
import ./tile { Bit, Cells, Offset, Spill, across, below, half_plane, has, side }
import ./track { Point }

part proofs/walls

// One square of 8 by 8 steps from where a move starts, which is `tiles` further on in the grid. For
// each step, `touching` has the velocities of a group that touch the cell there. `swept` has all
// the cells that those can be, for a whole tile of sleds. `corner` is its first step.
pub data Square { touching: Block, swept: Spill, tiles: Int, corner: Point }

// Returns one of the steps, which are numbered as a tile's cells are.
pub inline fn Square.step(self, number: Bit) -> Point {
  Point { x: @corner.x + number % side, y: @corner.y + number / side }
}

// All the squares that a group's moves touch.
pub type Fan = List<Square>

// Says whether a sled's move touches a wall, by the referee's rule.
spec fn clips(terrain: Terrain, first: Velocity, tile: Tile, seat: Seat) -> Bool {
  any step: Point { clips_at(terrain, first, tile, seat, step) }
}

spec fn clips_at(terrain: Terrain, first: Velocity, tile: Tile, seat: Seat, step: Point) -> Bool {
  touches(first.x + seat.lane, first.y + seat.row, step.x, step.y)
    and not terrain.is_open(tile, seat.x + step.x, seat.y + step.y)
}

// Says whether any square of a fan finds a wall in a sled's way.
pub spec fn stops(terrain: Terrain, fan: [Square], tile: Tile, seat: Seat) -> Bool {
  any square in fan { hits(square, walls_in(terrain, square, tile), 64, seat) }
}

pub simd fn fan_of(terrain: Terrain, group: Group) -> Fan {
  claim every tile: Tile {
    every seat: Seat {
      stops(terrain, result, tile, seat) == clips(terrain, terrain.groups.first(group), tile, seat)
    }
  }

  (first, columns) = (terrain.groups.first(group), terrain.grid.columns)
  (east, south) = (first.x / side, first.y / side)
  var fan = List<Square>()
  for row in min(south, 0)..max(south, 0) + 1 {
    invariant every square in fan { is_square_of(first, columns, square) }

    for column in min(east, 0)..max(east, 0) + 1 {
      invariant every step: Point {
        if step.y < 8 * row or (step.y < 8 * row + 8 and step.x < 8 * column) {
          has_step(fan, first, step)
        }
      }

      square = square_at(first, columns, Point { x: side * column, y: side * row })
      spec before = fan
      if square.swept.here != 0 { fan.push(square) }
      prove every step: Point {
        if has_step(before, first, step) or is_in(square, step) { has_step(fan, first, step) }
      } by {
        fan_grows(before, fan, first, columns, square, step)
      }
    }
  }

  fan.shrink_to_fit()
  prove every tile: Tile {
    every seat: Seat {
      stops(terrain, fan, tile, seat) == clips(terrain, first, tile, seat)
    }
  } by {
    fan_finds_the_walls(terrain, fan, first, tile, seat)
  }

  fan
}

inline fn square_at(first: Velocity, columns: u32, corner: Point) -> Square {
  proved require first.x % side == 0 and first.y % side == 0
  proved require corner.x % side == 0 and corner.y % side == 0
  claim is_square_of(first, columns, result) and result.corner == corner

  var touching = empty_block, swept = Spill {}
  for step in 0..64 {
    invariant every y in 0..8 {
      every x in 0..8 {
        if 8 * y + x < step {
          are_touching(touching[y][x], first, corner.x + x, corner.y + y)
            and (touching[y][x] == 0 or has_tile_at(swept, x, y))
        }
      }
    }

    speeds = speeds_touching(first, corner.x + step % side, corner.y + step / side)
    touching[step / side][step % side] = speeds
    if speeds != 0 { swept = with_tile_at(swept, step % side, step / side) }
  }

  Square { touching, swept, tiles: corner.y / side * columns + corner.x / side, corner }
}

inline fn with_tile_at(swept: Spill, right: Offset, down: Offset) -> Spill {
  claim has_tile_at(result, right, down)
  claim every y in 0..8 {
    every x in 0..8 {
      if has_tile_at(swept, x, y) { has_tile_at(result, x, y) }
    }
  }

  swept.union(tile.shift(u64.max_value(), right, down))
}

// Returns the velocities whose move from (0, 0) touches the cell at (x, y). Within a group, each
// part of a velocity has one sign, so each test in rules.is_clear is a straight line through them.
inline fn speeds_touching(first: Velocity, x: Int, y: Int) -> Speeds {
  proved require first.x % side == 0 and first.y % side == 0
  claim are_touching(result, first, x, y)

  (east, south) = (if first.x < 0 { -1 } else { 1 }, if first.y < 0 { -1 } else { 1 })
  if east * x < 0 or south * y < 0 { return 0 }
  at_most(first, -east, 0, -east * x)
    & at_most(first, 0, -south, -south * y)
    & at_most(first, 2 * y - east, -2 * x - south, 0)
    & at_most(first, -2 * y - east, 2 * x - south, 0)
}

// Returns the velocities for which `a * x + b * y` is at most the limit.
inline fn at_most(first: Velocity, a: Int, b: Int, limit: Int) -> Speeds {
  half_plane(a, b, limit - a * first.x - b * first.y)
}

// The board has the cells where moves start.
pub simd fn keep_clear(terrain: Terrain, fan: Fan, edit board: Board) {
  board.update((patch, edit block) => clear_block(terrain, fan, patch, edit block))
}

pub inline fn clear_block(terrain: Terrain, fan: Fan, patch: Patch, edit block: Block) -> Speeds {
  claim if covers(patch.speeds, old block) {
    covers(result, block) and every seat: Seat {
      has_sled(block, seat)
        == (has_sled(old block, seat) and not stops(terrain, fan, patch.tile(), seat))
    }
  }

  var speeds = patch.speeds
  for i, square in fan {
    invariant if covers(patch.speeds, old block) {
      covers(speeds, block) and every seat: Seat {
        has_sled(block, seat)
          == (has_sled(old block, seat) and not stops(terrain, fan[..i], patch.tile(), seat))
      }
    }

    walls = walls_under(terrain, square, patch.tile())
    if walls.here | walls.east | walls.south | walls.south_east == 0 { continue }
    speeds = clear_square(square, walls, speeds, edit block)
  }

  speeds
}

pub inline fn walls_under(terrain: Terrain, square: Square, tile: Tile) -> Spill {
  claim result == walls_in(terrain, square, tile)

  north = Int(tile) + square.tiles
  south = north + terrain.grid.columns
  Spill {
    here: square.swept.here & ~terrain.open[north],
    east: square.swept.east & ~terrain.open[north + 1],
    south: square.swept.south & ~terrain.open[south],
    south_east: square.swept.south_east & ~terrain.open[south + 1],
  }
}

inline fn clear_square(square: Square, walls: Spill, speeds: Speeds, edit block: Block) -> Speeds {
  claim if covers(speeds, old block) {
    covers(result, block) and every seat: Seat {
      has_sled(block, seat) == (has_sled(old block, seat) and not hits(square, walls, 64, seat))
    }
  }

  blocked = blocked_sleds(square, walls, speeds, cells_in(block))
  var dangers = speeds_in(blocked)
  prove if covers(speeds, block) {
    every seat: Seat {
      every step in 0..64 {
        if has_sled(block, seat) {
          hits_at(square, walls, step % 8, step / 8, seat)
            == (has(square.touching[step / 8][step % 8], seat.lane, seat.row)
              and has(blocked[step / 8][step % 8], seat.x, seat.y))
        }
      }
    }
  }

  if dangers == 0 { return speeds }
  var left = block
  spec all = dangers
  spec var done = 0
  while dangers != 0 {
    invariant 0 <= done <= 64
    invariant every step in 0..64 {
      has_bit(dangers, step) == (step >= done and has_bit(all, step))
    }

    invariant if covers(speeds, block) {
      every seat: Seat {
        has_sled(left, seat) == (has_sled(block, seat) and not hits(square, walls, done, seat))
      }
    }

    step = masks.first_set_bit(dangers)
    remove(edit left, square.touching[step / 8][step % 8], blocked[step / 8][step % 8])
    dangers = masks.clear_first_set_bit(dangers)
    spec done = step + 1
  }

  block = left
  speeds_in(left)
}

// For each step, the sleds that have a wall that far away, if any of their velocities may hit it.
pub inline fn blocked_sleds(square: Square, walls: Spill, speeds: Speeds, sleds: Cells) -> Block {
  claim every y in 0..8 {
    every x in 0..8 { is_blocked(square, walls, speeds, sleds, x, y, result[y][x]) }
  }

  var blocked = empty_block
  for y in 0..8 {
    (west, east) = (below(walls.here, walls.south, y), below(walls.east, walls.south_east, y))
    for x in 0..8 {
      invariant every done in 0..x {
        is_blocked(square, walls, speeds, sleds, done, y, blocked[y][done])
      }

      blocked[y][x] = if square.touching[y][x] & speeds != 0 {
        across(west, east, x) & sleds
      } else {
        0
      }
    }
  }

  blocked
}

// Removes the sleds that have any of those velocities, and are in any of those cells.
inline fn remove(edit block: Block, speeds: Speeds, cells: Cells) {
  claim every seat: Seat {
    has_sled(block, seat)
      == (has_sled(old block, seat)
        and not (has(speeds, seat.lane, seat.row) and has(cells, seat.x, seat.y)))
  }

  for row in 0..8 {
    for k in 0..8 {
      invariant every y in 0..8 {
        every x in 0..8 {
          block[y][x]
            == if (y < row or (y == row and x < k)) and has(speeds, x, y) {
              (old block)[y][x] & ~cells
            } else {
              (old block)[y][x]
            }
        }
      }

      block[row][k] = if speeds & (u64(1) << (8 * row + k)) != 0 {
        block[row][k] & ~cells
      } else {
        block[row][k]
      }
    }
  }
}
