// What a fan's squares hold, and why they find exactly the walls that a move touches.
part of walls

// Says whether a sled's move touches one of the walls, in a square's steps before `end`.
spec fn hits(square: Square, walls: Spill, end: Int, seat: Seat) -> Bool {
  any step in 0..min(end, 64) { hits_at(square, walls, step % 8, step / 8, seat) }
}

spec fn hits_at(square: Square, walls: Spill, x: Int, y: Int, seat: Seat) -> Bool {
  0 <= x < 8
    and 0 <= y < 8
    and has(square.touching[y][x], seat.lane, seat.row)
    and walls.has_cell(seat.x + x, seat.y + y)
}

// Says whether `cells` has the sleds that a wall may stop at one step.
spec fn is_blocked(
  square: Square,
  walls: Spill,
  speeds: Speeds,
  sleds: Cells,
  x: Offset,
  y: Offset,
  cells: Cells,
) -> Bool {
  every row in 0..8 {
    every column in 0..8 {
      has(cells, column, row)
        == (square.touching[y][x] & speeds != 0
          and has(sleds, column, row)
          and walls.has_cell(column + x, row + y))
    }
  }
}

spec fn walls_in(terrain: Terrain, square: Square, tile: Tile) -> Spill {
  north = tile + square.tiles
  south = north + terrain.grid.columns
  Spill {
    here: square.swept.here & ~terrain.open_in(north),
    east: square.swept.east & ~terrain.open_in(north + 1),
    south: square.swept.south & ~terrain.open_in(south),
    south_east: square.swept.south_east & ~terrain.open_in(south + 1),
  }
}

spec fn are_touching(speeds: Speeds, first: Velocity, x: Int, y: Int) -> Bool {
  every row in 0..8 {
    every lane in 0..8 {
      has(speeds, lane, row) == touches(first.x + lane, first.y + row, x, y)
    }
  }
}

// Says whether a spill has all of the 8 by 8 cells that begin there.
spec fn has_tile_at(swept: Spill, right: Int, down: Int) -> Bool {
  every y in down..down + 8 {
    every x in right..right + 8 { swept.has_cell(x, y) }
  }
}

spec fn is_square_of(first: Velocity, columns: u32, square: Square) -> Bool {
  corner = square.corner
  corner.x % 8 == 0
    and corner.y % 8 == 0
    and square.tiles == corner.y / 8 * columns + corner.x / 8
    and every y in 0..8 {
      every x in 0..8 {
        are_touching(square.touching[y][x], first, corner.x + x, corner.y + y)
          and (square.touching[y][x] == 0 or has_tile_at(square.swept, x, y))
      }
    }
}

spec fn is_in(square: Square, step: Point) -> Bool {
  0 <= step.x - square.corner.x < 8 and 0 <= step.y - square.corner.y < 8
}

// Says whether a step is in one of the fan's squares, or else none of the group's moves touches it.
spec fn has_step(fan: [Square], first: Velocity, step: Point) -> Bool {
  (any square in fan { is_in(square, step) }) or are_touching(0, first, step.x, step.y)
}

// A square is only left out if no move touches it.
proof fn fan_grows(
  before: [Square],
  after: [Square],
  first: Velocity,
  columns: u32,
  square: Square,
  step: Point,
) {
  require is_square_of(first, columns, square)
  require after == if square.swept.here != 0 { before + [square] } else { before }
  require has_step(before, first, step) or is_in(square, step)
  claim has_step(after, first, step)

  if is_in(square, step) and square.swept.here == 0 {
    (x, y) = (step.x - square.corner.x, step.y - square.corner.y)
    prove not square.swept.has_cell(x, y)
  }
}

// A cell that's up to two tiles from a square's corner is in one of the four that it reads.
proof fn reads_the_right_tiles(terrain: Terrain, square: Square, tile: Tile, x: Int, y: Int) {
  require square.corner.x % 8 == 0, square.corner.y % 8 == 0, 0 <= x < 16, 0 <= y < 16
  require square.tiles == square.corner.y / 8 * terrain.grid.columns + square.corner.x / 8
  require square.swept.has_cell(x, y)
  claim walls_in(terrain, square, tile).has_cell(x, y)
    == not terrain.is_open(tile, square.corner.x + x, square.corner.y + y)

  (right, down) = (if x < 8 { 0 } else { 1 }, if y < 8 { 0 } else { Int(terrain.grid.columns) })
  prove (square.corner.y + y).floor_div(8) == square.corner.y / 8 + y / 8
  prove (square.corner.y + y).floor_div(8) * terrain.grid.columns
      + (square.corner.x + x).floor_div(8)
    == square.tiles + down + right
  prove terrain.is_open(tile, square.corner.x + x, square.corner.y + y)
    == has(terrain.open_in(tile + square.tiles + down + right), x % 8, y % 8)
}

proof fn step_finds_its_wall(
  terrain: Terrain,
  square: Square,
  first: Velocity,
  tile: Tile,
  seat: Seat,
  step: Point,
) {
  require is_square_of(first, terrain.grid.columns, square), is_in(square, step)
  claim hits_at(
    square,
    walls_in(terrain, square, tile),
    step.x - square.corner.x,
    step.y - square.corner.y,
    seat,
  ) == clips_at(terrain, first, tile, seat, step)

  (x, y) = (step.x - square.corner.x, step.y - square.corner.y)
  if has(square.touching[y][x], seat.lane, seat.row) {
    reads_the_right_tiles(terrain, square, tile, seat.x + x, seat.y + y)
  }
}

proof fn square_finds_its_walls(
  terrain: Terrain,
  square: Square,
  first: Velocity,
  tile: Tile,
  seat: Seat,
) {
  require is_square_of(first, terrain.grid.columns, square)
  claim hits(square, walls_in(terrain, square, tile), 64, seat) == any step: Point {
    is_in(square, step) and clips_at(terrain, first, tile, seat, step)
  }

  (corner, walls) = (square.corner, walls_in(terrain, square, tile))
  prove every i in 0..64 {
    if hits_at(square, walls, i % 8, i / 8, seat) {
      any step: Point {
        is_in(square, step) and clips_at(terrain, first, tile, seat, step)
      }
    }
  } by {
    step_finds_its_wall(terrain, square, first, tile, seat, Point {
      x: corner.x + i % 8,
      y: corner.y + i / 8,
    })
  }

  prove every step: Point {
    if is_in(square, step) and clips_at(terrain, first, tile, seat, step) {
      hits(square, walls, 64, seat)
    }
  } by {
    one_step_is_a_hit(square, walls, 8 * (step.y - corner.y) + step.x - corner.x, seat)
  }
}

proof fn one_step_is_a_hit(square: Square, walls: Spill, step: Int, seat: Seat) {
  require 0 <= step < 64, hits_at(square, walls, step % 8, step / 8, seat)
  claim hits(square, walls, 64, seat)
}

proof fn fan_finds_the_walls(
  terrain: Terrain,
  fan: [Square],
  first: Velocity,
  tile: Tile,
  seat: Seat,
) {
  require every square in fan { is_square_of(first, terrain.grid.columns, square) }
  require every step: Point { has_step(fan, first, step) }
  claim stops(terrain, fan, tile, seat) == clips(terrain, first, tile, seat)

  prove every square in fan {
    hits(square, walls_in(terrain, square, tile), 64, seat) == any step: Point {
      is_in(square, step) and clips_at(terrain, first, tile, seat, step)
    }
  } by {
    square_finds_its_walls(terrain, square, first, tile, seat)
  }
}
