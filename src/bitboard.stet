// Sets of positions on a whole track, as tiles that are shifted a word at a time.
import ./rules { Velocity }
import ./tile { Cells, Offset, side }
import ./track { Point }

// A tile's number in a Grid.
pub type Tile = u32

// How a track is cut into tiles, which are numbered row by row. It has a border of one tile all
// around, so that a shift can write to all four tiles that it may spill into, without testing them.
pub data Grid { columns: u32, rows: u32 }

// A move, as a number of tiles and what's left over.
pub data Shift { tiles: Int, right: Offset, down: Offset }

pub fn Grid.new(width: Size, height: Size) -> Grid {
  Grid { columns: u32(width.ceil_div(side) + 2), rows: u32(height.ceil_div(side) + 2) }
}

pub fn Grid.tile_count(self) -> Int { Int(@columns) * Int(@rows) }

// Returns the tile that has a cell, and its bit there.
pub fn Grid.locate(self, at: Point) -> (Tile, Cells) {
  require at.x >= 0, at.y >= 0

  (u32((at.y / side + 1) * @columns + at.x / side + 1), tile.single(at.x % side, at.y % side))
}

// Returns a tile's top left cell.
pub inline fn Grid.corner(self, at: Tile) -> Point {
  Point { x: (Int(at % @columns) - 1) * side, y: (Int(at / @columns) - 1) * side }
}

pub fn Grid.shift_by(self, move: Velocity) -> Shift {
  Shift {
    tiles: move.y.floor_div(side) * @columns + move.x.floor_div(side),
    right: move.x.floor_mod(side),
    down: move.y.floor_mod(side),
  }
}

// It lists the tiles that aren't empty, so reading and clearing it cost nothing for the others.
pub type Bitboard { columns: u32, tiles: List<Cells>, occupied: List<Tile>, occupied_count: Size }

pub fn Bitboard.new(grid: Grid) -> Bitboard {
  Bitboard {
    columns: grid.columns,
    tiles: List.filled(grid.tile_count(), u64(0)),
    occupied: List.filled(grid.tile_count() + 1, u32(0)),
    occupied_count: 0,
  }
}

pub inline fn Bitboard.get(self, at: Tile) -> Cells { @tiles[at] }

pub inline fn Bitboard.occupied_tiles(self) -> [Tile] { @occupied[..@occupied_count] }

// A branch here would be hard to predict. So the tile is always written after the end of the list,
// which only grows to include it if it's new.
pub inline fn Bitboard.add(edit self, at: Tile, cells: Cells) {
  before = @tiles[at]
  @tiles[at] = before | cells
  @occupied[@occupied_count] = at
  @occupied_count += Int((before == 0) & (cells != 0))
}

// Adds a tile's cells after a move. There has to be one, and they all have to land on the track.
pub inline fn Bitboard.add_shifted(edit self, from: Tile, cells: Cells, shift: Shift) {
  spill = tile.shift(cells, shift.right, shift.down)
  to = u32(Int(from) + shift.tiles)
  @add(to, spill.here)
  @add(to + 1, spill.east)
  @add(to + @columns, spill.south)
  @add(to + @columns + 1, spill.south_east)
}

// Visits each tile that isn't empty, and leaves the board empty.
pub inline fn Bitboard.drain(edit self, visit: fn(Tile, Cells)) {
  for at in @occupied[..@occupied_count] { visit(at, replace(edit @tiles[at], 0)) }
  @occupied_count = 0
}

pub fn Bitboard.clear(edit self) {
  @drain((_, _) => {})
}
