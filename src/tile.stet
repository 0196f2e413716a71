// A tile is 8 by 8 cells in one word. Sleds spread in narrow bands that run in every direction, and
// a band fills far more of a square word than of a word that's one row of 64.
import masks

pub const side = 8

// A set of a tile's cells. The cell at (x, y) is bit 8 * y + x.
pub type Cells = u64

// A column or a row of a tile.
pub type Offset = Int where 0 <= it < side

// One of the nine lines between and around a tile's columns, or its rows.
pub type Edge = Int where 0 <= it <= side

pub type Bit = Int where 0 <= it < 64

// What a half plane's sum gains from one cell to the next. It's at most 32 times a sled's speed,
// and a speed of 2^22 would take a straight of 2^43 cells.
type Slope = i32 where -(1 << 27) < it < 1 << 27

// A tile's cells after a shift, which can spill into three of its neighbors.
pub data Spill { here: Cells = 0, east: Cells = 0, south: Cells = 0, south_east: Cells = 0 }

const first_column: Cells = 0x0101_0101_0101_0101

pub inline fn single(x: Offset, y: Offset) -> Cells { u64(1) << (side * y + x) }

// Moves every cell east by `right` and south by `down`.
pub inline fn shift(cells: Cells, right: Offset, down: Offset) -> Spill {
  claim every y in 0..8 {
    every x in 0..8 {
      has(result.here, x, y) == has(cells, x - right, y - down)
        and has(result.east, x, y) == has(cells, x + side - right, y - down)
        and has(result.south, x, y) == has(cells, x - right, y + side - down)
        and has(result.south_east, x, y) == has(cells, x + side - right, y + side - down)
    }
  } by bits

  staying = columns_before(side - right)
  west = (cells & staying) <<% right
  east = (cells & ~staying) >> (side - right)

  // It takes two shifts to move a word by as much as all 64 of its bits.
  up = 63 - side * down
  Spill {
    here: west <<% (side * down),
    east: east <<% (side * down),
    south: (west >> 1) >> up,
    south_east: (east >> 1) >> up,
  }
}

// x and y are counted from the first tile's corner.
pub spec fn Spill.has_cell(self, x: Int, y: Int) -> Bool {
  has(@here, x, y)
    or has(@east, x - side, y)
    or has(@south, x, y - side)
    or has(@south_east, x - side, y - side)
}

pub inline fn Spill.union(self, other: Spill) -> Spill {
  Spill {
    here: @here | other.here,
    east: @east | other.east,
    south: @south | other.south,
    south_east: @south_east | other.south_east,
  }
}

// Returns the 8 by 8 cells that begin `right` columns into a tile, and go on into the next.
pub inline fn across(west: Cells, east: Cells, right: Edge) -> Cells {
  claim every y in 0..8 {
    every x in 0..8 {
      has(result, x, y) == (has(west, x + right, y) or has(east, x + right - side, y))
    }
  }

  select(columns_before(side - right), west >> right, east <<% (side - right))
}

// Returns the 8 by 8 cells that begin `down` rows into a tile, and go on into the one below.
pub inline fn below(north: Cells, south: Cells, down: Edge) -> Cells {
  claim every y in 0..8 {
    every x in 0..8 {
      has(result, x, y) == (has(north, x, y + down) or has(south, x, y + down - side))
    }
  }

  select(rows_before(down), south, north).rotate_right(side * down % 64)
}

// Takes the mask's cells from the first, and the rest from the second.
inline fn select(mask: Cells, first: Cells, second: Cells) -> Cells {
  second ^ ((first ^ second) & mask)
}

// Returns the cells where `east * x + south * y` is at most the limit.
pub inline fn half_plane(east: Int, south: Int, limit: Int) -> Cells {
  claim every y in 0..8 {
    every x in 0..8 { has(result, x, y) == (east * x + south * y <= limit) }
  }

  if limit < (side - 1) * (min(east, 0) + min(south, 0)) { return 0 }
  if limit >= (side - 1) * (max(east, 0) + max(south, 0)) { return u64.max_value() }

  // The sums fit in 32 bits, so 16 cells are tested at once.
  (a, b, c) = (Slope(east), Slope(south), i32(limit))
  masks.bitmask_x64(cell => a * i32(cell % side) + b * i32(cell / side) <= c)
}

// Visits the number of each bit that's set, from the lowest.
pub inline fn each_bit(bits: u64, visit: fn(Bit)) {
  var rest = bits
  while rest != 0 {
    visit(masks.first_set_bit(rest))
    rest = masks.clear_first_set_bit(rest)
  }
}

// Returns the part of a rectangle that's inside the tile. Its four limits are inclusive.
pub inline fn rectangle(left: Int, top: Int, right: Int, bottom: Int) -> Cells {
  claim every y in 0..8 {
    every x in 0..8 {
      has(result, x, y) == (left <= x <= right and top <= y <= bottom)
    }
  } by bits

  columns = columns_before(right.clamp(-1, side - 1) + 1) & ~columns_before(left.clamp(0, side))
  rows = rows_before(bottom.clamp(-1, side - 1) + 1) & ~rows_before(top.clamp(0, side))
  columns & rows
}

inline fn columns_before(edge: Edge) -> Cells { first_column * ((u64(1) << edge) - 1) }

inline fn rows_before(edge: Edge) -> Cells {
  if edge == side { u64.max_value() } else { (u64(1) << (side * edge)) - 1 }
}

pub spec fn has(cells: Cells, x: Int, y: Int) -> Bool {
  0 <= x < 8 and 0 <= y < 8 and (cells >> (8 * y + x)) & 1 == 1
}

test "a shift carries cells over the tile's edges" {
  corners = single(0, 0) | single(7, 0) | single(0, 7) | single(7, 7)
  expect shift(corners, 0, 0) == Spill { here: corners, east: 0, south: 0, south_east: 0 }
  expect shift(corners, 2, 1) == Spill {
    here: single(2, 1),
    east: single(1, 1),
    south: single(2, 0),
    south_east: single(1, 0),
  }
}

test rectangle {
  1, 0, 2, 1    => 0x0606
  -5, 7, 20, 30 => 0xff00_0000_0000_0000
  3, 0, 2, 7    => 0
  8, 0, 9, 7    => 0
}

test half_plane {
  1, 0, 1    => 0x0303_0303_0303_0303
  0, -1, -7  => 0xff00_0000_0000_0000
  1, 1, 1    => 0x0103
  3, -5, -36 => 0
  3, -5, 21  => 0xffff_ffff_ffff_ffff
}
