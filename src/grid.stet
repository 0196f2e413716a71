// How a track is cut into tiles, and its velocities into groups.
import ./rules { Velocity }
import ./tile { Bit, Cells, side }
import ./track { Point }

// A cell of the coarse grid stands for this many cells along each side. It has to divide a tile's
// side. outline.max_probe, the 32s in the claims of crossings.stet and some tests suppose that
// it's 4.
pub const coarseness = 4

// A tile is this many coarse cells along each side.
pub const part_side = side / coarseness

// The tiles that a coarse tile covers are its parts, which are numbered row by row.
pub const part_count = coarseness * coarseness

// A tile's number in a Grid.
pub type Tile = u32

// Tiles are numbered row by row. There's a margin of tiles around the track that's wider than any
// move, so a move never has to test whether it leaves the grid. Each cell of a tile covers `scale`
// cells of the track along each side.
pub data Grid { columns: u32, rows: u32, left: Int, top: Int, scale: Int }

// A group's number in Groups.
pub type Group = u32

// A group is 8 by 8 velocities. They're numbered row by row, with a border that no sled is fast
// enough to be in.
pub data Groups { columns: u32, rows: u32 }

// A sled gains at most 1 a turn and stops before it turns back, so it takes 1 + 2 + … + n cells to
// reach a speed of n.
fn top_speed_in(length: Size) -> Int {
  var speed = 0
  while (speed + 1) * (speed + 2) / 2 < length { speed += 1 }
  speed
}

// How many groups it takes to cover the speeds along one axis in one direction.
fn groups_in(length: Size) -> Int { top_speed_in(length) / side + 1 }

// In coarse tiles.
fn margin_for(length: Size) -> Int { groups_in(length) / coarseness + 2 }

pub fn Grid.new(width: Size, height: Size) -> Grid {
  (left, top) = (margin_for(width), margin_for(height))
  Grid {
    columns: u32(coarseness * (width.ceil_div(side * coarseness) + 2 * left)),
    rows: u32(coarseness * (height.ceil_div(side * coarseness) + 2 * top)),
    left: coarseness * left,
    top: coarseness * top,
    scale: 1,
  }
}

pub fn Grid.coarse(self) -> Grid {
  Grid {
    columns: @columns / coarseness,
    rows: @rows / coarseness,
    left: @left / coarseness,
    top: @top / coarseness,
    scale: @scale * coarseness,
  }
}

pub fn Grid.tile_count(self) -> Int { Int(@columns) * Int(@rows) }

// Returns the tile that has a cell of the track, and its bit there.
pub inline fn Grid.locate(self, at: Point) -> (Tile, Cells) {
  (x, y) = (at.x.floor_div(@scale), at.y.floor_div(@scale))
  number = (y.floor_div(side) + @top) * @columns + x.floor_div(side) + @left
  (u32(number), tile.single(x.floor_mod(side), y.floor_mod(side)))
}

// Returns the cell of the track that's at a tile's top left.
pub inline fn Grid.corner(self, at: Tile) -> Point {
  Point {
    x: (Int(at % @columns) - @left) * side * @scale,
    y: (Int(at / @columns) - @top) * side * @scale,
  }
}

// Returns the tile of the coarse grid that covers this one.
pub inline fn Grid.coarse_tile(self, at: Tile) -> Tile {
  at / @columns / coarseness * (@columns / coarseness) + at % @columns / coarseness
}

// Returns which part of its coarse tile this one is.
pub inline fn Grid.part_of(self, at: Tile) -> Int {
  at / @columns % coarseness * coarseness + at % coarseness
}

// Returns one of the tiles that a tile of the coarse grid covers.
pub inline fn Grid.tile_within(self, coarse: Tile, part: Int) -> Tile {
  columns = @columns / coarseness
  first = (coarse / columns * @columns + coarse % columns) * coarseness
  u32(first + part / coarseness * @columns + part % coarseness)
}

pub fn Groups.new(width: Size, height: Size) -> Groups {
  Groups { columns: u32(2 * groups_in(width) + 2), rows: u32(2 * groups_in(height) + 2) }
}

pub fn Groups.count(self) -> Int { Int(@columns) * Int(@rows) }

pub inline fn Groups.is_border(self, group: Group) -> Bool {
  not (0 < group % @columns < @columns - 1 and 0 < group / @columns < @rows - 1)
}

// Returns the group's velocity that's furthest to the west and north.
pub inline fn Groups.first(self, group: Group) -> Velocity {
  Velocity {
    x: (Int(group % @columns) - Int(@columns / 2)) * side,
    y: (Int(group / @columns) - Int(@rows / 2)) * side,
  }
}

// No sled is as fast as this along either axis, since it's in the border.
pub fn Groups.speed_limit(self) -> Velocity { @first(u32(@count() - 1)) }

// Returns the group that has a velocity, and its bit there.
pub fn Groups.locate(self, move: Velocity) -> (Group, Bit) {
  (column, row) = (move.x.floor_div(side) + @columns / 2, move.y.floor_div(side) + @rows / 2)
  (u32(row * @columns + column), side * move.y.floor_mod(side) + move.x.floor_mod(side))
}

// Returns the velocity that has this bit in the group that begins with `first`.
pub inline fn velocity_at(first: Velocity, bit: Bit) -> Velocity {
  Velocity { x: first.x + bit % side, y: first.y + bit / side }
}

// Returns the bits of the velocities in that group whose parts are both -1, 0 or 1.
pub inline fn crawling_in(first: Velocity) -> u64 {
  tile.rectangle(-1 - first.x, -1 - first.y, 1 - first.x, 1 - first.y)
}
