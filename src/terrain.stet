// A track's ground as masks, which say where a move is clear and where a sled can steer into it.
import ./bitboard { Grid, Tile }
import ./rules { Velocity, can_steer }
import ./tile { Cells, side }
import ./track { Ground, Point, Track }

const grounds: [Ground; 3] = [:packed_snow, :ice, :deep_snow]

// A set of kinds of ground, with a bit for each of `grounds`.
pub type Footing = Int where 0 <= it < 8

pub type Terrain {
  pub readonly grid: Grid,
  // No sled can go faster than this along either axis.
  pub readonly top_speed: Velocity,
  // For each Footing, the cells of each tile that have such ground.
  masks: List<List<Cells>>,
  drawn: Footing,
  // A byte for each cell, column by column, says which of the 8 cells from there to the east aren't
  // wall. So a single load gives the 8 by 8 cells at any corner, and not only at a tile's. It has a
  // margin as wide as the fastest move.
  windows: List<u8>,
  column_size: Int,
}

// A move, as distances in `windows`: from its start to its end, and from its end back to each cell
// that it touches.
pub type Route { to_end: Int, path: List<Int> }

pub fn Terrain.new(track: Track) -> Terrain {
  grid = Grid.new(track.width, track.height)
  top_speed = Velocity { x: top_speed_in(track.width), y: top_speed_in(track.height) }
  column_size = track.height + 2 * top_speed.y + side

  var masks = List.filled(8, List.filled(grid.tile_count(), u64(0))), drawn: Footing = 0
  var windows = List.filled((track.width + 2 * top_speed.x) * column_size, u8(0))
  for y in 0..track.height {
    var window: u8 = 0
    for x in reverse -top_speed.x..track.width {
      window = window <<% 1
      if grounds.find(track.cell(x, y).ground) is some(kind) {
        window |= 1
        drawn |= 1 << kind
        (at, cell) = grid.locate(Point { x, y })
        masks[1 << kind][at] |= cell
      }

      windows[(x + top_speed.x) * column_size + y + top_speed.y] = window
    }
  }

  // Each set of several grounds is the union of two smaller sets.
  for footing in [3, 5, 6, 7] {
    rest = footing & (footing - 1)
    for at in 0..grid.tile_count() {
      masks[footing][at] = masks[rest][at] | masks[footing - rest][at]
    }
  }

  Terrain { grid, top_speed, masks, drawn, windows, column_size }
}

// A sled gains at most 1 a turn and stops before it turns back, so it takes 1 + 2 + … + n cells to
// reach a speed of n.
fn top_speed_in(length: Size) -> Int {
  var speed = 0
  while (speed + 1) * (speed + 2) / 2 < length { speed += 1 }
  speed
}

// Returns the kinds of ground on this track that allow a change of velocity, which may be none.
pub fn Terrain.footing(self, from: Velocity, to: Velocity) -> Footing {
  var footing: Footing = 0
  for kind, ground in grounds {
    if can_steer(ground, from, to) { footing |= 1 << kind }
  }

  footing & @drawn
}

// Returns each tile's cells that have one of those kinds of ground.
pub fn Terrain.mask(self, footing: Footing) -> [Cells] { @masks[footing] }

// Returns each tile's cells that aren't wall.
pub fn Terrain.open_cells(self) -> [Cells] { @masks[@drawn] }

pub fn Terrain.has_room_for(self, move: Velocity) -> Bool {
  move.x.abs() <= @top_speed.x and move.y.abs() <= @top_speed.y
}

pub fn Terrain.route(self, move: Velocity) -> Route {
  require @has_room_for(move)

  to_end = move.x * @column_size + move.y
  Route { to_end, path: path_of(move).map(step => step.x * @column_size + step.y - to_end) }
}

// Returns the cells that a move from (0, 0) touches, by following it from each into the next.
pub fn path_of(move: Velocity) -> List<Point> {
  (across, down) = (move.x.abs(), move.y.abs())
  var path: List<Point> = [Point { x: 0, y: 0 }], x = 0, y = 0
  while x < across or y < down {
    // This is negative if the move leaves the cell by its side, and 0 if by its corner.
    exit = (2 * x + 1) * down - (2 * y + 1) * across
    if exit == 0 { path.extend([Point { x: x + 1, y }, Point { x, y: y + 1 }]) }
    if exit <= 0 { x += 1 }
    if exit >= 0 { y += 1 }
    path.push(Point { x, y })
  }

  path.map(step => Point { x: step.x * move.x.sign(), y: step.y * move.y.sign() })
}

// Returns the cells of a tile from which a move wouldn't end in a wall.
pub inline fn Terrain.lands_from(self, at: Tile, route: Route) -> Cells {
  @windows.load_le64(@window_of(at) + route.to_end)
}

// Returns the cells of a tile where a move can end without having touched a wall.
pub inline fn Terrain.clear_into(self, at: Tile, route: Route) -> Cells {
  end = @window_of(at)
  var clear = u64.max_value()
  for offset in route.path { clear &= @windows.load_le64(end + offset) }
  clear
}

// The tile can't be in the grid's border.
inline fn Terrain.window_of(self, at: Tile) -> Int {
  corner = @grid.corner(at)
  (corner.x + @top_speed.x) * @column_size + corner.y + @top_speed.y
}
