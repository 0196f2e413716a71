// A track's ground as masks, a tile at a time.
import masks
import ./grid { Grid, Groups, Tile, coarseness, part_count, part_side }
import ./tile { Cells, has, side }
import ./track { Ground, Point, Track, blank, is_deep_snow, is_ice, is_off_course, is_wall }

// The cells of a tile that have each kind of ground. A coarse cell has every kind that's in any of
// the cells that it covers.
pub data Kinds { packed_snow: Cells = 0, ice: Cells = 0, deep_snow: Cells = 0 }

// Some of the cells that a coarse tile covers, in each of its parts.
pub type Parts = [Cells; part_count]

// The track on the fine grid. For each tile, it has the kinds of ground and the cells that aren't
// wall.
pub data Terrain {
  width: Size,
  height: Size,
  grid: Grid,
  groups: Groups,
  kinds: List<Kinds>,
  open: List<Cells>,
}

pub spec fn Terrain.open_in(self, tile: Int) -> Cells { @open.get(tile) else 0 }

// x and y are counted from a tile's corner, and may be far outside it.
pub spec fn Terrain.is_open(self, tile: Int, x: Int, y: Int) -> Bool {
  has(
    @open_in(tile + y.floor_div(8) * @grid.columns + x.floor_div(8)),
    x.floor_mod(8),
    y.floor_mod(8),
  )
}

// Whether ground that's off the course is as it's drawn, or is wall.
pub type OffCourse = drawn | fenced

// A row of the drawing is read this many symbols at a time.
const run_size = 64

pub simd fn Terrain.new(track: Track, off_course: OffCourse) -> Terrain {
  grid = Grid(track.width, track.height)
  var tiles = List.filled(grid.tile_count(), Kinds {})
  for y in 0..track.height {
    row = track.row(y)
    (first, _) = grid.locate(Point { x: 0, y })
    for x in 0..row.size by run_size {
      var run = [blank; run_size]
      if x + run_size <= row.size {
        run[..].copy_from(row[x..x + run_size])
      } else {
        run[..row.size - x].copy_from(row[x..])
      }

      var open = ~masks.bitmask_x64(i => is_wall(run[i]))
      if off_course is :fenced { open &= ~masks.bitmask_x64(i => is_off_course(run[i])) }
      if open == 0 { continue }
      ice = open & masks.bitmask_x64(i => is_ice(run[i]))
      deep_snow = open & masks.bitmask_x64(i => is_deep_snow(run[i]))
      packed_snow = open & ~(ice | deep_snow)
      for i, edit kinds in tiles[first + x / side..][..run_size / side] {
        kinds.packed_snow |= as_row(packed_snow, i, y)
        kinds.ice |= as_row(ice, i, y)
        kinds.deep_snow |= as_row(deep_snow, i, y)
      }
    }
  }

  (width, height) = (track.width, track.height)
  Terrain {
    width,
    height,
    grid,
    groups: Groups(width, height),
    kinds: tiles,
    open: open_cells(tiles),
  }
}

// Returns one tile's share of a run, in the row of the tile where it belongs.
inline fn as_row(run: u64, tile: Int, y: Size) -> Cells {
  ((run >> (side * tile)) & 0xff) << (side * (y % side))
}

pub fn Terrain.set_ground(edit self, at: Point, ground: Ground) {
  (number, cell) = @grid.locate(at)
  edit kinds = @kinds[number]
  kinds.packed_snow = with_cell(kinds.packed_snow, cell, ground is :packed_snow)
  kinds.ice = with_cell(kinds.ice, cell, ground is :ice)
  kinds.deep_snow = with_cell(kinds.deep_snow, cell, ground is :deep_snow)
  @open[number] = with_cell(@open[number], cell, ground is not :wall)
}

fn with_cell(cells: Cells, cell: Cells, is_in: Bool) -> Cells {
  if is_in { cells | cell } else { cells & ~cell }
}

pub inline fn Terrain.open_parts(self, coarse: Tile) -> Parts {
  var parts: Parts = [0; part_count]
  for part, edit cells in parts { cells = @open[@grid.tile_within(coarse, part)] }
  parts
}

// Returns the coarse cells that aren't all wall, in each tile of the coarse grid.
pub fn Terrain.coarse_open(self) -> List<Cells> {
  var open = List.filled(@grid.coarse().tile_count(), u64(0))
  for at, cells in @open {
    if cells != 0 {
      open[@grid.coarse_tile(u32(at))] |= shrunk(cells, @grid.part_of(u32(at)))
    }
  }

  open
}

// Returns the ground of a coarse tile, as if it had only those cells.
pub fn Terrain.coarse_kinds(self, coarse: Tile, parts: Parts) -> Kinds {
  var found = Kinds {}
  for part, cells in parts {
    kinds = @kinds[@grid.tile_within(coarse, part)]
    found.packed_snow |= shrunk(kinds.packed_snow & cells, part)
    found.ice |= shrunk(kinds.ice & cells, part)
    found.deep_snow |= shrunk(kinds.deep_snow & cells, part)
  }

  found
}

// Returns the coarse cells that cover those cells of a part.
pub inline fn shrunk(cells: Cells, part: Int) -> Cells {
  var coarse: Cells = 0
  for y in 0..part_side {
    for x in 0..part_side {
      if cells & covered_by(x, y) != 0 { coarse |= tile.single(x, y) }
    }
  }

  coarse << (part_side * (side * (part / coarseness) + part % coarseness))
}

const covered_by_first = tile.rectangle(0, 0, coarseness - 1, coarseness - 1)

// Returns the cells of a tile that its coarse cell at (x, y) covers.
pub inline fn covered_by(x: Int, y: Int) -> Cells {
  covered_by_first << (coarseness * (side * y + x))
}

pub fn open_cells(ground: [Kinds]) -> List<Cells> {
  ground.map(kinds => kinds.packed_snow | kinds.ice | kinds.deep_snow)
}
