// Remembers where sleds of one velocity have been, and the most checkpoints that any had crossed.
//
// A sled is dropped if an earlier one had its place and velocity and at least as many checkpoints,
// since that one could copy all of its later moves and finish sooner. So one number for each cell
// is enough. The numbers are stored a bit at a time, in planes, so that 64 are compared at once.
import ./bitboard { Grid, Tile }
import ./gates { Patch }
import ./tile { Cells }

// Sleds of one velocity reach only part of a track, so memory is taken a page of tiles at a time.
const page_tiles = 16

// A position among the tiles that aren't all wall, in an order that keeps neighbors in one page.
pub type Slot = u32

// How tiles are laid out, which is the same for every velocity.
pub type Layout { slots: List<Slot>, page_count: Size, plane_count: Size }

// `open` has each tile's cells that aren't wall.
pub fn Layout.new(grid: Grid, open: [Cells], checkpoint_count: Size) -> Layout {
  var slots = List.filled(grid.tile_count(), u32(0)), next: Slot = 0
  for top in 0..Int(grid.rows) by 4 {
    for column in 0..Int(grid.columns) {
      for row in top..min(top + 4, Int(grid.rows)) {
        at = row * grid.columns + column
        slots[at] = next
        if open[at] != 0 { next += 1 }
      }
    }
  }

  Layout {
    slots,
    page_count: next.ceil_div(page_tiles),
    plane_count: u64(checkpoint_count + 1).bit_width(),
  }
}

// A cell's number is 0 if no sled has been there, and otherwise 1 more than the count. Pages are
// numbered from 1, so that 0 can mean that there's none yet.
pub type Visits { pages: List<u32> = [], planes: List<Cells> = [] }

pub fn Visits.new(layout: Layout) -> Visits {
  Visits { pages: List.filled(layout.page_count, u32(0)) }
}

// Starts fetching a tile's planes, which are seldom in the cache.
pub inline fn Visits.prefetch(self, layout: Layout, at: Tile) {
  slot = layout.slots[at]
  page = @pages[slot / page_tiles]
  if page != 0 { @planes.prefetch(layout.start_of(page, slot)) }
}

// Records sleds that have arrived, and returns those that are worth following. Within a turn, call
// it with the lower counts first, since a sled that's level with a better one may still tie.
//
// `clear` gives the tile's cells that this velocity reaches without clipping a wall. That's slow to
// work out, so the first arrival gives all the others the highest number, which no sled can beat.
pub inline fn Visits.admit(
  edit self,
  layout: Layout,
  arrived: Patch,
  clear: fn() -> Cells,
) -> Cells {
  slot = layout.slots[arrived.tile]
  edit page = @pages[slot / page_tiles]
  if page == 0 {
    @planes.grow_by(page_tiles * layout.plane_count, 0)
    page = u32(@planes.size / (page_tiles * layout.plane_count))
  }

  start = layout.start_of(page, slot)
  edit planes = @planes[start..start + layout.plane_count]
  var known: Cells = 0
  for plane in planes { known |= plane }
  if known == 0 { planes.fill(~clear()) }
  raise(edit planes, arrived.cells, u64(arrived.crossed) + 1)
}

inline fn Layout.start_of(self, page: u32, slot: Slot) -> Int {
  (Int(page - 1) * page_tiles + slot % page_tiles) * @plane_count
}

// Raises the given cells' numbers to `number`, and returns those that were lower.
inline fn raise(edit planes: [Cells], cells: Cells, number: u64) -> Cells {
  // The highest bit that differs decides, so each plane overrules those before it.
  var lower: Cells = 0
  for bit, plane in planes {
    lower = if (number >> bit) & 1 == 1 { lower | ~plane } else { lower & ~plane }
  }

  raised = cells & lower
  for bit, edit plane in planes {
    plane = if (number >> bit) & 1 == 1 { plane | raised } else { plane & ~raised }
  }

  raised
}
