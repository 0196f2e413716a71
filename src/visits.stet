// Remembers where the sleds of one group of velocities have been.
import ./block { Block, Board, Speeds, row_of, speeds_in_row }
import ./grid { Tile }
import ./tile { Cells }

// Sleds of one group reach only part of a track, so the index grows a page of tiles at a time.
const page_tiles = 32

// Numbers the tiles that it's given, from 1 up. Page 0 stays empty.
pub data TileIndex { pages: List<u32> = [], numbers: List<u32> = [], count: u32 = 0 }

pub data Visits { index: TileIndex = TileIndex {}, seen: List<Block> = [] }

// Returns 0 for a tile that has no number.
pub inline fn TileIndex.get(self, tile: Tile) -> u32 {
  page = @pages.get(tile / page_tiles) else return 0
  @numbers[Int(page) * page_tiles + tile % page_tiles]
}

pub inline fn TileIndex.get_or_add(edit self, tile: Tile) -> u32 {
  known = @get(tile)
  if known != 0 { known } else { @add(tile) }
}

fn TileIndex.add(edit self, tile: Tile) -> u32 {
  @pages.grow_to(tile / page_tiles + 1, 0)
  @numbers.grow_to(page_tiles, 0)
  edit page = @pages[tile / page_tiles]
  if page == 0 {
    page = u32(@numbers.size / page_tiles)
    @numbers.grow_by(page_tiles, 0)
  }

  @count += 1
  @numbers[Int(page) * page_tiles + tile % page_tiles] = @count
  @count
}

// Records the board's sleds, and removes those that have been recorded before. A tile that's new
// starts with the cells that `barred` gives, and `note` is told the number of each tile and the
// velocities that are left in it.
pub inline fn Visits.keep_new(
  edit self,
  edit board: Board,
  barred: fn(Tile) -> Cells,
  note: fn(u32, Speeds),
) {
  for patch in board.patches[board.start..board.end] {
    if patch.speeds == 0 { continue }
    number = @index.get_or_add(patch.tile)
    if number > @seen.size {
      @seen.push([[barred(patch.tile); 8]; 8])
    } else {
      @seen.prefetch(number - 1)
    }
  }

  board.update((patch, edit block) => {
    number = @index.get(patch.tile)
    edit seen = @seen[number - 1]
    var speeds: Speeds = 0
    for row in 0..8 {
      (arrived, before) = (row_of(k => block[row][k]), row_of(k => seen[row][k]))
      fresh = row_of(k => arrived[k] & ~before[k])
      seen[row] = row_of(k => arrived[k] | before[k])
      block[row] = fresh
      speeds |= speeds_in_row(fresh, row)
    }

    note(number, speeds)
    speeds
  })
}
