// Remembers where the sleds of one group of velocities have been.
import ./block { Block, Board, Speeds, row_of, speeds_in_row }
import ./grid { Tile }
import ./tile { Cells }

// Sleds of one group reach only part of a track, so the index grows a page of tiles at a time.
const page_tiles = 32

// Numbers the tiles that it's given, from 1 up. Page 0 stays empty.
pub data TileIndex { pages: List<u32> = [], numbers: List<u32> = [], count: u32 = 0 }

// Blocks are kept in chunks of this many, so that they're never moved.
const chunk_size = 16

// `tiles` lists those that have numbers, and `seen` has a block for each that isn't forgotten.
pub data Visits {
  index: TileIndex = TileIndex {},
  tiles: List<Tile> = [],
  seen: List<List<Block>> = [],
  forgotten: Size = 0,
}

// Returns 0 for a tile that has no number.
pub inline fn TileIndex.get(self, tile: Tile) -> u32 {
  page = @pages.get(tile / page_tiles) else return 0
  @numbers[Int(page) * page_tiles + tile % page_tiles]
}

fn TileIndex.add(edit self, tile: Tile) -> u32 {
  @pages.grow_to(tile / page_tiles + 1, 0)
  @numbers.grow_to(page_tiles, 0)
  edit page = @pages[tile / page_tiles]
  if page == 0 {
    page = u32(@numbers.size / page_tiles)
    @numbers.grow_by(page_tiles, 0)
  }

  @count += 1
  @numbers[Int(page) * page_tiles + tile % page_tiles] = @count
  @count
}

// Makes sure that each of the board's tiles has a block, and starts fetching it, since it's seldom
// in the cache. A new one has already seen the cells that `barred` gives.
pub inline fn Visits.prepare(edit self, board: Board, barred: fn(Tile) -> Cells) {
  for patch in board.patches[board.start..board.end] {
    if patch.speeds == 0 { continue }
    number = @index.get(patch.tile)
    if number == 0 {
      @add(patch.tile, barred(patch.tile))
    } else {
      @seen[(number - 1) / chunk_size].prefetch((number - 1) % chunk_size)
    }
  }
}

// Records the sleds of a board that's been prepared for, and removes those that have been recorded
// before. `note` is told the number of each tile, and the velocities that are left in it.
pub inline fn Visits.keep_new(edit self, edit board: Board, note: fn(u32, Speeds)) {
  board.update((patch, edit block) => {
    number = @index.get(patch.tile)
    edit seen = @seen[(number - 1) / chunk_size][(number - 1) % chunk_size]
    var speeds: Speeds = 0
    for row in 0..8 {
      (arrived, before) = (row_of(k => block[row][k]), row_of(k => seen[row][k]))
      fresh = row_of(k => arrived[k] & ~before[k])
      seen[row] = row_of(k => arrived[k] | before[k])
      block[row] = fresh
      speeds |= speeds_in_row(fresh, row)
    }

    note(number, speeds)
    speeds
  })
}

// Frees the oldest blocks, for as long as their tiles are sure to have no more visits.
pub inline fn Visits.forget(edit self, is_done: fn(Tile) -> Bool) {
  while @forgotten < @tiles.size and is_done(@tiles[@forgotten]) {
    @forgotten += 1
    if @forgotten % chunk_size == 0 { @seen[@forgotten / chunk_size - 1] = [] }
  }
}

inline fn Visits.add(edit self, tile: Tile, barred: Cells) {
  if (@index.add(tile) - 1) % chunk_size == 0 {
    @seen.push([])
    @seen[@seen.size - 1].reserve_exact(chunk_size)
  }

  @tiles.push(tile)
  @seen[@seen.size - 1].push([[barred; 8]; 8])
}
