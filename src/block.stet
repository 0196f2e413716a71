// The bitboards of 8 by 8 velocities are kept side by side, a tile at a time. Sleds that are near
// each other have much the same velocities, so a vector instruction has work for most of its lanes.

import ./grid { Tile }
import ./rooms { Room }
import ./tile { Bit, Cells, Offset, each_bit, has }

// One tile of the bitboards of 8 velocities, from west to east.
pub type Row = [Cells; 8]

// One tile of the bitboards of a group of velocities, from north to south.
pub type Block = [Row; 8]

// A set of a group's velocities, laid out as a tile's cells are.
pub type Speeds = u64

const strip_size = 16

pub const empty_row: Row = [0; 8]
pub const empty_block: Block = [[0; 8]; 8]

// Where a block is. A board is either fine, and all of its sites are tiles, or coarse, and they're
// all rooms. Only the guide's boards and goals are coarse. Code that serves both kinds speaks of
// sites, and other code asks a patch for its `tile()` or its `room()`.
pub type Site = u32

// Says where a block is, and which of its velocities have sleds. If none has, the block may hold
// anything.
pub data Patch { speeds: Speeds, site: Site }

// The patch has to be from a fine board.
pub inline fn Patch.tile(self) -> Tile { @site }

// The patch has to be from a coarse board.
pub inline fn Patch.room(self) -> Room { Room(@site) }

// The blocks of one group are in the slots from `start` to `end`, and those before may be other
// groups'. Slot 0 is always empty, to stand for a block that's missing. The lists keep their length
// when the board is cleared, so that a block is only written once.
pub data Board {
  patches: List<Patch> = [Patch { speeds: 0, site: 0 }],
  blocks: List<Block> = [empty_block],
  start: Size = 1,
  end: Size = 1,
}

// The same, for keeping. It has just the words that aren't empty, which is about a quarter of them.
pub data Stash { patches: List<Patch> = [], words: List<Cells> = [] }

// One site of a stash.
pub data Packed { speeds: Speeds, words: [Cells] }

// A board whose blocks can be found by their sites.
pub data Pile { board: Board, slots: List<u32> }

// One bit of a block: the cell at (x, y), for the velocity in a lane and a row.
pub data Seat { lane: Offset, row: Offset, x: Offset, y: Offset }

pub spec fn has_sled(block: Block, seat: Seat) -> Bool {
  has(block[seat.row][seat.lane], seat.x, seat.y)
}

// Says whether a set has every velocity that has sleds in a block.
pub spec fn covers(speeds: Speeds, block: Block) -> Bool {
  every row in 0..8 {
    every lane in 0..8 { block[row][lane] == 0 or has(speeds, lane, row) }
  }
}

pub inline fn speeds_in(block: Block) -> Speeds {
  claim every y in 0..8 {
    every x in 0..8 { has(result, x, y) == (block[y][x] != 0) }
  }

  claim covers(result, block)

  var speeds: Speeds = 0
  for row in 0..8 { speeds |= speeds_in_row(block[row], row) }
  speeds
}

// A row at a time takes a third of the instructions that masks.bitmask_x64 would.
pub inline fn speeds_in_row(words: Row, row: Int) -> Speeds {
  claim every y in 0..8 {
    every x in 0..8 { has(result, x, y) == (y == row and words[x] != 0) }
  }

  var lanes: u8 = 0
  for k in 0..8 {
    lanes |= if words[k] != 0 { u8(1) << k } else { 0 }
  }

  u64(lanes) << (8 * row)
}

// A block that's a local variable is kept in memory, so the hot loops work on rows.
pub inline fn row_of(word: fn(Int) -> Cells) -> Row {
  var words = empty_row
  for k in 0..8 { words[k] = word(k) }
  words
}

// Sets the word in each row and lane, and returns the velocities that have sleds.
pub inline fn fill(edit block: Block, word: fn(Int, Int) -> Cells) -> Speeds {
  var speeds: Speeds = 0
  for row in 0..8 {
    words = row_of(k => word(row, k))
    block[row] = words
    speeds |= speeds_in_row(words, row)
  }

  speeds
}

// Returns the cells that have a sled of any velocity.
pub inline fn cells_in(block: Block) -> Cells {
  claim every seat: Seat {
    if has_sled(block, seat) { has(result, seat.x, seat.y) }
  }

  var merged = empty_row, cells: Cells = 0
  for row in 0..8 {
    for k in 0..8 { merged[k] |= block[row][k] }
  }

  for k in 0..8 { cells |= merged[k] }
  cells
}

// Empties the velocities that aren't in the set.
pub inline fn keep_speeds(edit block: Block, speeds: Speeds) {
  for row in 0..8 { block[row] = only_speeds(block[row], row, speeds) }
}

// The same for one row of a block.
pub inline fn only_speeds(words: Row, row: Int, speeds: Speeds) -> Row {
  claim every k in 0..8 {
    result[k] == if has(speeds, k, row) { words[k] } else { 0 }
  }

  var kept = empty_row
  for k in 0..8 {
    kept[k] = if speeds & (u64(1) << (8 * row + k)) != 0 { words[k] } else { 0 }
  }

  kept
}

pub inline fn Board.is_empty(self) -> Bool { @end == @start }

pub inline fn Board.clear(edit self) { @end = @start }

// Makes room for that many blocks beyond the end.
pub inline fn Board.make_room(edit self, count: Int) {
  if @blocks.size >= @end + count { return }
  @patches.grow_to(@end + count, Patch { speeds: 0, site: 0 })
  @blocks.grow_to(@end + count, empty_block)
}

// Adds a block that has the sleds of two others, and returns its slot. Its patch means nothing.
pub simd fn Board.add_union(edit self, first: Size, second: Size) -> Size {
  @make_room(1)
  for row in 0..8 {
    @blocks[@end][row] = row_of(k => @blocks[first][row][k] | @blocks[second][row][k])
  }

  @end += 1
  @end - 1
}

// Visits each block that has sleds.
pub inline fn Board.each(self, visit: fn(Patch, Block)) {
  for slot in @start..@end {
    if @patches[slot].speeds != 0 { visit(@patches[slot], @blocks[slot]) }
  }
}

// The same, for a visit that changes the block and returns the velocities that are left.
pub inline fn Board.update(edit self, visit: fn(Patch, edit Block) -> Speeds) {
  for slot in @start..@end {
    patch = @patches[slot]
    if patch.speeds != 0 { @patches[slot].speeds = visit(patch, edit @blocks[slot]) }
  }
}

// Takes velocities out of the patches, and leaves the blocks to the caller.
pub inline fn Board.restrict(edit self, allowed: fn(Site) -> Speeds) {
  for edit patch in @patches[@start..@end] { patch.speeds &= allowed(patch.site) }
}

// Visits the board a few blocks at a time, so that they stay in the first cache for several steps.
pub inline fn Board.in_strips(edit self, visit: fn(edit Board)) {
  (start, end) = (@start, @end)
  for first in start..end by strip_size {
    (@start, @end) = (first, min(first + strip_size, end))
    visit(edit self)
  }

  (@start, @end) = (start, end)
}

// Removes the blocks that have no sleds.
pub simd fn Board.tidy(edit self) {
  var end = @start
  for slot in @start..@end {
    if @patches[slot].speeds == 0 { continue }
    if end != slot {
      (@patches[end], @blocks[end]) = (@patches[slot], @blocks[slot])
    }

    end += 1
  }

  @end = end
}

pub fn Stash.of(board: Board) -> Stash {
  var stash = Stash {}
  stash.patches.reserve_exact(board.end - board.start)
  stash.words.reserve_exact(
    board.patches[board.start..board.end].sum(patch => patch.speeds.count_ones())
  )
  board.each((patch, block) => {
    stash.patches.push(patch)
    each_bit(patch.speeds, bit => stash.words.push(block[bit / 8][bit % 8]))
  })

  stash
}

// Within a site, velocities have to be added in order.
pub inline fn Stash.add(edit self, site: Site, bit: Bit, cells: Cells) {
  count = @patches.size
  if count > 0 and @patches[count - 1].site == site {
    @patches[count - 1].speeds |= u64(1) << bit
  } else {
    @patches.push(Patch { speeds: u64(1) << bit, site })
  }

  @words.push(cells)
}

// Visits each patch, with a word for each of its velocities.
pub inline fn Stash.each(self, visit: fn(Patch, [Cells])) {
  var start: Size = 0
  for patch in @patches {
    end = start + patch.speeds.count_ones()
    visit(patch, @words[start..end])
    start = end
  }
}

// Returns the sleds of one velocity in one site.
pub fn Stash.cells(self, site: Site, bit: Bit) -> Cells {
  var found: Cells = 0
  @each((patch, words) => {
    if patch.site == site and (patch.speeds >> bit) & 1 == 1 {
      found = words[(patch.speeds & ((u64(1) << bit) - 1)).count_ones()]
    }
  })

  found
}

// The sites may be in any order.
pub fn Stash.has_same_sleds(self, other: Stash) -> Bool {
  @words.size == other.words.size and @by_site() == other.by_site()
}

// Use this to look up more than a few sites, since `cells` reads the whole stash for each.
pub fn Stash.by_site(self) -> Map<Site, Packed> {
  var sites = Map<Site, Packed>(), start: Size = 0
  for patch in @patches {
    end = start + patch.speeds.count_ones()
    sites[patch.site] = Packed { speeds: patch.speeds, words: @words[start..end] }
    start = end
  }

  sites
}

pub fn Packed.add_to(self, edit block: Block) {
  each_word(@speeds, @words, (bit, cells) => { block[bit / 8][bit % 8] |= cells })
}

// Visits each of a patch's velocities, with its word.
pub inline fn each_word(speeds: Speeds, words: [Cells], visit: fn(Bit, Cells)) {
  var next: Size = 0
  each_bit(speeds, bit => {
    visit(bit, words[next])
    next += 1
  })
}

pub fn Pile.new(site_count: Int) -> Pile {
  Pile { board: Board {}, slots: List.filled(site_count, u32(0)) }
}

// Returns a site's slot, and adds an empty block if it has none.
pub inline fn Pile.slot_for(edit self, site: Site) -> Size {
  if @slots[site] == 0 {
    @board.make_room(1)
    @board.patches[@board.end] = Patch { speeds: 0, site }
    @slots[site] = u32(@board.end)
    @board.end += 1
  }

  slot = @slots[site]
  if @board.patches[slot].speeds == 0 { @board.blocks[slot] = empty_block }
  slot
}

// Adds velocities to a site's patch, without touching its block, and returns its slot. The board
// has to have room. Whether the site is new is hard to predict, so there's no branch on that.
pub inline fn Pile.reach(edit self, site: Site, speeds: Speeds) -> u32 {
  known = @slots[site]
  is_new = u32(known == 0)
  slot = known | (u32(@board.end) & (0 -% is_new))
  @slots[site] = slot
  @board.end += is_new
  @board.patches[slot] = Patch {
    speeds: speeds | (@board.patches[slot].speeds & (u64(is_new) -% 1)),
    site,
  }

  slot
}

// Adds the stash's sleds, but in each site only those with the velocities that `allowed` gives.
pub inline fn Pile.add(edit self, stash: Stash, allowed: fn(Patch) -> Speeds) {
  stash.each((patch, words) => {
    speeds = patch.speeds & allowed(patch)
    if speeds == 0 { return }
    slot = @slot_for(patch.site)
    @board.patches[slot].speeds |= speeds
    edit block = @board.blocks[slot]
    each_word(patch.speeds, words, (bit, cells) => {
      block[bit / 8][bit % 8] |= if (speeds >> bit) & 1 == 1 { cells } else { 0 }
    })
  })
}

pub simd fn Pile.add_board(edit self, board: Board) {
  board.each((patch, more) => {
    slot = @slot_for(patch.site)
    @board.patches[slot].speeds |= patch.speeds
    edit block = @board.blocks[slot]
    for row in 0..8 {
      for k in 0..8 { block[row][k] |= more[row][k] }
    }
  })
}

// Adds the stash's sleds, with the help of an empty pile. A site can be on the board only once.
pub fn Board.merge(edit self, stash: Stash, edit pile: Pile) {
  swap(edit self, edit pile.board)
  for slot in pile.board.start..pile.board.end {
    pile.slots[pile.board.patches[slot].site] = u32(slot)
  }

  pile.add(stash, patch => patch.speeds)
  pile.unlink()
  swap(edit self, edit pile.board)
}

// Forgets where the blocks are, which leaves `slots` free for another use.
pub inline fn Pile.unlink(edit self) {
  for patch in @board.patches[@board.start..@board.end] { @slots[patch.site] = 0 }
}

pub inline fn Pile.clear(edit self) {
  @unlink()
  @board.clear()
}
