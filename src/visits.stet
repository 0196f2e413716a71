// Remembers where the sleds of one group of velocities have been.
import ./block { Block, Board, Site, Speeds, row_of, speeds_in_row }
import ./tile { Cells }

// Sleds of one group reach only part of a track, so the index grows a page of sites at a time.
const page_size = 32

// Numbers the sites that it's given, from 1 up. Page 0 stays empty.
pub data SiteIndex { pages: List<u32> = [], numbers: List<u32> = [], count: u32 = 0 }

// Blocks are kept in chunks of this many, so that they're never moved.
const chunk_size = 16

// `sites` lists those that have numbers, and `seen` has a block for each that isn't forgotten.
pub data Visits {
  index: SiteIndex = SiteIndex {},
  sites: List<Site> = [],
  seen: List<List<Block>> = [],
  forgotten: Size = 0,
}

// Returns 0 for a site that has no number.
pub inline fn SiteIndex.get(self, site: Site) -> u32 {
  page = @pages.get(site / page_size) else return 0
  @numbers[Int(page) * page_size + site % page_size]
}

fn SiteIndex.add(edit self, site: Site) -> u32 {
  @pages.grow_to(site / page_size + 1, 0)
  @numbers.grow_to(page_size, 0)
  edit page = @pages[site / page_size]
  if page == 0 {
    page = u32(@numbers.size / page_size)
    @numbers.grow_by(page_size, 0)
  }

  @count += 1
  @numbers[Int(page) * page_size + site % page_size] = @count
  @count
}

// Makes sure that each of the board's sites has a block, and starts fetching it, since it's seldom
// in the cache. A new one has already seen the cells that `barred` gives.
pub inline fn Visits.prepare(edit self, board: Board, barred: fn(Site) -> Cells) {
  for patch in board.patches[board.start..board.end] {
    if patch.speeds == 0 { continue }
    number = @index.get(patch.site)
    if number == 0 {
      @add(patch.site, barred(patch.site))
    } else {
      @seen[(number - 1) / chunk_size].prefetch((number - 1) % chunk_size)
    }
  }
}

// Records the sleds of a board that's been prepared for, and removes those that have been recorded
// before. `note` is told the number of each site, and the velocities that are left in it.
pub inline fn Visits.keep_new(edit self, edit board: Board, note: fn(u32, Speeds)) {
  board.update((patch, edit block) => {
    number = @index.get(patch.site)
    edit seen = @seen[(number - 1) / chunk_size][(number - 1) % chunk_size]
    var speeds: Speeds = 0
    for row in 0..8 {
      (arrived, before) = (row_of(k => block[row][k]), row_of(k => seen[row][k]))
      fresh = row_of(k => arrived[k] & ~before[k])
      seen[row] = row_of(k => arrived[k] | before[k])
      block[row] = fresh
      speeds |= speeds_in_row(fresh, row)
    }

    note(number, speeds)
    speeds
  })
}

// Frees the oldest blocks, for as long as their sites are sure to have no more visits.
pub inline fn Visits.forget(edit self, is_done: fn(Site) -> Bool) {
  while @forgotten < @sites.size and is_done(@sites[@forgotten]) {
    @forgotten += 1
    if @forgotten % chunk_size == 0 { @seen[@forgotten / chunk_size - 1] = [] }
  }
}

inline fn Visits.add(edit self, site: Site, barred: Cells) {
  if (@index.add(site) - 1) % chunk_size == 0 {
    @seen.push([])
    @seen[@seen.size - 1].reserve_exact(chunk_size)
  }

  @sites.push(site)
  @seen[@seen.size - 1].push([[barred; 8]; 8])
}
