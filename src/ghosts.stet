// Ghosts stand in for all the sleds that a leg has dropped.
//
// A leg drops a move if its turn plus its guide's number is beyond the leg's bound. That sum never
// falls along a line, so a dropped sled can't cross the checkpoint until it's beyond the bound
// there too. The next leg gets a ghost on every move across the checkpoint, in the first turn for
// which that's so. No dropped sled can beat those, so if none of them finishes in the par, then
// nothing that was dropped matters.
import ./block { Board, Patch, Stash, cells_in, each_word, empty_block, fill }
import ./grid { Grid, Group, coarseness }
import ./guide { Guide }
import ./sweep { Batch, in_group, in_turn }
import ./terrain { Terrain, quarter }
import ./tile { Cells }

// The goal and the bound of the leg before. The goal is empty if that leg dropped nothing.
pub data Ghosts { goal: [Batch] = [], bound: Int = 0 }

// Returns the first and the last turn that have ghosts.
pub fn Ghosts.turns(self) -> (Int, Int)? {
  (@bound + 1 - (try @goal.last()).turn, @bound + 1 - @goal[0].turn)
}

// Returns a turn's ghosts, on the coarse grid.
pub fn Ghosts.at(self, turn: Int) -> [Batch] { in_turn(@goal, @bound + 1 - turn) }

// Says whether a ghost makes any of the moves.
pub fn Ghosts.make_any(self, grid: Grid, batch: Batch) -> Bool {
  var found = false
  for ghosts in in_group(@at(batch.turn), batch.group) {
    batch.moves.each((patch, words) => {
      (x, y) = (patch.tile % grid.columns % coarseness, patch.tile / grid.columns % coarseness)
      each_word(patch.speeds, words, (bit, cells) => {
        found |= cells & enlarged(ghosts.moves.cells(grid.coarse_tile(patch.tile), bit), x, y) != 0
      })
    })
  }

  found
}

// Puts on the board the ghosts that may leave at most that many turns, by the next leg's guide.
pub simd fn add(
  terrain: Terrain,
  guide: Guide,
  turns: Int,
  group: Group,
  ghosts: Stash,
  edit out: Board,
) {
  grid = terrain.grid
  ghosts.each((patch, words) => {
    allowed = patch.speeds & guide.within(group, patch.tile, turns)
    if allowed == 0 { return }
    var coarse = empty_block
    each_word(patch.speeds, words, (bit, cells) => {
      coarse[bit / 8][bit % 8] = if (allowed >> bit) & 1 == 1 { cells } else { 0 }
    })

    out.make_room(coarseness * coarseness)
    (first, occupied) = (grid.first_within(patch.tile), cells_in(coarse))
    for i in 0..coarseness * coarseness {
      (x, y) = (i % coarseness, i / coarseness)
      tile = u32(first + y * grid.columns + x)
      open = terrain.open[tile]
      if enlarged(occupied, x, y) & open == 0 { continue }

      speeds = fill(edit out.blocks[out.end], (row, k) => enlarged(coarse[row][k], x, y) & open)
      out.patches[out.end] = Patch { speeds, tile }
      out.end += 1
    }
  })
}

// Returns the cells that a coarse tile's cells cover, in the tile that's (x, y) within it.
inline fn enlarged(coarse: Cells, x: Int, y: Int) -> Cells {
  first = u64(1) << (16 * y + 2 * x)
  (if coarse & first != 0 { quarter(0, 0) } else { 0 })
    | (if coarse & (first <<% 1) != 0 { quarter(1, 0) } else { 0 })
    | (if coarse & (first <<% 8) != 0 { quarter(0, 1) } else { 0 })
    | (if coarse & (first <<% 9) != 0 { quarter(1, 1) } else { 0 })
}
