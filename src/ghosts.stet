// Ghosts stand in for all the sleds that a leg has dropped.
//
// A leg drops a move if its turn plus its guide's number is beyond the leg's bound. The guide never
// overrates a move, so when a dropped sled would cross the checkpoint, its turn plus the goal's
// number is beyond the bound too. The next leg gets a ghost on every move across the checkpoint, in
// the first turn for which that's so. No dropped sled can beat those, so if none of them finishes
// in the par, then nothing that was dropped matters.
import ./block { Board, Patch, Row, Stash, cells_in, each_word, empty_block, fill, row_of }
import ./grid { Group, coarseness, part_count, part_side }
import ./guide { Guide }
import ./race { Race }
import ./rooms { Room }
import ./rules { Velocity, crosses }
import ./sweep { Batch, in_group, in_turn, is_in_turn_order }
import ./terrain { covered_by }
import ./tile { Bit, Cells, has, rectangle, side }
import ./track { Checkpoint, Point }

// The number, the goal and the bound of the leg before. The goal is empty if it dropped nothing.
pub data Ghosts { leg: Size = 0, goal: [Batch] = [], bound: Int = 0 }

// The turn in which ghosts make the moves in one of the goal's batches.
pub spec fn Ghosts.turn_of(self, batch: Batch) -> Int { @bound + 1 - batch.turn }

// Returns the first and the last turn that have ghosts.
pub fn Ghosts.turns(self) -> (Int, Int)? {
  claim if is_in_turn_order(@goal) {
    every batch in @goal {
      result is some((first, last)) and first <= @turn_of(batch) <= last
    }
  }

  (@bound + 1 - (try @goal.last()).turn, @bound + 1 - @goal[0].turn)
}

// Returns a turn's ghosts, by room.
pub fn Ghosts.at(self, turn: Int) -> [Batch] {
  claim if is_in_turn_order(@goal) {
    every batch in @goal { result.has(batch) == (@turn_of(batch) == turn) }
  }

  in_turn(@goal, @bound + 1 - turn)
}

// A move that a leg considers in one turn, and makes only if it may leave at most `turns_left`.
pub data Candidate { turn: Int, turns_left: Int, group: Group, room: Room, bit: Bit }

// A sled would have made the move, and then crossed the checkpoint `turns_later` by a move in that
// batch of the goal. If it's dropped, and the guide hasn't overrated it, its ghost is no later.
pub proof fn no_dropped_sled_beats_its_ghost(
  guide: Guide,
  ghosts: Ghosts,
  move: Candidate,
  turns_later: Int,
  batch: Batch,
) {
  require ghosts.bound <= move.turn + move.turns_left  // This is what leg.run claims.
  claim if guide.within(move.group, move.room, move.turns_left) returns allowed {
    has_bit(allowed, move.bit)
      or guide.needs(move.group, move.room, move.bit) > turns_later + batch.turn
      or ghosts.turn_of(batch) <= move.turn + turns_later
  }
}

// Says whether a ghost makes any of the moves. Those are kept by tile and ghosts by room, so it
// looks in each room that has part of a move's tile.
pub fn Ghosts.make_any(self, race: Race, batch: Batch) -> Bool {
  (grid, first) = (race.terrain.grid, race.terrain.groups.first(batch.group))
  var found = false
  for ghosts in in_group(@at(batch.turn), batch.group) {
    haunted = ghosts.moves.by_site()
    batch.moves.each((patch, words) => race.rooms.each_over(patch.tile(), (room, floor) => {
      packed = haunted.get(room.site()) else return
      var coarse = empty_block
      packed.add_to(edit coarse)

      part = grid.part_of(patch.tile())
      Reach { columns, rows } = reach_of(race.checkpoints[@leg], grid.corner(patch.tile()), first)
      each_word(patch.speeds, words, (bit, cells) => {
        covered = enlarged(coarse[bit / 8][bit % 8], part % coarseness, part / coarseness)
        found |= cells & floor & covered & columns[bit % 8] & rows[bit / 8] != 0
      })
    }))
  }

  found
}

// Takes the ghosts that may leave at most that many turns, by the next leg's guide, from their
// rooms to the tiles of a fine board.
pub simd fn add(
  race: Race,
  checkpoint: Checkpoint,
  guide: Guide,
  turns: Int,
  group: Group,
  ghosts: Stash,
  edit out: Board,
) {
  (grid, first) = (race.terrain.grid, race.terrain.groups.first(group))
  ghosts.each((patch, words) => {
    room = patch.room()
    allowed = patch.speeds & guide.within(group, room, turns)
    if allowed == 0 { return }
    var coarse = empty_block
    each_word(patch.speeds, words, (bit, cells) => {
      coarse[bit / 8][bit % 8] = if (allowed >> bit) & 1 == 1 { cells } else { 0 }
    })

    out.make_room(part_count)
    occupied = cells_in(coarse)
    for part, open in race.rooms.parts_of(room) {
      (x, y) = (part % coarseness, part / coarseness)
      if enlarged(occupied, x, y) & open == 0 { continue }

      tile = grid.tile_within(race.rooms.coarse_tile_of(room), part)
      Reach { columns, rows } = reach_of(checkpoint, grid.corner(tile), first)
      speeds = fill(edit out.blocks[out.end], (row, k) => {
        enlarged(coarse[row][k], x, y) & open & columns[k] & rows[row]
      })

      out.patches[out.end] = Patch { speeds, site: tile }
      out.end += Int(speeds != 0)
    }
  })
}

// The cells of a tile from which a move comes level with a checkpoint, along each axis. There's a
// mask for each lane of a group, and for each row.
data Reach { columns: Row, rows: Row }

// A coarse cell also covers sleds that would pass the line's end. If a thin wall is there, their
// ghosts would begin on its far side, well ahead of any sled.
inline fn reach_of(line: Checkpoint, corner: Point, first: Velocity) -> Reach {
  // No move that crosses the checkpoint is left without its ghost.
  claim every from: Point {
    every move: Velocity {
      (x, y) = (from.x - corner.x, from.y - corner.y)
      (lane, row) = (move.x - first.x, move.y - first.y)
      is_in_block = 0 <= x < 8 and 0 <= y < 8 and 0 <= lane < 8 and 0 <= row < 8
      if is_in_block and crosses(line, from.x, from.y, move) {
        has(result.columns[lane], x, y) and has(result.rows[row], x, y)
      }
    }
  } by {
    a_crossing_comes_level(line, from, move)
  }

  (left, top) = (line.first.x - corner.x, line.first.y - corner.y)
  (right, bottom) = (line.last.x - corner.x, line.last.y - corner.y)
  Reach {
    columns: row_of(k => {
      rectangle(left - max(first.x + k, 0), 0, right - min(first.x + k, 0), side - 1)
    }),
    rows: row_of(k => {
      rectangle(0, top - max(first.y + k, 0), side - 1, bottom - min(first.y + k, 0))
    }),
  }
}

proof fn a_crossing_comes_level(line: Checkpoint, from: Point, move: Velocity) {
  claim if crosses(line, from.x, from.y, move) {
    line.first.x - max(move.x, 0) <= from.x <= line.last.x - min(move.x, 0)
      and line.first.y - max(move.y, 0) <= from.y <= line.last.y - min(move.y, 0)
  }
}

// Returns the cells that a coarse tile's cells cover, in the tile that's (x, y) within it.
inline fn enlarged(coarse: Cells, x: Int, y: Int) -> Cells {
  claim if 0 <= x < coarseness and 0 <= y < coarseness {
    every row in 0..8 {
      every column in 0..8 {
        has(result, column, row)
          == has(coarse, (8 * x + column) / coarseness, (8 * y + row) / coarseness)
      }
    }
  }

  first = u64(1) << (part_side * (side * y + x))
  var cells: Cells = 0
  for down in 0..part_side {
    for right in 0..part_side {
      is_set = coarse & (first <<% (side * down + right)) != 0
      cells |= if is_set { covered_by(right, down) } else { 0 }
    }
  }

  cells
}
