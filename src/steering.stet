// Changes the velocities of sleds in every way that the ground under them allows.
import ./block {
  Block, Board, Patch, Pile, Row, Speeds, empty_block, empty_row, keep_speeds, speeds_in,
}
import ./grid { Group, Groups, Tile }
import ./terrain { Kinds, Terrain }
import ./rules { can_change, max_change }
import ./tile { side }

// Forward gives the velocities that sleds can have next, and backward those that they can have had.
pub type Way = forward | backward

// For each change of speed from -2 to 2, a mask for each of a group's 8 speeds along one axis. It's
// all ones if in deep snow that speed takes the sleds of the one that's so much greater.
type Drag = [Row; 5]

// It has a Drag for each column of groups, and for each row.
pub type Steering { across: List<Drag>, down: List<Drag> }

// The slots of a tile's blocks in the 3 by 3 groups around one, in reading order.
pub type Sources = [u32; 9]

const no_sources: Sources = [0; 9]

pub fn Steering.new(groups: Groups, way: Way) -> Steering {
  first = groups.first(0)
  Steering {
    across: List.filled_by(groups.columns, i => drag_from(first.x + side * i, way)),
    down: List.filled_by(groups.rows, i => drag_from(first.y + side * i, way)),
  }
}

fn drag_from(first: Int, way: Way) -> Drag {
  var drag: Drag = [empty_row; 5]
  for change in -max_change..=max_change {
    for k in 0..side {
      (speed, other) = (first + k, first + k + change)
      (from, to) = if way is :forward { (other, speed) } else { (speed, other) }
      if can_change(:deep_snow, from, to) { drag[change + max_change][k] = u64.max_value() }
    }
  }

  drag
}

// Fills an empty pile with the sleds that steer into a group, given the board of every group. In
// each tile it keeps just the velocities that `allowed` gives. `sources` is all blank, before and
// after.
pub inline fn Steering.gather(
  self,
  terrain: Terrain,
  boards: [Board],
  group: Group,
  edit pile: Pile,
  edit sources: List<Sources>,
  allowed: fn(Tile) -> Speeds,
) {
  @list_sources(terrain, boards, group, edit pile, edit sources)
  for edit patch in pile.board.patches[1..pile.board.end] { patch.speeds &= allowed(patch.tile) }
  @steer(terrain, boards, group, edit pile.board, edit sources)
}

// The velocities of a group that are within `depth` of the group that's (x, y) away from it.
inline fn edge(x: Int, y: Int, x_depth: Int, y_depth: Int) -> Speeds {
  tile.rectangle(
    if x > 0 { side - x_depth } else { 0 },
    if y > 0 { side - y_depth } else { 0 },
    if x < 0 { x_depth - 1 } else { side - 1 },
    if y < 0 { y_depth - 1 } else { side - 1 },
  )
}

// How far deep snow can bring sleds from the group before this one, or from the one after it.
inline fn depth(drag: Drag, toward: Int) -> Int {
  1 + Int((if toward < 0 { drag[0][0] | drag[0][1] } else { drag[4][6] | drag[4][7] }) != 0)
}

// Gives the pile a patch for each tile that sleds may come from, with the velocities that they may
// reach.
fn Steering.list_sources(
  self,
  terrain: Terrain,
  boards: [Board],
  group: Group,
  edit pile: Pile,
  edit sources: List<Sources>,
) {
  columns = terrain.groups.columns
  (across, down) = (@across[group % columns], @down[group / columns])
  for y in -1..=1 {
    for x in -1..=1 {
      board = boards[group + y * columns + x]
      if board.is_empty() { continue }
      pile.board.make_room(board.end)
      sources.grow_to(pile.board.end + board.end, no_sources)

      (x_depth, y_depth) = (depth(across, x), depth(down, y))
      (near, far) = (edge(-x, -y, 1, 1), edge(-x, -y, x_depth, y_depth))
      reached = edge(x, y, x_depth, y_depth)
      for slot in 1..board.end {
        Patch { speeds, tile } = board.patches[slot]
        if speeds & far == 0 { continue }
        if speeds & near == 0 and terrain.tiles[tile].deep_snow == 0 { continue }
        if pile.slots[tile] == 0 {
          pile.slots[tile] = u32(pile.board.end)
          pile.board.patches[pile.board.end] = Patch { speeds: 0, tile }
          pile.board.end += 1
        }

        place = pile.slots[tile]
        pile.board.patches[place].speeds |= reached
        sources[place][3 * y + x + 4] = u32(slot)
      }
    }
  }
}

// The blocks of one tile in three groups, from west to east.
data Band { west: read Block, middle: read Block, east: read Block }

inline fn band(boards: [Board], middle: Int, slots: Sources, at: Int) -> Band {
  Band {
    west: boards[middle - 1].blocks[slots[at - 1]],
    middle: boards[middle].blocks[slots[at]],
    east: boards[middle + 1].blocks[slots[at + 1]],
  }
}

// A lane may be up to 8 beyond either side of the middle block.
inline fn Band.word(self, row: Int, lane: Int) -> u64 {
  if lane < 0 {
    @west[row][lane + side]
  } else if lane < side {
    @middle[row][lane]
  } else {
    @east[row][lane - side]
  }
}

// Steers a row east and west on packed snow.
inline fn Band.spread(self, row: Int) -> Row {
  var out = empty_row
  for k in 0..8 {
    out[k] = @word(row, k - 1) | @word(row, k) | @word(row, k + 1)
  }

  out
}

// The same in deep snow.
inline fn Band.dragged(self, row: Int, drag: Drag) -> Row {
  var out = empty_row
  for k in 0..8 {
    out[k] = (@word(row, k - 2) & drag[0][k])
      | (@word(row, k - 1) & drag[1][k])
      | (@word(row, k) & drag[2][k])
      | (@word(row, k + 1) & drag[3][k])
      | (@word(row, k + 2) & drag[4][k])
  }

  out
}

simd fn Steering.steer(
  self,
  terrain: Terrain,
  boards: [Board],
  group: Group,
  edit out: Board,
  edit sources: [Sources],
) {
  columns = Int(terrain.groups.columns)
  (across, down) = (@across[group % columns], @down[group / columns])
  for place in 1..out.end {
    slots = replace(edit sources[place], no_sources)
    patch = out.patches[place]
    if patch.speeds == 0 { continue }

    north = band(boards, group - columns, slots, 1)
    middle = band(boards, group, slots, 4)
    south = band(boards, group + columns, slots, 7)
    kinds = terrain.tiles[patch.tile]
    var block = on_firm_ground(north, middle, south, kinds)
    if kinds.deep_snow != 0 {
      var rows = [empty_row; 12]
      for row in 0..2 { rows[row] = north.dragged(row + 6, across) }
      for row in 0..8 { rows[row + 2] = middle.dragged(row, across) }
      for row in 0..2 { rows[row + 10] = south.dragged(row, across) }
      for row in 0..8 {
        for k in 0..8 {
          dragged = (rows[row][k] & down[0][row])
            | (rows[row + 1][k] & down[1][row])
            | (rows[row + 2][k] & down[2][row])
            | (rows[row + 3][k] & down[3][row])
            | (rows[row + 4][k] & down[4][row])
          block[row][k] |= dragged & kinds.deep_snow
        }
      }
    }

    keep_speeds(edit block, patch.speeds)
    out.blocks[place] = block
    out.patches[place].speeds = speeds_in(block)
  }
}

// Steers the sleds that are on packed snow or ice.
inline fn on_firm_ground(north: Band, middle: Band, south: Band, kinds: Kinds) -> Block {
  var rows = [empty_row; 10], block = empty_block
  rows[0] = north.spread(7)
  for row in 0..8 { rows[row + 1] = middle.spread(row) }
  rows[9] = south.spread(0)
  for row in 0..8 {
    for k in 0..8 {
      steered = (rows[row][k] | rows[row + 1][k] | rows[row + 2][k]) & kinds.packed_snow
      block[row][k] = steered | (middle.word(row, k) & kinds.ice)
    }
  }

  block
}
