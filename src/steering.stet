// Changes the velocities of sleds in every way that the ground under them allows.
import masks { bitmask_x64 }
import ./block {
  Block, Board, Patch, Pile, Row, Speeds, empty_block, empty_row, fill, only_speeds, row_of,
  speeds_in_row,
}
import ./grid { Group, Groups }
import ./terrain { Terrain }
import ./layer { Layer, Neighbors, Span, Store, edge, neighbors }
import ./rules { can_change, max_change }
import ./tile { Cells, each_bit, side }

// Forward gives the velocities that sleds can have next, and backward those that they can have had.
pub type Way = forward | backward

// What deep snow does to a group's 8 speeds along one axis. For each change from -2 to 2, a speed's
// mask is all ones if it takes the sleds of the speed that's so much greater.
type Drag { masks: [Row; 5], lean: Lean }

// Away from a crawl, every speed takes the sleds of the two before it, or of the two after it.
type Lean = before | after | mixed

// For each neighbor, the velocities of a group that can steer into it in deep snow or on firm
// ground, and those that can be reached from it.
type Borders { in_deep_snow: [Speeds; 8], on_firm_ground: [Speeds; 8], reached: [Speeds; 8] }

// It has a Drag for each column of groups and for each row, and Borders for each group.
pub type Steering { across: List<Drag>, down: List<Drag>, borders: List<Borders> }

// The slots of a tile's blocks in the 3 by 3 groups around one, in reading order.
pub type Sources = [u32; 9]

const no_sources: Sources = [0; 9]

pub fn Steering.new(groups: Groups, way: Way) -> Steering {
  first = groups.first(0)
  across = List.filled_by(groups.columns, i => drag_from(first.x + side * i, way))
  down = List.filled_by(groups.rows, i => drag_from(first.y + side * i, way))
  borders = List.filled_by(groups.count(), group => {
    (column, row) = (group % groups.columns, group / groups.columns)
    Borders {
      in_deep_snow: edges((x, y) => (depth(across, column + x, -x), depth(down, row + y, -y))),
      on_firm_ground: edges((_, _) => (1, 1)),
      reached: edges((x, y) => (depth(across, column, x), depth(down, row, y))),
    }
  })

  Steering { across, down, borders }
}

// Returns a group's edge toward each neighbor, given how deep that edge is across and down.
fn edges(depths: fn(Int, Int) -> (Int, Int)) -> [Speeds; 8] {
  var found = [u64(0); 8]
  for i, (x, y) in neighbors {
    (x_depth, y_depth) = depths(x, y)
    found[i] = edge(x, y, x_depth, y_depth)
  }

  found
}

fn drag_from(first: Int, way: Way) -> Drag {
  var masks = [empty_row; 5]
  for change in -max_change..=max_change {
    for k in 0..side {
      (speed, other) = (first + k, first + k + change)
      (from, to) = if way is :forward { (other, speed) } else { (speed, other) }
      if can_change(:deep_snow, from, to) { masks[change + max_change][k] = u64.max_value() }
    }
  }

  (no, yes) = (empty_row, [u64.max_value(); 8])
  if masks == [yes, yes, no, no, no] { return Drag { masks, lean: :before } }
  Drag { masks, lean: if masks == [no, no, no, yes, yes] { :after } else { :mixed } }
}

// Fills an empty pile with the sleds that steer into a group, given the last turn's. A patch may
// list velocities that turn out to have no sleds, since the next step finds those anyway. `sources`
// is all blank, before and after.
pub fn Steering.gather(
  self,
  terrain: Terrain,
  layer: Layer,
  group: Group,
  edit pile: Pile,
  edit sources: List<Sources>,
) {
  @list_sources(terrain, layer, group, edit pile, edit sources)
  @steer(terrain, layer, group, edit pile.board, edit sources)
}

// How far deep snow can bring sleds into a column or a row of groups, from the one before or after.
fn depth(drags: [Drag], at: Int, toward: Int) -> Int {
  taken = (drags.get(at) else return 1).masks
  1 + Int((if toward < 0 { taken[0][0] | taken[0][1] } else { taken[4][6] | taken[4][7] }) != 0)
}

// Works out where the sleds of a store's last board may steer, and returns its span.
pub simd fn Steering.finish(
  self,
  terrain: Terrain,
  group: Group,
  number: Int,
  edit store: Store,
) -> Span {
  Board { start, end, .. } = store.board
  store.spills.grow_to(end + 64, 0)
  borders = @borders[group]
  var all: Neighbors = 0, speeds: Speeds = 0
  for slot in start..end {
    patch = store.board.patches[slot]
    in_deep_snow = if terrain.tiles[patch.tile].deep_snow != 0 { patch.speeds } else { 0 }
    spilling = row_of(
      k => (borders.on_firm_ground[k] & patch.speeds) | (borders.in_deep_snow[k] & in_deep_snow)
    )
    spills = u8(speeds_in_row(spilling, 0))
    store.spills[slot] = spills
    all |= spills
    speeds |= patch.speeds
  }

  if speeds == 0 { return Span {} }
  Span { spills: all, store: u32(number), start: u32(start), end: u32(end) }
}

// The first half of `gather`. It gives the pile a patch for each tile that sleds may come from,
// with the velocities that they may reach. The group's own blocks come first, so that they're read
// in order.
pub simd fn Steering.list_sources(
  self,
  terrain: Terrain,
  layer: Layer,
  group: Group,
  edit pile: Pile,
  edit sources: List<Sources>,
) {
  own = layer.spans[group]
  pile.board.make_room(own.size())
  sources.grow_to(1 + own.size(), no_sources)
  for i, patch in layer.stores[own.store].board.patches[own.start..own.end] {
    if patch.speeds != 0 {
      sources[pile.reach(patch.tile, u64.max_value())][4] = own.start + u32(i)
    }
  }

  var neighbor = 0
  while neighbor < 8 {
    (x, y) = neighbors[neighbor]
    (span, toward_here) =
      (layer.spans[group + y * terrain.groups.columns + x], u8(0x80) >> neighbor)
    (reached, source) = (@borders[group].reached[neighbor], 3 * y + x + 4)
    neighbor += 1
    if span.spills & toward_here == 0 { continue }

    pile.board.make_room(span.size())
    sources.grow_to(pile.board.end + span.size(), no_sources)
    store = layer.stores[span.store]
    for first in Int(span.start)..Int(span.end) by 64 {
      spills = store.spills[first..first + 64]
      spilling = bitmask_x64(i => spills[i] & toward_here != 0)
      each_bit(spilling & (u64.max_value() >> max(first + 64 - span.end, 0)), i => {
        sources[pile.reach(store.board.patches[first + i].tile, reached)][source] = u32(first + i)
      })
    }
  }
}

// The blocks of one tile in three groups, from west to east.
data Band { west: read Block, middle: read Block, east: read Block }

// The lists that have the blocks of three groups, from west to east.
data Stores { west: [Block], middle: [Block], east: [Block] }

inline fn stores_around(layer: Layer, group: Int) -> Stores {
  Stores {
    west: layer.blocks_of(group - 1),
    middle: layer.blocks_of(group),
    east: layer.blocks_of(group + 1),
  }
}

inline fn Stores.band(self, slots: Sources, row: Int) -> Band {
  Band {
    west: @west[slots[3 * row]],
    middle: @middle[slots[3 * row + 1]],
    east: @east[slots[3 * row + 2]],
  }
}

// A lane may be up to 8 beyond either side of the middle block.
inline fn Band.word(self, row: Int, lane: Int) -> Cells {
  if lane < 0 {
    @west[row][lane + side]
  } else if lane < side {
    @middle[row][lane]
  } else {
    @east[row][lane - side]
  }
}

// Steers a row east and west on packed snow.
inline fn Band.spread(self, row: Int) -> Row {
  var out = empty_row
  for k in 0..8 {
    out[k] = @word(row, k - 1) | @word(row, k) | @word(row, k + 1)
  }

  out
}

// Steers the sleds that are in deep snow, as if that were everywhere.
inline fn in_deep_snow(north: Band, middle: Band, south: Band, across: Drag, down: Drag) -> Block {
  var rows = [empty_row; 12], block = empty_block
  match across.lean {
    :before => drag_rows(
      north,
      middle,
      south,
      edit rows,
      (band, row, k) => band.word(row, k - 2) | band.word(row, k - 1),
    )
    :after => drag_rows(
      north,
      middle,
      south,
      edit rows,
      (band, row, k) => band.word(row, k + 1) | band.word(row, k + 2),
    )
    :mixed => drag_rows(
      north,
      middle,
      south,
      edit rows,
      (band, row, k) => across.blend(k, change => band.word(row, k + change)),
    )
  }

  _ = match down.lean {
    :before => fill(edit block, (row, k) => rows[row][k] | rows[row + 1][k])
    :after => fill(edit block, (row, k) => rows[row + 3][k] | rows[row + 4][k])
    :mixed => fill(edit block, (row, k) => down.blend(row, change => rows[row + 2 + change][k]))
  }

  block
}

// Makes the middle block's rows, and two more on each side of them.
inline fn drag_rows(
  north: Band,
  middle: Band,
  south: Band,
  edit rows: [Row; 12],
  word: fn(Band, Int, Int) -> Cells,
) {
  for row in 0..2 {
    for k in 0..8 { rows[row][k] = word(north, row + 6, k) }
    for k in 0..8 { rows[row + 10][k] = word(south, row, k) }
  }

  for row in 0..8 {
    for k in 0..8 { rows[row + 2][k] = word(middle, row, k) }
  }
}

inline fn Drag.blend(self, speed: Int, word: fn(Int) -> Cells) -> Cells {
  (word(-2) & @masks[0][speed])
    | (word(-1) & @masks[1][speed])
    | (word(0) & @masks[2][speed])
    | (word(1) & @masks[3][speed])
    | (word(2) & @masks[4][speed])
}

// The second half of `gather`. It keeps just the velocities that are still in the patches.
pub simd fn Steering.steer(
  self,
  terrain: Terrain,
  layer: Layer,
  group: Group,
  edit out: Board,
  edit sources: [Sources],
) {
  columns = Int(terrain.groups.columns)
  (across, down) = (@across[group % columns], @down[group / columns])
  (above, beside) = (stores_around(layer, group - columns), stores_around(layer, group))
  under = stores_around(layer, group + columns)
  for place in out.start..out.end {
    if sources.get(place + 3) is some(coming) {
      beside.middle.prefetch(coming[4])
      beside.east.prefetch(coming[5])
      above.middle[coming[1]].prefetch(7)
      under.middle[coming[7]].prefetch(0)
    }

    (patch, slots) = (out.patches[place], sources[place])
    if patch.speeds == 0 { continue }

    (north, middle, south) = (above.band(slots, 0), beside.band(slots, 1), under.band(slots, 2))
    kinds = terrain.tiles[patch.tile]
    var dragged = empty_block
    if kinds.deep_snow != 0 { dragged = in_deep_snow(north, middle, south, across, down) }

    // On packed snow, each row takes the sleds of the three around it.
    edit block = out.blocks[place]
    var upper = north.spread(7), level = middle.spread(0)
    for row in 0..8 {
      lower = if row < 7 { middle.spread(row + 1) } else { south.spread(0) }
      var steered = empty_row
      for k in 0..8 {
        steered[k] = (dragged[row][k] & kinds.deep_snow)
          | ((upper[k] | level[k] | lower[k]) & kinds.packed_snow)
          | (middle.word(row, k) & kinds.ice)
      }

      block[row] = only_speeds(steered, row, patch.speeds)
      (upper, level) = (level, lower)
    }
  }

  if not out.is_empty() { sources[out.start..out.end].fill(no_sources) }
}
