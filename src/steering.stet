// Changes the velocities of sleds in every way that the ground under them allows. It serves both
// fine and coarse boards, so it's given the `kinds` of ground at each of their sites.
import masks { bitmask_x64 }
import ./block {
  Block, Board, Patch, Pile, Row, Seat, Speeds, empty_block, empty_row, fill, has_sled, only_speeds,
  row_of, speeds_in_row,
}
import ./grid { Group, Groups }
import ./terrain { Kinds }
import ./layer { Layer, Neighbors, Span, Store, edge, neighbors, opposite }
import ./rules { allows, can_change, max_change }
import ./tile { Cells, Offset, each_bit, has, side }
import ./track { Ground }

part proofs/steering

// Forward gives the velocities that sleds can have next, and backward those that they can have had.
pub type Way = forward | backward

// What deep snow does to a group's 8 speeds along one axis. For each change from -2 to 2, a speed's
// mask is all ones if it takes the sleds of the speed that's so much greater.
type Drag { masks: [Row; 5], lean: Lean }
  claim every i in 0..5 {
    every k in 0..8 {
      match @lean {
        :before => @masks[i][k] == all_if(i < 2)
        :after => @masks[i][k] == all_if(i > 2)
        :mixed => @masks[i][k] == 0 or @masks[i][k] == u64.max_value()
      }
    }
  }

// Away from a crawl, every speed takes the sleds of the two before it, or of the two after it.
type Lean = before | after | mixed

// For each neighbor, the velocities of a group that can steer into it in deep snow or on firm
// ground, and those that can be reached from it.
type Borders { in_deep_snow: [Speeds; 8], on_firm_ground: [Speeds; 8], reached: [Speeds; 8] }

// It has a Drag for each column of groups and for each row, and Borders for each group.
pub type Steering { groups: Groups, across: List<Drag>, down: List<Drag>, borders: List<Borders> }

// The slots of a site's blocks in the 3 by 3 groups around one, in reading order.
pub type Sources = [u32; 9]

const no_sources: Sources = [0; 9]

pub fn Steering.new(groups: Groups, way: Way) -> Steering {
  first = groups.first(0)
  across = List.filled_by(groups.columns, i => drag_from(first.x + side * i, way))
  down = List.filled_by(groups.rows, i => drag_from(first.y + side * i, way))
  borders = List.filled_by(groups.count(), group => {
    (column, row) = (group % groups.columns, group / groups.columns)
    Borders {
      in_deep_snow: edges((x, y) => (depth(across, column + x, -x), depth(down, row + y, -y))),
      on_firm_ground: edges((_, _) => (1, 1)),
      reached: edges((x, y) => (depth(across, column, x), depth(down, row, y))),
    }
  })

  Steering { groups, across, down, borders }
}

// Returns a group's edge toward each neighbor, given how deep that edge is across and down.
fn edges(depths: fn(Int, Int) -> (Int, Int)) -> [Speeds; 8] {
  var found = [u64(0); 8]
  for i, (x, y) in neighbors {
    (x_depth, y_depth) = depths(x, y)
    found[i] = edge(x, y, x_depth, y_depth)
  }

  found
}

// Says whether a speed takes the sleds of the one that's greater by `change`, on some ground.
spec fn Drag.takes(self, ground: Ground, speed: Offset, change: Int) -> Bool {
  match ground {
    :wall => false
    :packed_snow => -1 <= change <= 1
    :ice => change == 0
    :deep_snow => -2 <= change <= 2 and @masks[change + 2][speed] != 0
  }
}

spec fn referee_allows(way: Way, ground: Ground, speed: Int, other: Int) -> Bool {
  if way is :forward { allows(ground, other, speed) } else { allows(ground, speed, other) }
}

fn drag_from(first: Int, way: Way) -> Drag {
  claim every ground: Ground {
    every k: Offset {
      every change: Int {
        result.takes(ground, k, change)
          == referee_allows(way, ground, first + k, first + k + change)
      }
    }
  }

  var masks = [empty_row; 5]
  for change in -max_change..max_change + 1 {
    for k in 0..side {
      invariant is_drag_up_to(masks, first, way, change, k)

      (speed, other) = (first + k, first + k + change)
      (from, to) = if way is :forward { (other, speed) } else { (speed, other) }
      if can_change(:deep_snow, from, to) { masks[change + max_change][k] = u64.max_value() }
    }
  }

  (no, yes) = (empty_row, [u64.max_value(); 8])
  if masks == [yes, yes, no, no, no] { return Drag { masks, lean: :before } }
  Drag { masks, lean: if masks == [no, no, no, yes, yes] { :after } else { :mixed } }
}

// Fills an empty pile with the sleds that steer into a group, given the last turn's. A patch may
// list velocities that turn out to have no sleds, since the next step finds those anyway. `sources`
// is all blank, before and after.
pub fn Steering.gather(
  self,
  kinds: [Kinds],
  layer: Layer,
  group: Group,
  edit pile: Pile,
  edit sources: List<Sources>,
) {
  @list_sources(layer, group, edit pile, edit sources)
  @steer(kinds, layer, group, edit pile.board, edit sources)
}

// How far deep snow can bring sleds into a column or a row of groups, from the one before or after.
fn depth(drags: [Drag], at: Int, toward: Int) -> Int {
  taken = (drags.get(at) else return 1).masks
  1 + Int((if toward < 0 { taken[0][0] | taken[0][1] } else { taken[4][6] | taken[4][7] }) != 0)
}

// Works out where the sleds of a store's last board may steer, and returns its span.
pub simd fn Steering.finish(
  self,
  kinds: [Kinds],
  group: Group,
  number: Int,
  edit store: Store,
) -> Span {
  Board { start, end, .. } = store.board
  store.spills.grow_to(end + 64, 0)
  borders = @borders[group]
  var all: Neighbors = 0, speeds: Speeds = 0
  for slot in start..end {
    patch = store.board.patches[slot]
    in_deep_snow = if kinds[patch.site].deep_snow != 0 { patch.speeds } else { 0 }
    spilling = row_of(
      k => (borders.on_firm_ground[k] & patch.speeds) | (borders.in_deep_snow[k] & in_deep_snow)
    )
    spills = u8(speeds_in_row(spilling, 0))
    store.spills[slot] = spills
    all |= spills
    speeds |= patch.speeds
  }

  if speeds == 0 { return Span {} }
  Span { spills: all, store: u32(number), start: u32(start), end: u32(end) }
}

// The first half of `gather`. It gives the pile a patch for each site that sleds may come from,
// with the velocities that they may reach. The group's own blocks come first, so that they're read
// in order.
pub simd fn Steering.list_sources(
  self,
  layer: Layer,
  group: Group,
  edit pile: Pile,
  edit sources: List<Sources>,
) {
  own = layer.spans[group]
  pile.board.make_room(own.size())
  sources.grow_to(1 + own.size(), no_sources)
  for i, patch in layer.stores[own.store].board.patches[own.start..own.end] {
    if patch.speeds != 0 {
      sources[pile.reach(patch.site, u64.max_value())][4] = own.start + u32(i)
    }
  }

  for neighbor, (x, y) in neighbors {
    span = layer.spans[group + y * @groups.columns + x]
    toward_here = u8(1) << opposite(neighbor)
    (reached, source) = (@borders[group].reached[neighbor], 3 * y + x + 4)
    if span.spills & toward_here == 0 { continue }

    pile.board.make_room(span.size())
    sources.grow_to(pile.board.end + span.size(), no_sources)
    store = layer.stores[span.store]
    for first in Int(span.start)..Int(span.end) by 64 {
      spills = store.spills[first..first + 64]
      spilling = bitmask_x64(i => spills[i] & toward_here != 0)
      each_bit(spilling & (u64.max_value() >> max(first + 64 - span.end, 0)), i => {
        sources[pile.reach(store.board.patches[first + i].site, reached)][source] = u32(first + i)
      })
    }
  }
}

// The blocks of one site in three groups, from west to east.
data Band { west: read Block, middle: read Block, east: read Block }

// The blocks of one site in 3 by 3 groups.
data Bands { north: Band, middle: Band, south: Band }

// The lists that have the blocks of three groups, from west to east.
data Stores { west: [Block], middle: [Block], east: [Block] }

inline fn stores_around(layer: Layer, group: Int) -> Stores {
  Stores {
    west: layer.blocks_of(group - 1),
    middle: layer.blocks_of(group),
    east: layer.blocks_of(group + 1),
  }
}

inline fn Stores.band(self, slots: Sources, row: Int) -> Band {
  Band {
    west: @west[slots[3 * row]],
    middle: @middle[slots[3 * row + 1]],
    east: @east[slots[3 * row + 2]],
  }
}

// A lane may be up to 8 beyond either side of the middle block.
inline fn Band.word(self, row: Int, lane: Int) -> Cells {
  claim result == @word_at(row, lane)

  if lane < 0 {
    @west[row][lane + side]
  } else if lane < side {
    @middle[row][lane]
  } else {
    @east[row][lane - side]
  }
}

// Steers a row east and west on packed snow.
inline fn Band.spread(self, row: Int) -> Row {
  claim every k in 0..8 { result[k] == @spread_at(row, k) }

  var out = empty_row
  for k in 0..8 {
    out[k] = @word(row, k - 1) | @word(row, k) | @word(row, k + 1)
  }

  out
}

// Steers the sleds that are in deep snow, as if that were everywhere.
inline fn in_deep_snow(bands: Bands, across: Drag, down: Drag) -> Block {
  claim every row in 0..8 {
    every k in 0..8 { result[row][k] == dragged_at(bands, across, down, row, k) }
  }

  var rows = [empty_row; 12]
  drag_across(bands, across, edit rows)
  drag_down(rows, down)
}

inline fn drag_across(bands: Bands, across: Drag, edit rows: [Row; 12]) {
  claim every row in 0..12 {
    every k in 0..8 { rows[row][k] == dragged_across(bands, across, row - 2, k) }
  }

  match across.lean {
    :before =>
      drag_rows(bands, edit rows, (band, row, k) => band.word(row, k - 2) | band.word(row, k - 1))
    :after =>
      drag_rows(bands, edit rows, (band, row, k) => band.word(row, k + 1) | band.word(row, k + 2))
    :mixed => drag_rows(
      bands,
      edit rows,
      (band, row, k) => across.blend(k, change => band.word(row, k + change)),
    )
  }
}

inline fn drag_down(rows: [Row; 12], down: Drag) -> Block {
  claim every row in 0..8 {
    every k in 0..8 {
      result[row][k] == down.blend_of(
        row,
        rows[row][k],
        rows[row + 1][k],
        rows[row + 2][k],
        rows[row + 3][k],
        rows[row + 4][k],
      )
    }
  }

  var block = empty_block
  _ = match down.lean {
    :before => fill(edit block, (row, k) => rows[row][k] | rows[row + 1][k])
    :after => fill(edit block, (row, k) => rows[row + 3][k] | rows[row + 4][k])
    :mixed => fill(edit block, (row, k) => down.blend(row, change => rows[row + 2 + change][k]))
  }

  block
}

// Makes the middle block's rows, and two more on each side of them.
inline fn drag_rows(bands: Bands, edit rows: [Row; 12], word: fn(Band, Int, Int) -> Cells) {
  for row in 0..2 {
    invariant every y in 0..row {
      every k in 0..8 {
        rows[y][k] == word(bands.north, y + 6, k) and rows[y + 10][k] == word(bands.south, y, k)
      }
    }

    rows[row] = row_of(k => word(bands.north, row + 6, k))
    rows[row + 10] = row_of(k => word(bands.south, row, k))
  }

  for row in 0..8 {
    invariant every y in 0..12 {
      every k in 0..8 {
        if y < 2 {
          rows[y][k] == word(bands.north, y + 6, k)
        } else if y >= 10 {
          rows[y][k] == word(bands.south, y - 10, k)
        } else {
          y >= row + 2 or rows[y][k] == word(bands.middle, y - 2, k)
        }
      }
    }

    rows[row + 2] = row_of(k => word(bands.middle, row, k))
  }
}

inline fn Drag.blend(self, speed: Int, word: fn(Int) -> Cells) -> Cells {
  (word(-2) & @masks[0][speed])
    | (word(-1) & @masks[1][speed])
    | (word(0) & @masks[2][speed])
    | (word(1) & @masks[3][speed])
    | (word(2) & @masks[4][speed])
}

// The second half of `gather`. It keeps just the velocities that are still in the patches.
pub simd fn Steering.steer(
  self,
  kinds: [Kinds],
  layer: Layer,
  group: Group,
  edit out: Board,
  edit sources: [Sources],
) {
  columns = Int(@groups.columns)
  (across, down) = (@across[group % columns], @down[group / columns])
  (above, beside) = (stores_around(layer, group - columns), stores_around(layer, group))
  under = stores_around(layer, group + columns)
  for place in out.start..out.end {
    if sources.get(place + 3) is some(coming) {
      beside.middle.prefetch(coming[4])
      beside.east.prefetch(coming[5])
      above.middle[coming[1]].prefetch(7)
      under.middle[coming[7]].prefetch(0)
    }

    (patch, slots) = (out.patches[place], sources[place])
    if patch.speeds == 0 { continue }

    bands = Bands {
      north: above.band(slots, 0),
      middle: beside.band(slots, 1),
      south: under.band(slots, 2),
    }

    steer_block(bands, kinds[patch.site], across, down, patch.speeds, edit out.blocks[place])
  }

  if not out.is_empty() { sources[out.start..out.end].fill(no_sources) }
}

// Says whether a seat takes a sled from any velocity around it, if it's on that ground.
spec fn is_reached(bands: Bands, across: Drag, down: Drag, ground: Ground, seat: Seat) -> Bool {
  any y in -2..3 {
    any x in -2..3 {
      has(word_near(bands, seat.row + y, seat.lane + x), seat.x, seat.y)
        and across.takes(ground, seat.lane, x)
        and down.takes(ground, seat.row, y)
    }
  }
}

spec fn is_steered(bands: Bands, kinds: Kinds, across: Drag, down: Drag, seat: Seat) -> Bool {
  (has(kinds.packed_snow, seat.x, seat.y) and is_reached(bands, across, down, :packed_snow, seat))
    or (has(kinds.ice, seat.x, seat.y) and is_reached(bands, across, down, :ice, seat))
    or (has(kinds.deep_snow, seat.x, seat.y) and is_reached(bands, across, down, :deep_snow, seat))
}

inline fn steer_block(
  bands: Bands,
  kinds: Kinds,
  across: Drag,
  down: Drag,
  speeds: Speeds,
  edit block: Block,
) {
  claim every seat: Seat {
    has_sled(block, seat)
      == (has(speeds, seat.lane, seat.row) and is_steered(bands, kinds, across, down, seat))
  } by {
    word_is_steered(bands, kinds, across, down, seat)
  }

  var dragged = empty_block
  if kinds.deep_snow != 0 { dragged = in_deep_snow(bands, across, down) }

  // On packed snow, each row takes the sleds of the three around it.
  var upper = bands.north.spread(7), level = bands.middle.spread(0)
  for row in 0..8 {
    invariant every k in 0..8 {
      upper[k] == spread_near(bands, row - 1, k) and level[k] == spread_near(bands, row, k)
    }

    invariant every y in 0..row {
      every k in 0..8 {
        block[y][k]
          == if has(speeds, k, y) { steered_at(bands, kinds, across, down, y, k) } else { 0 }
      }
    }

    lower = if row < 7 { bands.middle.spread(row + 1) } else { bands.south.spread(0) }
    var steered = empty_row
    for k in 0..8 {
      invariant every done in 0..k {
        steered[done] == steered_at(bands, kinds, across, down, row, done)
      }

      steered[k] = (dragged[row][k] & kinds.deep_snow)
        | ((upper[k] | level[k] | lower[k]) & kinds.packed_snow)
        | (bands.middle.word(row, k) & kinds.ice)
    }

    block[row] = only_speeds(steered, row, speeds)
    (upper, level) = (level, lower)
  }
}
