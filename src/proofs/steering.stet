// Each word that steering works out, and why its bits are the sleds that may steer there.
part of steering

spec fn all_if(is_set: Bool) -> Cells {
  if is_set { u64.max_value() } else { 0 }
}

// Says whether the masks are filled in for the changes before that one, and for its first speeds.
spec fn is_drag_up_to(masks: [Row; 5], first: Int, way: Way, change: Int, speeds: Int) -> Bool {
  every i in 0..5 {
    every k in 0..8 {
      masks[i][k] == all_if(
        (i - 2 < change or (i - 2 == change and k < speeds))
          and referee_allows(way, :deep_snow, first + k, first + k + i - 2)
      )
    }
  }
}

spec fn Band.word_at(self, row: Int, lane: Int) -> Cells {
  if not (0 <= row < 8 and -8 <= lane < 16) { return 0 }
  if lane < 0 { return @west[row][lane + 8] }
  if lane < 8 { @middle[row][lane] } else { @east[row][lane - 8] }
}

spec fn Band.spread_at(self, row: Int, k: Int) -> Cells {
  @word_at(row, k - 1) | @word_at(row, k) | @word_at(row, k + 1)
}

// The row and the lane are counted from the middle block's first, and may be beyond it.
spec fn word_near(bands: Bands, row: Int, lane: Int) -> Cells {
  if row < 0 { return bands.north.word_at(row + 8, lane) }
  if row < 8 { bands.middle.word_at(row, lane) } else { bands.south.word_at(row - 8, lane) }
}

spec fn spread_near(bands: Bands, row: Int, k: Int) -> Cells {
  word_near(bands, row, k - 1) | word_near(bands, row, k) | word_near(bands, row, k + 1)
}

// The words are those for each change from -2 to 2.
spec fn Drag.blend_of(
  self,
  speed: Offset,
  a: Cells,
  b: Cells,
  c: Cells,
  d: Cells,
  e: Cells,
) -> Cells {
  (a & @masks[0][speed])
    | (b & @masks[1][speed])
    | (c & @masks[2][speed])
    | (d & @masks[3][speed])
    | (e & @masks[4][speed])
}

spec fn dragged_across(bands: Bands, across: Drag, row: Int, k: Offset) -> Cells {
  across.blend_of(
    k,
    word_near(bands, row, k - 2),
    word_near(bands, row, k - 1),
    word_near(bands, row, k),
    word_near(bands, row, k + 1),
    word_near(bands, row, k + 2),
  )
}

spec fn dragged_at(bands: Bands, across: Drag, down: Drag, row: Offset, k: Offset) -> Cells {
  down.blend_of(
    row,
    dragged_across(bands, across, row - 2, k),
    dragged_across(bands, across, row - 1, k),
    dragged_across(bands, across, row, k),
    dragged_across(bands, across, row + 1, k),
    dragged_across(bands, across, row + 2, k),
  )
}

spec fn packed_at(bands: Bands, row: Int, k: Int) -> Cells {
  spread_near(bands, row - 1, k) | spread_near(bands, row, k) | spread_near(bands, row + 1, k)
}

spec fn steered_at(
  bands: Bands,
  kinds: Kinds,
  across: Drag,
  down: Drag,
  row: Offset,
  k: Offset,
) -> Cells {
  (dragged_at(bands, across, down, row, k) & kinds.deep_snow)
    | (packed_at(bands, row, k) & kinds.packed_snow)
    | (word_near(bands, row, k) & kinds.ice)
}

proof fn word_is_steered(bands: Bands, kinds: Kinds, across: Drag, down: Drag, seat: Seat) {
  claim has(steered_at(bands, kinds, across, down, seat.row, seat.lane), seat.x, seat.y)
    == is_steered(bands, kinds, across, down, seat)

  Seat { lane, row, x, y } = seat
  (dragged, packed) = (dragged_at(bands, across, down, row, lane), packed_at(bands, row, lane))
  prove has(word_near(bands, row, lane), x, y) == is_reached(bands, across, down, :ice, seat)
  prove has(packed, x, y) == is_reached(bands, across, down, :packed_snow, seat)
  word_is_dragged(bands, across, down, seat)
  bit_of_mix(dragged, packed, word_near(bands, row, lane), kinds, x, y)
}

proof fn word_is_dragged(bands: Bands, across: Drag, down: Drag, seat: Seat) {
  claim has(dragged_at(bands, across, down, seat.row, seat.lane), seat.x, seat.y)
    == is_reached(bands, across, down, :deep_snow, seat)

  Seat { lane, row, x, y } = seat
  prove has(dragged_at(bands, across, down, row, lane), x, y) == any change in -2..3 {
    has(dragged_across(bands, across, row + change, lane), x, y)
      and down.takes(:deep_snow, row, change)
  } by {
    bit_of_blend(
      down,
      row,
      dragged_across(bands, across, row - 2, lane),
      dragged_across(bands, across, row - 1, lane),
      dragged_across(bands, across, row, lane),
      dragged_across(bands, across, row + 1, lane),
      dragged_across(bands, across, row + 2, lane),
      seat,
    )
  }

  prove every change in -2..3 {
    has(dragged_across(bands, across, row + change, lane), x, y) == any other in -2..3 {
      has(word_near(bands, row + change, lane + other), x, y)
        and across.takes(:deep_snow, lane, other)
    }
  } by {
    row_is_dragged(bands, across, row + change, seat)
  }
}

proof fn row_is_dragged(bands: Bands, across: Drag, row: Int, seat: Seat) {
  claim has(dragged_across(bands, across, row, seat.lane), seat.x, seat.y) == any change in -2..3 {
    has(word_near(bands, row, seat.lane + change), seat.x, seat.y)
      and across.takes(:deep_snow, seat.lane, change)
  }

  k = seat.lane
  bit_of_blend(
    across,
    k,
    word_near(bands, row, k - 2),
    word_near(bands, row, k - 1),
    word_near(bands, row, k),
    word_near(bands, row, k + 1),
    word_near(bands, row, k + 2),
    seat,
  )
}

proof fn bit_of_blend(
  drag: Drag,
  speed: Offset,
  a: Cells,
  b: Cells,
  c: Cells,
  d: Cells,
  e: Cells,
  seat: Seat,
) {
  claim has(drag.blend_of(speed, a, b, c, d, e), seat.x, seat.y)
    == ((has(a, seat.x, seat.y) and drag.takes(:deep_snow, speed, -2))
      or (has(b, seat.x, seat.y) and drag.takes(:deep_snow, speed, -1))
      or (has(c, seat.x, seat.y) and drag.takes(:deep_snow, speed, 0))
      or (has(d, seat.x, seat.y) and drag.takes(:deep_snow, speed, 1))
      or (has(e, seat.x, seat.y) and drag.takes(:deep_snow, speed, 2)))
}

proof fn bit_of_mix(
  dragged: Cells,
  packed: Cells,
  sliding: Cells,
  kinds: Kinds,
  x: Offset,
  y: Offset,
) {
  claim has(
    (dragged & kinds.deep_snow) | (packed & kinds.packed_snow) | (sliding & kinds.ice),
    x,
    y,
  )
    == ((has(dragged, x, y) and has(kinds.deep_snow, x, y))
      or (has(packed, x, y) and has(kinds.packed_snow, x, y))
      or (has(sliding, x, y) and has(kinds.ice, x, y)))
}
