// With so few tiles, arrivals often meet. They're in three different pages.
table Spot | tile: Tile {
  first    | 0
  second   | 1
  middle   | 30
  last     | 63
}

data Arrival { spot: Spot, cells: u64, crossed: u8 }

test "it admits just the sleds that clip no wall and beat all those before them" (
  arrivals: List<Arrival>,
  most: u8,
  walls: u64,
) {
  layout = Layout(Grid { columns: 8, rows: 8 }, List.filled(64, u64(1)), most)
  var visits = Visits.new(layout), best = Map<(Tile, Int), u32>()
  for arrival in arrivals {
    (at, crossed) = (arrival.spot.tile, u32(arrival.crossed) % (u32(most) + 1))
    clear = ~walls.rotate_left(Int(at))
    var expected: Cells = 0
    for bit in 0..64 {
      if ((arrival.cells & clear) >> bit) & 1 == 0 { continue }
      if best.get((at, bit)) is some(earlier) and earlier >= crossed { continue }
      best[(at, bit)] = crossed
      expected |= u64(1) << bit
    }

    expect visits.admit(layout, Patch { cells: arrival.cells, tile: at, crossed }, () => clear)
      == expected
  }
}
