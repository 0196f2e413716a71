import ./block { Pile, Stash }
import ./tile { Cells }

// With so few tiles, arrivals often meet. They're in three different pages.
table Spot | tile: Tile {
  first    | 0
  second   | 1
  middle   | 40
  last     | 127
}

data Arrival { spot: Spot, is_last_speed: Bool, cells: Cells where it != 0 }

test "it keeps just the sleds that haven't been seen" (arrivals: List<Arrival>) {
  var visits = Visits {}, seen = Map<(Tile, Int), Cells>()
  for arrival in arrivals {
    (at, bit) = (arrival.spot.tile, if arrival.is_last_speed { 63 } else { 0 })
    var pile = Pile(128), stash = Stash {}
    stash.add(at, bit, arrival.cells)
    pile.add(stash, patch => patch.speeds)
    visits.keep_new(edit pile.board, _ => 0, (_, _) => {})

    edit before = seen.get_or_insert((at, bit), 0)
    fresh = arrival.cells & ~before
    before |= fresh
    expect Stash.of(pile.board).words == if fresh == 0 { [] } else { [fresh] }
  }
}
