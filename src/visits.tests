import ./block { Pile, Stash }
import ./tile { Cells }

// With so few sites, arrivals often meet. They're in three different pages.
table Spot | site: Site {
  first    | 0
  second   | 1
  middle   | 40
  last     | 127
}

data Arrival { spot: Spot, is_last_speed: Bool, cells: Cells where it != 0 }

test "it keeps just the sleds that haven't been seen" (arrivals: List<Arrival>) {
  var visits = Visits {}, seen = Map<(Site, Int), Cells>()
  for arrival in arrivals {
    (at, bit) = (arrival.spot.site, if arrival.is_last_speed { 63 } else { 0 })
    var pile = Pile(128), stash = Stash {}
    stash.add(at, bit, arrival.cells)
    pile.add(stash, patch => patch.speeds)
    visits.prepare(pile.board, _ => 0)
    visits.keep_new(edit pile.board, (_, _) => {})

    edit before = seen.get_or_insert((at, bit), 0)
    fresh = arrival.cells & ~before
    before |= fresh
    expect Stash.of(pile.board).words == if fresh == 0 { [] } else { [fresh] }
  }
}

test "forgetting the oldest sites frees their blocks, and leaves the rest" {
  var visits = Visits {}, pile = Pile(40), stash = Stash {}
  for at in 0..40 { stash.add(u32(at), 0, 1) }
  pile.add(stash, patch => patch.speeds)
  visits.prepare(pile.board, _ => 0)
  visits.keep_new(edit pile.board, (_, _) => {})

  visits.forget(at => at != 20)
  expect visits.seen.map(chunk => chunk.size) == [0, 16, 8]
  pile.board.start = 21
  visits.keep_new(edit pile.board, (_, _) => {})
  expect Stash.of(pile.board).words.is_empty()
}
