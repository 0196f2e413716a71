const width = 24
const height = 19

data Place { x: Int where 0 <= it < width, y: Int where 0 <= it < height }

fn drained_points(edit board: Bitboard, grid: Grid) -> List<(Int, Int)> {
  var points = List<(Int, Int)>()
  board.drain((at, cells) => {
    corner = grid.corner(at)
    for bit in 0..64 {
      if (cells >> bit) & 1 == 1 { points.push((corner.x + bit % 8, corner.y + bit / 8)) }
    }
  })

  points.sorted()
}

test "a shift moves every position by the velocity" (places: List<Place>, from: Place, to: Place) {
  grid = Grid.new(width, height)
  move = Velocity { x: to.x - from.x, y: to.y - from.y }
  var before = Bitboard.new(grid), after = Bitboard.new(grid), expected = Set<(Int, Int)>()
  for place in places + [from] {
    if 0 <= place.x + move.x < width and 0 <= place.y + move.y < height {
      (at, cell) = grid.locate(Point { x: place.x, y: place.y })
      before.add(at, cell)
      expected.add((place.x + move.x, place.y + move.y))
    }
  }

  before.drain((at, cells) => after.add_shifted(at, cells, grid.shift_by(move)))
  expect drained_points(edit after, grid) == expected.keys().sorted()
  expect before.tiles.all(cells => cells == 0) and drained_points(edit before, grid).is_empty()
}
