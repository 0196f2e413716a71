import ./model
import ./samples { random_track }
import ./track { Point }

fn points_in(board: Bitboard, grid: Grid, course: Track) -> Set<(Int, Int)> {
  var points = Set<(Int, Int)>()
  for y in 0..course.height {
    for x in 0..course.width {
      (at, cell) = grid.locate(Point { x, y })
      if board.get(at) & cell != 0 { points.add((x, y)) }
    }
  }

  points
}

test "it marks the same cells as the plain solver" (seed: u64) {
  course = random_track(seed, 18, 12)
  expected = model.solve(course)
  laps = Laps.find(course) catch _ {
    expect expected.par is none
    return
  }

  footprint = laps.footprint()
  expect expected.par == laps.par()
  expect points_in(footprint.stops, laps.grid, course) == expected.stops
  expect points_in(footprint.used, laps.grid, course) == expected.used
}
