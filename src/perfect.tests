import ./model
import ./samples { random_track }

test "it marks the same cells as the plain solver, and its line is a perfect lap" (seed: u64) {
  course = random_track(seed, 18, 12)
  expected = model.solve(course)
  laps = Laps.find(course) catch _ {
    expect expected.par is none
    return
  }

  expect expected.par == laps.par()
  expect expected.par == laps.racing_line(course).size - 1
  footprint = laps.footprint()
  for y in 0..course.height {
    for x in 0..course.width {
      use = footprint.use_of(Point { x, y })
      expect (use is :stopped_on) == expected.stops.has((x, y))
      expect (use is not :unused) == expected.used.has((x, y))
    }
  }
}
