import ./drawing
import ./model
import ./perfect { Laps }
import ./samples { random_file }

test "separate stretches off the course are separate shortcuts" {
  course = drawing.parse("@,,.-.:F.,\nlap: F east")
  expect find(course, Laps.find(Race(course)).footprint()) == [
    Shortcut { first: Point { x: 1, y: 0 }, size: 2 },
    Shortcut { first: Point { x: 4, y: 0 }, size: 1 },
    Shortcut { first: Point { x: 6, y: 0 }, size: 1 },
  ]
}

test "it agrees with the plain solver about what's off the course" (seed: u64) {
  file = random_file(seed, 14, 10)
  course = drawing.parse(file)
  race = Race(course)
  laps = Laps.find(race) catch _ { return }

  (picture, lap) = file.cut_text("lap:")
  rows = picture.lines()
  used_off_course = model.solve(course).used.count(((x, y)) => ",-:".has(rows[y][x]))
  expect find(course, laps.footprint()).sum(shortcut => shortcut.size) == used_off_course

  fenced = picture.replace(",", "#").replace("-", "#").replace(":", "#")
  expect par_on_course(course, race) == model.solve(drawing.parse("{fenced}lap:{lap else ""}")).par
}
