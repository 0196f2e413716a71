import random
import ./comparing { check_line }
import ./courses { Layout, course_file, random_course, with_laps }
import ./drawing
import ./model
import ./samples { random_file, random_track, off_course_at_finish }

const glacier: Str = embed "../tracks/glacier.txt"

// With no margin, ghosts often win and the race has to be run again.
fn check_against_model(course: Track) {
  expected = model.solve(course)
  for margin in [0, usual_margin] { check_laps(course, Race(course), margin, expected) }
}

fn check_laps(course: Track, race: Race, margin: Int, expected: model.Answer) {
  laps = Laps.find(race, margin) catch stuck {
    expect expected.par is none and expected.most_crossed == stuck.crossed
    return
  }

  expect expected.par == laps.par
  check_line(laps.racing_line(course), expected)
  footprint = laps.footprint()
  expect footprint == expected.used.keys().sorted_by(((x, y)) => (y, x)).map(((x, y)) => {
    UsedCell {
      at: Point { x, y },
      is_stop: expected.stops.has((x, y)),
      is_run_off: not expected.touched_in_lap.has((x, y)),
    }
  })

  expect footprint.count(cell => cell.is_stop) == expected.stops.size
}

test "it marks the same cells as the plain solver, and its line is a perfect lap" (seed: u64) {
  check_against_model(random_track(seed, 18, 12))
}

test "it agrees with the plain solver on the sample track" {
  set_time_limit(120s)
  check_against_model(drawing.parse(glacier))
}

// The small random tracks have no room for a move that's longer than a tile.
test "it agrees with the plain solver at high speed, in all four directions" {
  set_time_limit(120s)
  straight = ".".repeat(50)
  rows = ["@.{straight}~~*.ABC{straight}#", "F.{straight}.#~.ABC{straight}."]
  columns = List.filled_by(rows[0].size, x => "{Char(rows[0][x])}{Char(rows[1][x])}")
  file = each(
    "{rows.join("\n")}\nlap: A east, B east, C east, B west, A west, F west",
    "{columns.join("\n")}\nlap: A south, B south, C south, B north, A north, F north",
    "{rows.join("\n").replace("F", ".")}\nlap: A east, C east, B east",
  )

  check_against_model(drawing.parse(file))
}

test "it agrees with the plain solver when a move has to cross several checkpoints" {
  lap = each(
    "A east, B east, C south, D east",
    "B east, A east, D east, C south",
    "D east, D west, C north, B west, A west",
  )

  check_against_model(
    drawing.parse("@......AB...D.\n.......AB...D.\n.......ABCCCD.\n............D.\nlap: {lap}")
  )
}

test "it agrees with the plain solver over a race of many laps" {
  check_against_model(drawing.parse("..F@..\n.####.\n..A~..\nlap: {"A west, F east, ".repeat(9)}"))
}

test "it agrees with the plain solver on courses that mislead the guide" (seed: u64) {
  set_time_limit(120s)
  check_against_model(random_course(seed, each(Layout.all)))
}

// The plain solver is too slow for so much open ground.
test "a narrow margin finds the same cells as one that drops no sled" (seed: u64) {
  course = random_track(seed, 70, 50)
  race = Race(course)
  narrow = Laps.find(race, 0) catch stuck {
    expect Laps.find(race, 10_000) fails search.NoLap { crossed: stuck.crossed }
    return
  }

  wide = Laps.find(race, 10_000)
  expect narrow.par == wide.par and narrow.footprint() == wide.footprint()
}

test "it agrees with the plain solver when later laps repeat earlier ones" (seed: u64) {
  check_against_model(with_laps(random_track(seed, 10, 8), 5))
}

test "it agrees with the plain solver when the laps that repeat have ghosts" (seed: u64) {
  set_time_limit(120s)
  check_against_model(with_laps(random_course(seed, :circuit), 5))
}

// A guide keeps its turns in a byte, and its sleds crawl through deep snow at 4 cells a turn.
test "it agrees with the plain solver when a leg is about as long as a guide can count, or longer" {
  set_time_limit(120s)
  drift = "*".repeat(each(250, 1000, 1010, 1020, 1100))
  check_against_model(drawing.parse("@..A..{drift}..B...\nlap: A east, B east, B west, A west"))
}

// Closes some of the cells that are off the course, in both of the ways that a race can.
fn check_with_cells_closed(course: Track, seed: u64) {
  var rng = random.new(seed), closed = List<Point>(), gaps = List<Point>()
  share = rng.below(4)
  for (x, y) in model.cells_off_course(course) {
    if rng.below(4) <= share { closed.push(Point { x, y }) } else { gaps.push(Point { x, y }) }
  }

  (race, expected) =
    (Race(course), model.solve_closing(course, Set.of(closed.map(at => (at.x, at.y)))))
  for margin in [0, usual_margin] {
    check_laps(course, race.fenced_only_at(closed), margin, expected)
    check_laps(course, race.fenced_except_at(course, gaps), margin, expected)
  }
}

test "it agrees with the plain solver when cells are closed around the finish" (seed: u64) {
  set_time_limit(120s)
  file = each(random_file(seed, 14, 10), course_file(seed, :sprint))
  check_with_cells_closed(drawing.parse(off_course_at_finish(file, seed)), seed)
}

test "it agrees with the plain solver when cells of a larger course are closed" (seed: u64) {
  set_time_limit(120s)
  course = each(
    random_course(seed, :straight),
    random_course(seed, :field),
    with_laps(random_course(seed, :circuit), 3),
  )

  check_with_cells_closed(course, seed)
}
