import ./drawing
import ./model { State }
import ./samples { random_file, off_course_at_finish }

fn choices(ground: Ground, from: Int) -> List<Int> {
  List.filled_by(21, i => i - 10).filter(to => can_change(ground, from, to))
}

test choices {
  :packed_snow, 0  => [-1, 0, 1]
  :packed_snow, -4 => [-5, -4, -3]
  :ice, 3          => [3]
  :deep_snow, 0    => [-1, 0, 1]
  :deep_snow, 1    => [0, 1]
  :deep_snow, 2    => [0, 1]
  :deep_snow, -5   => [-4, -3]
}

fn is_clear_from_start(rows: Str, x: Int, y: Int) -> Bool {
  course = drawing.parse("{rows}\nF\nlap: F east")
  is_clear(course, course.starts[0], Velocity { x, y })
}

test is_clear_from_start {
  "@...", 3, 0       => true
  "@.#.", 3, 0       => false  // It can't jump a wall,
  "@...", 4, 0       => false  // or leave the paper,
  "@#\n..", 1, 1     => false  // or graze a corner.
  "..\n#@", -1, -1   => false
  "@.#\n#..", 2, 1   => true
  "@..\n.#.", 2, 1   => false
  "@.##\n##..", 3, 1 => false
  "@..#\n#...", 3, 1 => true
}

fn crossed_by_one_move(file: Str, x: Int, y: Int) -> Int {
  course = drawing.parse(file)
  progress(course.checkpoints, 0, course.starts[0], Velocity { x, y })
}

test crossed_by_one_move {
  "@.A.\nlap: A east", 1, 0                   => 0
  "@.A.\nlap: A east", 2, 0                   => 1  // Stopping on the line counts.
  "@.A.\nlap: A west", 3, 0                   => 0
  "@.A.\nlap: A east, A east", 3, 0           => 1
  "@AB.\nlap: A east, B east", 3, 0           => 2
  "@BA.\nlap: A east, B east", 3, 0           => 1  // B came too early.
  "@BA.\nlap: A east, B east", 1, 0           => 0
  "@A.\n...\nlap: A east", 2, 1               => 1  // It touches the end of the line.
  "@A.\n...\nlap: A east", 1, 1               => 0
  "@A.\n.B.\nlap: A east, B east", 2, 1       => 1  // It reaches both at the same instant.
  "@..\n.A.\n..B\nlap: A south, B east", 2, 2 => 2
  "@..\n.A.\n..B\nlap: B east, A south", 2, 2 => 1
}

// Returns a line that claims to make these moves east, with these counts of checkpoints.
fn line_east(start: Int, turns: [(Int, Size)]) -> List<Sled> {
  var line: List<Sled> = [Sled { at: Point { x: start, y: 0 }, velocity: at_rest, crossed: 0 }]
  var x = start
  for (speed, crossed) in turns {
    x += speed
    line.push(Sled { at: Point { x, y: 0 }, velocity: Velocity { x: speed, y: 0 }, crossed })
  }

  line
}

test "the referee accepts a lap, and refuses each way to cheat" {
  course = drawing.parse("@~A.F.\nlap: A east, F east")
  expect is_lap(course, line_east(0, [(1, 0), (1, 1), (2, 2)]))
  expect not is_lap(course, [])
  expect not is_lap(course, line_east(0, [(1, 0), (1, 1)]))                  // It doesn't finish.
  expect not is_lap(course, line_east(0, [(1, 0), (1, 1), (1, 2)]))          // It only says so.
  expect not is_lap(course, line_east(0, [(2, 1), (2, 2)]))                  // It starts too fast.
  expect not is_lap(course, line_east(0, [(1, 0), (2, 1), (2, 2)]))          // It speeds up on ice.
  expect not is_lap(course, line_east(1, [(0, 0), (1, 1), (2, 2)]))          // It has a head start.
  expect not is_lap(course, line_east(0, [(1, 0), (1, 1), (2, 2), (3, 2)]))  // It crashes.
}

fn stays_on(row: Str) -> Bool {
  stays_on_course(
    drawing.parse("{row}\nlap: A east, F east"),
    line_east(0, [(1, 0), (2, 1), (3, 2)]),
  )
}

test stays_on {
  "@.A..F." => true
  "@.A..F," => true  // It has finished by then.
  "@,A..F." => false
  "@.A.,F." => false
}

test "the referee agrees with the plain solver about which moves stay on the course" (seed: u64) {
  set_time_limit(120s)
  course = drawing.parse(off_course_at_finish(random_file(seed, 9, 7), seed))
  var paths: model.Paths = Map()
  for (from, to) in model.moves_by_turn(course).flat_map(moves => moves) {
    State { x, y, crossed, .. } = from
    sled = Sled { at: Point { x, y }, velocity: at_rest, crossed }
    expect is_on_course(course, sled, Velocity { x: to.east, y: to.south })
      == (model.slide(course, :on_course, edit paths, from, to.east, to.south) is not none)
  }
}
