import ./drawing
import ./rules
import ./samples { random_track }
import ./track { Track }

// Splits every tile of a track, and expects each cell to get the referee's count, just once.
fn check_every_cell(course: Track, crossed: u32, move: Velocity) {
  grid = Grid.new(course.width, course.height)
  for y in 0..course.height by side {
    for x in 0..course.width by side {
      (at, _) = grid.locate(Point { x, y })
      whole = Patch { cells: u64.max_value(), tile: at, crossed }
      var parts = List<Patch>()
      behind = split(course.checkpoints, grid, whole, move, edit parts)
      parts.push(Patch { ..whole, cells: behind })
      for bit in 0..64 {
        from = Point { x: x + bit % side, y: y + bit / side }
        counts = parts.filter(part => (part.cells >> bit) & 1 == 1).map(part => Int(part.crossed))
        expect counts == [rules.progress(course.checkpoints, crossed, from, move)]
      }
    }
  }
}

type Speed = Int where -20 <= it <= 20

test "it agrees with the referee on any track" (seed: u64, x: Speed, y: Speed) {
  course = random_track(seed, 20, 20)
  for crossed in 0..course.checkpoints.size {
    check_every_cell(course, u32(crossed), Velocity { x, y })
  }
}

test "it agrees with the referee where one move crosses several checkpoints" {
  lap = each(
    "A east, B south, C east",
    "B south, A east, D east",
    "C west, B north, A west",
    "A east, D east",
    "C east, C east",
  )
  var file: Text = "@A....C\n.A....C\n.D.BB.C\n.D....C\n"
  for name in "ABCD".chars {
    if not lap.contains("{name}") { file = file.replace("{name}", ".") }
  }

  course = drawing.parse("{file}lap: {lap}")
  for y in -4..=4 {
    for x in -7..=7 { check_every_cell(course, 0, Velocity { x, y }) }
  }
}

test "going back gives just the counts that the referee would take to this one" (
  x: Speed,
  y: Speed,
) {
  course =
    drawing.parse("@A.B..\n.A.B..\n.A.BCC\n.A.B..\nlap: A east, B east, C south, B west, A west")
  (grid, move) = (Grid.new(course.width, course.height), Velocity { x: x / 2, y: y / 5 })
  (at, _) = grid.locate(course.starts[0])
  for after in 0..=course.checkpoints.size {
    var parts = List<Patch>()
    unsplit(
      course.checkpoints,
      grid,
      Patch { cells: u64.max_value(), tile: at, crossed: u32(after) },
      move,
      edit parts,
    )
    for bit in 0..64 {
      from = Point { x: bit % side, y: bit / side }
      counts = parts.filter(part => (part.cells >> bit) & 1 == 1).map(part => Int(part.crossed))
      expect counts.sorted() == List.filled_by(after + 1, i => i).filter(before => {
        rules.progress(course.checkpoints, before, from, move) == after
      })
    }
  }
}
