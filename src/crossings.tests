import ./drawing
import ./rules
import ./samples { random_track }
import ./track { Track }

fn first_in_group(move: Velocity) -> Velocity { Velocity { x: move.x & ~7, y: move.y & ~7 } }

// Splits every tile of a track, and expects each cell to get the referee's count, just once.
fn check_every_cell(course: Track, crossed: Size, move: Velocity) {
  for y in 0..course.height by side {
    for x in 0..course.width by side {
      corner = Point { x, y }
      var parts = List<(Int, Cells)>(), behind = u64.max_value()
      if is_in_reach(course.checkpoints[crossed], Area { corner, scale: 1 }, first_in_group(move)) {
        behind = split(course.checkpoints, crossed, corner, move, behind, (count, cells) => {
          parts.push((count, cells))
        })
      }

      parts.push((crossed, behind))
      for bit in 0..64 {
        from = Point { x: x + bit % side, y: y + bit / side }
        counts = parts.filter(part => (part.1 >> bit) & 1 == 1).map(part => part.0)
        expect counts == [rules.progress(course.checkpoints, crossed, from, move)]
      }
    }
  }
}

type Speed = Int where -20 <= it <= 20

test "it agrees with the referee on any track" (seed: u64, x: Speed, y: Speed) {
  course = random_track(seed, 20, 20)
  for crossed in 0..course.checkpoints.size { check_every_cell(course, crossed, Velocity { x, y }) }
}

test "it agrees with the referee where one move crosses several checkpoints" {
  lap = each(
    "A east, B south, C east",
    "B south, A east, D east",
    "C west, B north, A west",
    "A east, D east",
    "C east, C east",
  )
  var file: Text = "@A....C\n.A....C\n.D.BB.C\n.D....C\n"
  for name in "ABCD".chars {
    if not lap.contains("{name}") { file = file.replace("{name}", ".") }
  }

  course = drawing.parse("{file}lap: {lap}")
  for y in -4..=4 {
    for x in -7..=7 { check_every_cell(course, 0, Velocity { x, y }) }
  }
}

test "a coarse cell crosses a checkpoint if any of its cells does" (seed: u64, x: Speed, y: Speed) {
  (checkpoint, move) = (random_track(seed, 50, 50).checkpoints[0], Velocity { x, y })
  area = Area { corner: Point { x: each(0, 32), y: each(0, 32) }, scale: 4 }
  cells = crossing(checkpoint, area, move)
  for i in 0..32 * 32 {
    from = Point { x: area.corner.x + i % 32, y: area.corner.y + i / 32 }
    if rules.crossing(checkpoint, from, move) is none { continue }
    expect is_in_reach(checkpoint, area, first_in_group(move))
    expect cells & tile.single(i % 32 / 4, i / 32 / 4) != 0
  }
}
