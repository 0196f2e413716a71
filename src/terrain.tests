import ./samples { random_track }
import ./track { Ground }

fn grounds_at(grid: Grid, tiles: [Kinds], open: [Cells], at: Point) -> Set<Ground> {
  (number, cell) = grid.locate(at)
  kinds = tiles[number]
  expect open[number] == kinds.packed_snow | kinds.ice | kinds.deep_snow
  all: List<(Ground, Cells)> = [
    (:packed_snow, kinds.packed_snow),
    (:ice, kinds.ice),
    (:deep_snow, kinds.deep_snow),
  ]
  Set.of(all.filter(each => each.1 & cell != 0).map(each => each.0))
}

test "a cell has the ground that's drawn, and a coarse one all that it covers" (
  seed: u64,
  off_course: OffCourse,
) {
  course = random_track(seed, 80, 12)
  fine = Terrain(course, off_course)
  (coarse_grid, coarse_open) = (fine.grid.coarse(), fine.coarse_open())
  coarse_kinds = List.filled_by(coarse_grid.tile_count(), at => {
    fine.coarse_kinds(u32(at), fine.open_parts(u32(at)))
  })

  expect open_cells(coarse_kinds) == coarse_open
  for top in -4..course.height + 4 by 4 {
    for left in -4..course.width + 4 by 4 {
      var covered = Set<Ground>()
      for i in 0..16 {
        at = Point { x: left + i % 4, y: top + i / 4 }
        cell = course.cell(at.x, at.y)
        is_open = cell.ground is not :wall and not (cell.is_off_course and off_course is :fenced)
        expect grounds_at(fine.grid, fine.kinds, fine.open, at).keys()
          == if is_open { [cell.ground] } else { [] }
        if is_open { covered.add(cell.ground) }
      }

      expect grounds_at(coarse_grid, coarse_kinds, coarse_open, Point { x: left, y: top })
        == covered
    }
  }
}
