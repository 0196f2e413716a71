// Finds where perfect laps leave the course that the designer intended, and what they gain by it.
import ./perfect { UsedCell }
import ./race { Race }
import ./search
import ./track { Direction, Point, Track }

// Connected cells off the course that perfect laps touch at or before their finish. `first` is the
// first in reading order.
pub data Shortcut { first: Point, cells: List<Point> }

pub fn find(track: Track, footprint: [UsedCell]) -> List<Shortcut> {
  claim result.is_empty() == every cell in footprint { not cell.is_shortcut(track) }
  claim every shortcut in result {
    track.cell(shortcut.first.x, shortcut.first.y).is_off_course
      and any cell in footprint { cell.at == shortcut.first and not cell.is_run_off }
  }

  // No such cell is left out, and no other is listed.
  claim every cell in footprint {
    if cell.is_shortcut(track) { is_listed(result, cell.at) }
  }

  claim every shortcut in result {
    every at in shortcut.cells {
      any cell in footprint { cell.at == at and cell.is_shortcut(track) }
    }
  }

  off_course = footprint.filter_map(cell => if cell.is_shortcut(track) { cell.at } else { none })
  var shortcuts = List<Shortcut>(), uncounted = Set.of(off_course)
  for i, first in off_course {
    invariant if shortcuts.is_empty() {
      i == 0 and every at in off_course { uncounted.has(at) }
    }

    invariant every at in off_course { uncounted.has(at) or is_listed(shortcuts, at) }
    invariant every at in off_course[..i] { not uncounted.has(at) }
    invariant every at: Point {
      if uncounted.has(at) { off_course.has(at) }
    }

    invariant every shortcut in shortcuts {
      every at in shortcut.cells { off_course.has(at) }
    }

    var waiting: List<Point> = [first], cells = List<Point>()
    while waiting.pop() is some(at) {
      invariant if shortcuts.is_empty() and cells.is_empty() {
        waiting == [first] and uncounted.has(first)
      }

      invariant every other in off_course {
        uncounted.has(other) or cells.has(other) or is_listed(shortcuts, other)
      }

      invariant every other in off_course[..i] { not uncounted.has(other) }
      invariant waiting == [first] or not uncounted.has(first)
      invariant every other: Point {
        if uncounted.has(other) or cells.has(other) { off_course.has(other) }
      }

      if not uncounted.has(at) { continue }
      _ = uncounted.swap_remove(at)
      cells.push(at)
      for way in Direction.all { waiting.push(Point { x: at.x + way.x, y: at.y + way.y }) }
    }

    if not cells.is_empty() { shortcuts.push(Shortcut { first, cells }) }
  }

  shortcuts
}

spec fn is_listed(shortcuts: [Shortcut], at: Point) -> Bool {
  any shortcut in shortcuts { shortcut.cells.has(at) }
}

// Returns the fewest turns of a lap that stays on the course up to its finish, if there is one.
pub fn par_on_course(track: Track, race: Race) -> Int? { par_of(race.on_course(track)) }

// Returns none if the race has no lap.
pub fn par_of(race: Race) -> Int? {
  search.explore(race, :one_lap).par catch search.NoLap(_) { none }
}
