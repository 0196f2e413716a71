// Finds where perfect laps leave the course that the designer intended, and what they gain by it.
import ./perfect { Footprint }
import ./search
import ./terrain { Terrain }
import ./track { Cell, Direction, Point, Track }

// Connected cells off the course that perfect laps use. `first` is the first in reading order.
pub data Shortcut { first: Point, size: Size }

pub fn is_shortcut(track: Track, footprint: Footprint, at: Point) -> Bool {
  track.cell(at.x, at.y).is_off_course and footprint.use_of(at) is not :unused
}

pub fn find(track: Track, footprint: Footprint) -> List<Shortcut> {
  var shortcuts = List<Shortcut>(), counted = Set<Point>()
  for y in 0..track.height {
    for x in 0..track.width {
      first = Point { x, y }
      if not is_shortcut(track, footprint, first) or counted.has(first) { continue }

      var waiting: List<Point> = [first], size: Size = 0
      while waiting.pop() is some(at) {
        if not is_shortcut(track, footprint, at) or counted.has(at) { continue }
        counted.add(at)
        size += 1
        for way in Direction.all { waiting.push(Point { x: at.x + way.x, y: at.y + way.y }) }
      }

      shortcuts.push(Shortcut { first, size })
    }
  }

  shortcuts
}

// Returns the par if everything off the course were wall, or none if there would be no lap.
pub fn par_on_course(track: Track) -> Int? {
  cells =
    track.cells.map(cell => if cell.is_off_course { Cell { ..cell, ground: :wall } } else { cell })
  fenced = Track { ..track, cells }
  search.explore(fenced, Terrain(fenced), _ => {}) catch search.NoLap(_) { none }
}
