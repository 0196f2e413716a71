// Finds the shortcuts that better ones hide, by closing those and racing again.
import ./perfect { Laps, UsedCell }
import ./race { Race }
import ./rules { Sled }
import ./search { NoLap }
import ./shortcuts { Shortcut }
import ./track { Track }

// The shortcuts are from all of the races, in reading order. `line` is a best lap on the course, or
// none if no lap stays on it.
pub data Uncovered { par: Int, shortcuts: List<Shortcut>, line: List<Sled>? }

// What the fastest laps of one race do. Either some of them leave the course, at those cells, or
// they all stay on it, and that's their racing line.
type Fastest = stray(List<UsedCell>) | stay(List<Sled>) | do_not_exist

// It only fails if there's no lap with every cell open. With `needs_line`, it gives up and lists no
// shortcuts if no lap stays on the course.
pub fn uncover(track: Track, race: Race, needs_line: Bool = false) -> Uncovered {
  claim if succeeds and result.line is some(line) {
    rules.is_lap(track, line) and rules.stays_on_course(track, line)
  }

  claim if succeeds {
    every shortcut in result.shortcuts {
      every at in shortcut.cells { track.cell(at.x, at.y).is_off_course }
    }
  }

  laps = Laps.find(race)
  var fastest = fastest_of(track, laps), closed = List<UsedCell>()
  if needs_line and fastest is :stray(_) and shortcuts.par_on_course(track, race) is none {
    return Uncovered { par: laps.par, shortcuts: [], line: none }
  }

  while fastest is :stray(cells) {
    closed.extend(cells)
    closing = race.closing(closed.map(cell => cell.at))
    fastest = fastest_of(track, Laps.find(closing)) catch NoLap(_) { :do_not_exist }
  }

  closed.sort_by(cell => (cell.at.y, cell.at.x))
  line = if fastest is :stay(line_on_course) { line_on_course } else { none }
  Uncovered { par: laps.par, shortcuts: shortcuts.find(track, closed), line }
}

// Only cells that are off the course are ever closed. So if the fastest laps all stay on it, they
// are all of the best laps on the course, and the racing line is chosen among just those.
fn fastest_of(track: Track, laps: Laps) -> Fastest {
  cells = laps.footprint().into_filtered(cell => cell.is_shortcut(track))
  if not cells.is_empty() { return :stray(cells) }

  line = laps.racing_line(track)
  if not rules.stays_on_course(track, line) { panic("the referee saw the line leave the course") }
  :stay(line)
}
