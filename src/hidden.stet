// Finds the shortcuts that better ones hide, by closing those and racing again.
import ./perfect { Laps, UsedCell }
import ./race { Race }
import ./rules { Sled }
import ./search { NoLap }
import ./shortcuts { Shortcut }
import ./track { Track }

// The shortcuts are from all of the races, in reading order. `line` is a best lap on the course, or
// none if no lap stays on it.
pub data Uncovered { par: Int, shortcuts: List<Shortcut>, line: List<Sled>? }

// What the fastest laps of one race do. Either some of them leave the course, at those cells, or
// they all stay on it, and that's their racing line.
type Fastest = stray(List<UsedCell>) | stay(List<Sled>) | do_not_exist

// The race with every cell open. Closing cells can take far longer, so a caller may stop here.
pub type FirstRace { par: Int, fastest: Fastest }

// It fails if the track has no lap.
pub fn FirstRace.new(track: Track, race: Race) -> FirstRace {
  laps = Laps.find(race)
  FirstRace { par: laps.par, fastest: fastest_of(track, laps) }
}

pub fn FirstRace.has_shortcut(self) -> Bool { @fastest is :stray(_) }

// It only fails if there's no lap with every cell open.
pub fn uncover(track: Track, race: Race) -> Uncovered {
  claim if succeeds and result.line is some(line) {
    rules.is_lap(track, line) and rules.stays_on_course(track, line)
  }

  claim if succeeds { are_off_course(track, result.shortcuts) }

  uncover_from(track, race, FirstRace(track, race))
}

// The same, once the first race has been run.
pub fn uncover_from(track: Track, race: Race, take first: FirstRace) -> Uncovered {
  claim are_off_course(track, result.shortcuts)

  var fastest = take first.fastest, closed = List<UsedCell>()
  while fastest is :stray(cells) {
    closed.extend(cells)
    fenced = race.fenced_only_at(closed.map(cell => cell.at))
    fastest = fastest_of(track, Laps.find(fenced)) catch NoLap(_) { :do_not_exist }
  }

  closed.sort_by(cell => (cell.at.y, cell.at.x))
  line = if fastest is :stay(line_on_course) { line_on_course } else { none }
  Uncovered { par: first.par, shortcuts: shortcuts.find(track, closed), line }
}

pub spec fn are_off_course(track: Track, found: [Shortcut]) -> Bool {
  every shortcut in found {
    every at in shortcut.cells { track.cell(at.x, at.y).is_off_course }
  }
}

// Only cells that are off the course are ever closed. So if the fastest laps all stay on it, they
// are all of the best laps on the course, and the racing line is chosen among just those.
fn fastest_of(track: Track, laps: Laps) -> Fastest {
  cells = laps.footprint().into_filtered(cell => cell.is_shortcut(track))
  if not cells.is_empty() { return :stray(cells) }

  line = laps.racing_line(track)
  if not rules.stays_on_course(track, line) { panic("the referee saw the line leave the course") }
  :stay(line)
}
