// Walls up a track's shortcuts, and finds the racing line of the track that's left.
import ./hidden { FirstRace, Uncovered }
import ./perfect { Laps }
import ./race { Race }
import ./rules { Sled }
import ./search { NoLap }
import ./shortcuts { Shortcut, par_on_course }
import ./track { Track }

// `line` is the walled track's own racing line. It can only have a shortcut if the new walls slowed
// the best lap on the course, by standing in its run-off.
pub data Walled { line: List<Sled>, has_new_shortcut: Bool }

// Why a track that has a lap can't be walled up.
pub table Refusal  | message: Str {
  no_lap_on_course | "no lap stays on the course"
  no_lap_left      | "no lap stays on the course without sliding into a new wall after its finish"
}

pub fn wall_up(edit track: Track) -> Walled {
  // The line never hits a new wall, even after its finish.
  claim if succeeds { rules.is_lap(track, result.line) }

  // Only ground that's off the course changes, and only into wall.
  claim identical(track, Track { ..old track, symbols: track.symbols })
  claim track.symbols.size == (old track).symbols.size and every i, was in (old track).symbols {
    track.symbols[i] == was or ((was is ',' | '-' | ':') and track.symbols[i] == '#')
  }

  // Closing cells can take thousands of races, so it never begins unless a lap stays on the course.
  claim before Race.fenced_only_at(_, _) { par_on_course returned some(_) }

  (shortcuts, on_course) = shortcuts_and_line(track)
  track.add_walls(shortcuts.flat_map(shortcut => shortcut.cells))

  // A wall stops every lap that a closed cell does. So if this line is left, it's still the one to
  // choose. It isn't left if it slid into a closed cell after its finish.
  if rules.is_lap(track, on_course) {
    Walled { line: on_course, has_new_shortcut: false }
  } else {
    raced_again(track)
  }
}

// Returns all of the shortcuts and the racing line on the course.
fn shortcuts_and_line(track: Track) -> (List<Shortcut>, List<Sled>) {
  claim if succeeds {
    rules.is_lap(track, result.1) and rules.stays_on_course(track, result.1)
  }

  claim if succeeds { hidden.are_off_course(track, result.0) }

  race = Race(track)
  first = FirstRace(track, race)

  // With no shortcut, the perfect laps are all on the course, so there's no need to race there.
  if first.has_shortcut() and par_on_course(track, race) is none { fail Refusal.no_lap_on_course }

  Uncovered { shortcuts, line, .. } = hidden.uncover_from(track, race, first)
  (shortcuts, line else fail Refusal.no_lap_on_course)
}

fn raced_again(track: Track) -> Walled {
  race = Race(track)
  laps = Laps.find(race) catch NoLap(_) { fail Refusal.no_lap_left }
  line = laps.racing_line(track)
  has_new_shortcut = laps.footprint().any(cell => cell.is_shortcut(track))
  Walled { line, has_new_shortcut }
}
