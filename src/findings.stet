// Works out all that the report says about a track.
import parallel
import ./perfect { Laps, UsedCell }
import ./race { Race }
import ./rules { Sled }
import ./shortcuts { Shortcut }
import ./track { Track, is_off_course }

// What the perfect laps do, wherever they go.
pub data Perfect {
  par: Int,
  line: List<Sled>,
  footprint: List<UsedCell>,
  shortcuts: List<Shortcut>,
}

// `par_on_course` is none if no lap stays on the course.
pub data Findings { perfect: Perfect, par_on_course: Int? }

// The par on the course is only wanted if there's a shortcut. But racing for it from the start
// keeps the cores busy whenever the other race can't.
pub fn Findings.new(track: Track) -> Findings {
  // The report is given the line that the referee accepted, with its par and the map's shortcuts.
  claim if succeeds {
    rules.is_lap(track, result.perfect.line) and result.perfect.line.size == result.perfect.par + 1
  }

  claim if succeeds {
    result.perfect.shortcuts.is_empty()
      == every cell in result.perfect.footprint { not cell.is_shortcut(track) }
  }

  race = Race(track)
  if not has_ground_off_course(track) {
    perfect = Perfect(track, race)
    return Findings { par_on_course: perfect.par, perfect }
  }

  (perfect, par_on_course) =
    parallel.both_complete(() => Perfect(track, race), () => shortcuts.par_on_course(track, race))

  Findings { perfect, par_on_course }
}

fn Perfect.new(track: Track, race: Race) -> Perfect {
  laps = Laps.find(race)
  footprint = laps.footprint()
  found = shortcuts.find(track, footprint)
  Perfect { par: laps.par, line: laps.racing_line(track), footprint, shortcuts: found }
}

simd fn has_ground_off_course(track: Track) -> Bool {
  track.symbols.any(symbol => is_off_course(symbol))
}
