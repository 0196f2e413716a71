// Works out all that the report on shortcuts says about a track: where they are, and what each is
// worth.
import parallel
import ./hidden { Uncovered }
import ./race { Race }
import ./rules { Sled }
import ./shortcuts { Shortcut, par_of }
import ./track { Track }

// `alone` is the par when every other cell off the course is closed, and `without` is the par when
// just its own cells are. Either is none if that leaves no lap.
pub data Rating { shortcut: Shortcut, alone: Int?, without: Int? }

// The ratings are in the report's order. `line` is a best lap on the course, if there is one.
pub data Survey { par: Int, ratings: List<Rating>, line: List<Sled>? }

pub fn Survey.new(track: Track) -> Survey {
  claim if succeeds and result.line is some(line) {
    rules.is_lap(track, line) and rules.stays_on_course(track, line)
  }

  race = Race(track)
  Uncovered { par, shortcuts: found, line } = hidden.uncover(track, race)
  ratings = parallel.map(found, shortcut => Rating {
    shortcut,
    alone: par_of(race.fenced(track, shortcut.cells)),
    without: par_of(race.closing(shortcut.cells)),
  })

  Survey { par, ratings: ranked(ratings), line }
}

// Returns none if no lap stays on the course.
pub fn Survey.par_on_course(self) -> Int? { (try @line).size - 1 }

fn ranked(ratings: [Rating]) -> List<Rating> {
  ratings.sorted_by(rating => {
    (alone, without, first) = (rating.alone, rating.without, rating.shortcut.first)
    (alone is none, alone else 0, without is not none, -(without else 0), first.y, first.x)
  })
}
