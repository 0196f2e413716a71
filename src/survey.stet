// Works out all that the report on shortcuts says about a track: where they are, and what each is
// worth.
import parallel
import ./hidden { Uncovered }
import ./race { Race }
import ./rules { Sled }
import ./shortcuts { Shortcut, par_of }
import ./track { Point, Track }

// A run of shortcuts that changes the par is cut into this many. Only the speed depends on it.
const run_count = 4

// `alone` is the par when every other cell off the course is closed, and `without` is the par when
// just its own cells are. Either is none if that leaves no lap.
pub data Rating { shortcut: Shortcut, alone: Int?, without: Int? }

// The ratings are in the report's order. `line` is a best lap on the course, if there is one.
pub data Survey { par: Int, ratings: List<Rating>, line: List<Sled>? }

pub fn Survey.new(track: Track) -> Survey {
  claim if succeeds and result.line is some(line) {
    rules.is_lap(track, line) and rules.stays_on_course(track, line)
  }

  claim if succeeds { is_ranked(result.ratings) }

  race = Race(track)
  Uncovered { par, shortcuts: found, line } = hidden.uncover(track, race)

  // Large ones are the likeliest to matter, so this leaves long runs of those that don't.
  by_size = found.sorted_by(shortcut => shortcut.cells.size)
  alone =
    par_for_each(by_size, turns_in(line), cells => par_of(race.fenced_except_at(track, cells)))
  without = par_for_each(by_size, par, cells => par_of(race.fenced_only_at(cells)))
  ratings = List.filled_by(by_size.size, i => {
    Rating { shortcut: by_size[i], alone: alone[i], without: without[i] }
  })

  Survey { par, ratings: ranked(ratings), line }
}

// `par_with` opens cells, or else it closes them, and `usual` is the par when it's given none.
// Either way, more cells can only move the par further. So if a run of shortcuts together leaves it
// as it is, so does each of them, and most never need a race of their own.
fn par_for_each(found: [Shortcut], usual: Int?, par_with: pure fn([Point]) -> Int?) -> List<Int?> {
  var pars = List.filled(found.size, usual), runs = cut(0, found.size)
  while not runs.is_empty() {
    raced = parallel.map(runs, ((start, end)) => {
      par_with(found[start..end].flat_map(shortcut => shortcut.cells))
    })

    for i, (start, end) in runs.take() {
      if end - start == 1 {
        pars[start] = raced[i]
      } else if raced[i] != usual {
        runs.append(cut(start, end))
      }
    }
  }

  pars
}

// Cuts a run into shorter ones, of about the same length.
fn cut(start: Size, end: Size) -> List<(Size, Size)> {
  (length, count) = (end - start, min(end - start, run_count))
  List.filled_by(count, i => (start + length * i / count, start + length * (i + 1) / count))
}

// Returns none if no lap stays on the course.
pub fn Survey.par_on_course(self) -> Int? { turns_in(@line) }

fn turns_in(line: List<Sled>?) -> Int? { (try line).size - 1 }

fn ranked(ratings: [Rating]) -> List<Rating> {
  claim result.size == ratings.size and every rating in ratings { result.has(rating) }
  claim is_ranked(result)

  ratings.sorted_by(rating => {
    (alone, without, first) = (rating.alone, rating.without, rating.shortcut.first)
    (alone is none, alone else 0, without is not none, -(without else 0), first.y, first.x)
  })
}

// This is the order in README.md.
spec fn is_ranked(ratings: [Rating]) -> Bool {
  every i in 1..ratings.size { may_precede(ratings[i - 1], ratings[i]) }
}

spec fn may_precede(a: Rating, b: Rating) -> Bool {
  if a.alone != b.alone { return is_fewer(a.alone, b.alone) }
  if a.without != b.without { return is_fewer(b.without, a.without) }
  (first, second) = (a.shortcut.first, b.shortcut.first)
  first.y < second.y or (first.y == second.y and first.x <= second.x)
}

// No lap counts as more than any number of turns.
spec fn is_fewer(a: Int?, b: Int?) -> Bool {
  turns = a else return false
  other = b else return true
  turns < other
}
