import ./comparing { plain_shortcuts, shortcut_of, tidied }
import ./courses { Layout, course_file, with_laps }
import ./drawing
import ./model
import ./samples { random_file, with_gaps, off_course_at_finish }

// This is the order in README.md, for figures that are far below a million.
fn place_of(rating: Rating) -> List<Int> {
  no_lap = 1_000_000
  first = rating.shortcut.first
  [rating.alone else no_lap, -(rating.without else no_lap), first.y, first.x]
}

// Races twice for each shortcut.
fn plain_ratings(course: Track) -> List<Rating> {
  plain_shortcuts(model.shortcut_cells(course).keys())
    .map(shortcut => {
      own = Set.of(shortcut.cells.map(at => (at.x, at.y)))
      Rating {
        shortcut,
        alone: model.solve_closing(course, model.cells_off_course(course).difference(own)).par,
        without: model.solve_closing(course, own).par,
      }
    })
    .sorted_by(place_of)
}

fn check_against_model(course: Track) {
  survey = Survey(course) catch _ {
    expect model.solve(course).par is none
    return
  }

  expect survey.par == model.solve(course).par
  expect survey.par_on_course() == model.solve(course, :on_course).par
  expect survey.ratings.map(rating => Rating { ..rating, shortcut: tidied(rating.shortcut) })
    == plain_ratings(course)
}

test "it rates shortcuts as the plain solver does" (seed: u64) {
  set_time_limit(120s)
  file = random_file(seed, 12, 9)
  check_against_model(drawing.parse(each(with_gaps(file, seed), off_course_at_finish(file, seed))))
}

test "it rates the shortcuts of a sprint or a circuit as the plain solver does" (seed: u64) {
  set_time_limit(120s)
  check_against_model(drawing.parse(course_file(seed, each(Layout.sprint, :circuit))))
}

test "it rates shortcuts as the plain solver does when later laps repeat earlier ones" (seed: u64) {
  set_time_limit(120s)
  check_against_model(with_laps(drawing.parse(with_gaps(random_file(seed, 8, 6), seed)), 4))
}

test "the random tracks often have hidden shortcuts, and every kind of figure" {
  set_time_limit(120s)
  var kinds = Map<Text, Int>()
  for seed in 0..u64(200) {
    course = drawing.parse(with_gaps(random_file(seed, 12, 9), seed))
    survey = Survey(course) catch _ { continue }
    seen = model.solve(course).touched_in_lap
    for Rating { shortcut, alone, without } in survey.ratings {
      if not shortcut.cells.any(at => seen.has((at.x, at.y))) { kinds.increment("hidden") }
      kinds.increment("alone {alone is none} {alone == survey.par_on_course()}")
      kinds.increment("without {without is none} {without == survey.par}")
    }
  }

  expect kinds.size == 7 and kinds.all((_, count) => count >= 5)
}

test "no lap counts as more than any number of turns" {
  figures: List<(Int?, Int?)> = [(3, none), (3, 9), (3, 4), (3, 4), (8, 9), (none, none), (none, 5)]
  ratings = List.filled_by(figures.size, i => {
    Rating { shortcut: shortcut_of([(9 - i, i)]), alone: figures[i].0, without: figures[i].1 }
  })

  expect ranked(ratings.reversed()) == ratings
}

// A shortcut changes this par by itself if it's in `strong`, and with the next if both are in
// `weak`.
fn made_up_par(cells: [Point], strong: u64, weak: u64) -> Int? {
  var bits: u64 = 0
  for at in cells { bits |= u64(1) << at.x }
  change = (bits & strong).count_ones() + (bits & weak & ((bits & weak) >> 1)).count_ones()
  if change > 2 { none } else { 10 + change }
}

test "racing runs of shortcuts gives the figures that racing each one would" (
  count: u8,
  seeds: [u64; 3],
  weak: u64,
) {
  found = List.filled_by(count % 65, x => shortcut_of([(x, 0)]))
  strong = seeds[0] & seeds[1] & seeds[2]
  expect par_for_each(found, 10, cells => made_up_par(cells, strong, weak))
    == found.map(shortcut => made_up_par(shortcut.cells, strong, weak))
}

test "it rates a track of many shortcuts as the plain solver does" (seed: u64) {
  set_time_limit(120s)
  road = ".".repeat(30)
  file = "@{road}\n{road}.\n{"#".repeat(28)}...\n{road}.\nF{road}\nlap: F west"
  check_against_model(drawing.parse(with_gaps(file, seed)))
}
